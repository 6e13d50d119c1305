// While an offer waits, it can be read and compared with each memory.
import test_tabs { css }

import ../player { open_game, resume, walk, walk_and_keep }
import ../routes { until_leaving, until_reaching, with_call_and_tracks }
import ./stops {
  longest_warning, offers_by_place, wordiest_above_the_door, wordiest_while_freezing,
}
import ./viewports { line, open_viewport, phones, sideways_phones, windows }

with test_tabs

test "sideways, the gully shows the robot, the memories, the narration and the choice" {
  phone = open_viewport(each(sideways_phones))
  tab = phone.tab
  walk_and_keep(tab, 1)
  walk_and_keep(tab, 1)
  walk(tab, 2)
  for slot in 1..=8 {
    phone.expect_in_view(css(".slots li:nth-child({slot}) .slot"))
  }

  phone.expect_robot_in_view(:gully)
  expect tab.has_text(css(".prose"), "There is a machine in the rocks")
  phone.expect_in_view(css(".prose"))
  phone.expect_in_view("Let it pass")

  for button in ["Put it back", "Erase it for “The other one”"] {
    tab.tap("The fall")
    phone.expect_in_view(css(".consequences"))
    phone.expect_in_view(button)
    tab.tap(button)
  }

  expect tab.texts(css(".slot")).last() == "The other one"
}

test "on a phone, the picture, the slots and the decision are all in view" {
  tab = open_game()
  tab.resize(390, 800)
  walk_and_keep(tab, 2)
  tab.scroll_by(css(".scene"), 0.0, 300.0)
  walk(tab, 1)
  tab.tap("The fall")
  expect not tab.overflows_horizontally(css("html")) and tab.bounding_box(css("canvas")).y == 0.0
  decision = tab.bounding_box(css(".decision"))
  expect decision.y + decision.height <= 800.0
  expect not decision.overlaps(tab.bounding_box(css(".slots")))
}

test "on a small tablet, the memories are in view while an offer waits, and one can be traded" {
  set_time_limit(120s)
  tablet = open_viewport(each((673, 841), (768, 880), (960, 540), (1280, 520)))
  tab = tablet.tab
  resume(tab, until_leaving(:tracks, with_call_and_tracks))
  walk(tab, 1)
  tablet.expect_memories_in_view(8)
  tab.tap("The fall")
  tab.tap("Erase it for “One window”")
  expect tab.texts(css(".slot")).last() == "One window"
}

test "on a laptop, an offer and the open memory are both in view" {
  laptop = open_viewport((1280, 800))
  resume(laptop.tab, until_reaching(:overlook, with_call_and_tracks))
  laptop.tab.click("The fall")
  for part in [".scene h3", ".unkept", ".decision .recollection"] {
    laptop.expect_in_view(css(part))
  }
}

test "at 844 by 390, the mark for an unread name doesn't push a conclusion out of view" {
  phone = open_viewport((844, 390))
  resume(phone.tab, [:go(:cairn)])
  for number in 1..=2 {
    phone.expect_in_view(css(".conclusion:nth-of-type({number})"))
  }

  expect phone.tab.bounding_box(css(".unkept")).height == line
}

test "sideways, the decision stays in view as one memory after another is compared with an offer" {
  set_time_limit(120s)
  phone = open_viewport(each(sideways_phones))
  tab = phone.tab
  resume(tab, until_reaching(:overlook, with_call_and_tracks))
  for key in ["6", "1", "4", "escape", "1"] {
    tab.press(key)
    phone.expect_in_view(css(".decision"))
  }

  tab.tap(css(".erase"))
  phone.expect_in_view(css(".decision"))
  phone.expect_in_reach(css(".recollection"))
}

test "on any phone, every offer can be read, and leaves the decision and the slots in view" {
  set_time_limit(300s)
  phone = open_viewport(each(phones))
  stops = wordiest_above_the_door() + wordiest_while_freezing()
  for stop in stops.filter(at => at.journey.offer is not none) {
    phone.show(stop)
    page = phone.tab.bounding_box(css("main"))
    for part in [".decision", ".slots"] { phone.expect_in_view(css(part)) }
    expect page.y == 0.0 and phone.tab.bounding_box(css("main")) == page
    phone.expect_offer_in_reach()
  }
}

test "on any phone, every offer can be read while a memory with a long warning is open" {
  set_time_limit(300s)
  phone = open_viewport(each(phones))
  for offers in offers_by_place() {
    (stop, memory) = longest_warning(offers)
    phone.show(stop)
    phone.tab.tap(css(".slot", text: memory.title))
    for part in [".consequences", ".erase"] { phone.expect_in_view(css(part)) }
    phone.expect_offer_in_reach()
  }
}

test "in any window, the memories are in view while an offer waits or a slot is freezing" {
  set_time_limit(400s)
  var viewport = open_viewport((568, 260))
  freezing = wordiest_while_freezing()
  offers = offers_by_place().flat_map(offers => offers[..2].map(at => at))
  for index, size in windows(each(true, false)) {
    viewport.resize(size)
    for stop in [freezing[index % freezing.size], offers[(size.0 + size.1) % offers.size]] {
      viewport.show(stop)
      expect viewport.tab.bounding_box(css("main")).y == 0.0
      viewport.expect_memories_in_view(stop.journey.mind.memories.size)
    }
  }
}
