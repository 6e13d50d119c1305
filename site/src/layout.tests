// What a window has in view, mostly on a phone. No other layout has so little room.
import test_tabs { css, wait }

import ./layout/stops {
  drawn_positions, hardest_arrivals, longest_warning, offers_by_place, one_for_each_answer,
  position_after, stops_to_try, wordiest_above_the_door, wordiest_while_freezing,
}
import ./layout/viewports { line, open_viewport, phones, sideways_phones, upright_phones, windows }
import ./player { open_game, resume, walk, walk_and_keep, way }
import ./routes {
  to_the_cold_door, to_the_door, until_leaving, until_reaching, with_call_and_tracks,
  with_call_and_wreck,
}
import ./story/memories { Memory }

with test_tabs

test "sideways, the gully shows the robot, the memories, the narration and the choice" {
  phone = open_viewport(each(sideways_phones))
  tab = phone.tab
  walk_and_keep(tab, 1)
  walk_and_keep(tab, 1)
  walk(tab, 2)
  for slot in 1..=8 {
    phone.expect_in_view(css(".slots li:nth-child({slot}) .slot"))
  }

  phone.expect_robot_in_view(:gully)
  expect tab.has_text(css(".prose"), "There is a machine in the rocks")
  phone.expect_in_view(css(".prose"))
  phone.expect_in_view("Let it pass")

  for button in ["Put it back", "Erase it for “The other one”"] {
    tab.tap("The fall")
    phone.expect_in_view(css(".consequences"))
    phone.expect_in_view(button)
    tab.tap(button)
  }

  expect tab.texts(css(".slot")).last() == "The other one"
}

const endings_at_the_door = [
  "Warmth",
  "Everything I Had",
  "Company",
  "An Answer",
  "My Corner",
  "A Good Place to Stop",
]

test "on a phone, the door shows the robot and its answer, and each deed can be done" {
  set_time_limit(180s)
  phone = open_viewport(each(sideways_phones + [(375, 667), (390, 664), (360, 640)]))
  tab = phone.tab
  for index, title in endings_at_the_door {
    resume(tab, until_leaving(:lamp, to_the_door))
    walk(tab, 1)
    expect tab.texts(css(".answer")) == ["I came because Ilse is cold, and I am carrying the heat."]
    phone.expect_in_view(css(".answer"))
    phone.expect_robot_in_view(:door)
    tab.tap(way(index + 1))
    expect tab.texts(css("h2")) == [title]
  }
}

test "sideways, every stop is in view, with its wordiest offer and its wordiest ways" {
  set_time_limit(300s)
  phone = open_viewport(each(sideways_phones))
  for stop in wordiest_above_the_door() {
    phone.expect_stop_in_view(stop)

    // The next place has to be in view however this one was left.
    if stop.journey.offer is none { phone.tab.scroll_by(css(".scene"), 0.0, 2000.0) }
  }
}

test "sideways, every answer is in view at the door" {
  set_time_limit(120s)
  phone = open_viewport(each(sideways_phones))
  arrivals = drawn_positions(1500).filter(at => at.moves.last() == some(:go(:door)))
  for stop in one_for_each_answer(arrivals) { phone.expect_stop_in_view(stop) }
}

test "sideways, scrolling reaches everything else, and all of a long warning on each ledge" {
  set_time_limit(300s)
  phone = open_viewport(each(sideways_phones))
  drawn = drawn_positions(40).filter(at => at.moves.last() is some(:go(_)))
  for ledge in 1..=9 {
    (stop, memory) = longest_warning(drawn.filter(at => at.journey.place.ledge == ledge))
    phone.show(stop)
    for part in ["header", ".scene > :last-child", ".decision", ".account > :last-child", ".web"] {
      phone.expect_in_reach(css(part))
    }

    // Wherever the page has been scrolled to, opening a memory shows its warning.
    phone.tab.tap(css(".slot", text: memory.title))
    phone.expect_in_view(css(".consequences"))
    for part in [".decision .recollection", "footer"] { phone.expect_in_reach(css(part)) }
    phone.tab.tap(css(".erase"))
    expect not phone.tab.texts(css(".slot")).has(memory.title)
  }
}

test "sideways, a warning is shown whole when the decision had been half scrolled away" {
  set_time_limit(120s)
  phone = open_viewport(each(sideways_phones))
  tab = phone.tab
  resume(tab, each(until_leaving(:overlook, to_the_door), to_the_door))
  for top in [-120.0, -70.0, 280.0] {
    tab.scroll_by(css(".slots"), 0.0, tab.bounding_box(css(".decision")).y - top)
    tab.tap("A voice")
    phone.expect_in_view(css(".decision"))
    tab.tap("Put it back")
  }
}

test "on any phone, the switch is in view at the rim" {
  phone = open_viewport(each(phones))
  for part in [".cold-switch label", ".cold-switch .hint", ".decision"] {
    phone.expect_in_view(css(part))
  }

  phone.tab.tap("Cold descent")
  expect phone.tab.is_checked("Cold descent")
}

test "on any phone, a freezing slot's message is in view with all eight memories" {
  set_time_limit(120s)
  phone = open_viewport(each(phones))
  tab = phone.tab
  resume(tab, until_leaving(:signpost, with_call_and_wreck), is_cold: true)
  walk(tab, 1)
  phone.expect_freezing_in_view()

  // It has to be in view however far the page was scrolled while the offer waited.
  tab.scroll_by(css(".slots"), 0.0, tab.bounding_box("Let it pass").y - 10.0)
  tab.tap("Let it pass")
  expect tab.count(css(".slot")) == 8
  phone.expect_freezing_in_view()
}

test "sideways, every freezing stop is in view" {
  set_time_limit(300s)
  phone = open_viewport(each(sideways_phones))
  for stop in wordiest_while_freezing() { phone.expect_stop_in_view(stop) }
}

test "upright, every freezing stop has its decision and its slots in view" {
  set_time_limit(300s)
  phone = open_viewport(each(upright_phones))
  for stop in wordiest_while_freezing() {
    phone.show(stop)
    for part in [".decision", ".slots"] { phone.expect_in_view(css(part)) }
  }
}

test "sideways, every answer is in view at the door once its slot has frozen" {
  set_time_limit(300s)
  phone = open_viewport(each(sideways_phones))

  // The first two motives need every slot that's left, so random play doesn't find them.
  planned = [Memory.reflection, :cell].map(
    memory => position_after(to_the_cold_door + [:erase(memory)], is_cold: true)
  )

  paid = planned + drawn_positions(500, is_cold: true)
    .filter(at => at.journey.frozen() == 3 and at.journey.ending is none)
  for stop in one_for_each_answer(paid) { phone.expect_stop_in_view(stop) }

  // The erasure brings the answer into view, wherever the page had been scrolled to.
  resume(phone.tab, to_the_cold_door, is_cold: true)
  phone.tab.tap("Frost")
  phone.expect_in_reach(css("footer"))
  phone.tab.tap("Erase it")
  phone.expect_in_view(css(".answer"))
}

test "on any phone, an offer can be read while a slot is freezing, and hides no choice or memory" {
  set_time_limit(120s)
  phone = open_viewport(each(phones))
  resume(phone.tab, until_leaving(:signpost, with_call_and_tracks), is_cold: true)
  walk(phone.tab, 1)
  expect phone.tab.count(css(".slot")) == 8
  phone.expect_freezing_in_view()
  phone.expect_in_view("Let it pass")
  phone.expect_offer_in_reach()
}

test "on any phone, every offer can be read, and leaves the decision and the slots in view" {
  set_time_limit(300s)
  phone = open_viewport(each(phones))
  stops = wordiest_above_the_door() + wordiest_while_freezing()
  for stop in stops.filter(at => at.journey.offer is not none) {
    phone.show(stop)
    page = phone.tab.bounding_box(css("main"))
    for part in [".decision", ".slots"] { phone.expect_in_view(css(part)) }
    expect page.y == 0.0 and phone.tab.bounding_box(css("main")) == page
    phone.expect_offer_in_reach()
  }
}

test "on any phone, every offer can be read while a memory with a long warning is open" {
  set_time_limit(300s)
  phone = open_viewport(each(phones))
  for offers in offers_by_place() {
    (stop, memory) = longest_warning(offers)
    phone.show(stop)
    phone.tab.tap(css(".slot", text: memory.title))
    for part in [".consequences", ".erase"] { phone.expect_in_view(css(part)) }
    phone.expect_offer_in_reach()
  }
}

test "sideways, the decision stays in view as one memory after another is compared with an offer" {
  set_time_limit(120s)
  phone = open_viewport(each(sideways_phones))
  tab = phone.tab
  resume(tab, until_reaching(:overlook, with_call_and_tracks))
  for key in ["6", "1", "4", "escape", "1"] {
    tab.press(key)
    phone.expect_in_view(css(".decision"))
  }

  tab.tap(css(".erase"))
  phone.expect_in_view(css(".decision"))
  phone.expect_in_reach(css(".recollection"))
}

test "at 844 by 390, the mark for an unread name doesn't push a conclusion out of view" {
  phone = open_viewport((844, 390))
  resume(phone.tab, [:go(:cairn)])
  for number in 1..=2 {
    phone.expect_in_view(css(".conclusion:nth-of-type({number})"))
  }

  expect phone.tab.bounding_box(css(".unkept")).height == line
}

test "on a laptop, an offer and the open memory are both in view" {
  laptop = open_viewport((1280, 800))
  resume(laptop.tab, until_reaching(:overlook, with_call_and_tracks))
  laptop.tab.click("The fall")
  for part in [".scene h3", ".unkept", ".decision .recollection"] {
    laptop.expect_in_view(css(part))
  }
}

test "a gap in the account passes behind the slots" {
  (size, title) = each(((667, 375), "My face"), ((375, 667), "My name"))
  tab = open_viewport(size).tab
  resume(tab, until_reaching(:crates, to_the_cold_door), is_cold: true)
  wait(4s)
  (gap, slot) = (css(".account .gap:first-of-type"), css(".slot", text: title))
  tab.scroll_by(css(".slots"), 0.0, tab.bounding_box(gap).y - tab.bounding_box(slot).y - 10.0)
  box = tab.bounding_box(gap)
  expect box.overlaps(tab.bounding_box(slot))
  tab.point_at(slot, 30.0, box.y + 3.0 - tab.bounding_box(slot).y)

  // It didn't have to be scrolled out of the way.
  expect tab.bounding_box(gap) == box
}

test "on any phone, the help opens at its top, and explains the cold" {
  phone = open_viewport(each(phones))
  tab = phone.tab
  tab.tap("How to play")
  phone.expect_in_view(css("dialog h2"))
  expect tab.has_text(css("dialog"), "“Cold descent”")
  tab.tap("Close")
  expect tab.count(css("dialog")) == 0
}

test "on a short phone, the game opens with its story, and scrolling reaches the choices" {
  set_time_limit(120s)
  phone = open_viewport(each((640, 280), (667, 331), (568, 320)))
  tab = phone.tab
  for index, title in ["Relay mast", "Survey cairn"] {
    resume(tab, [])
    expect tab.has_text(css(".prose"), "I am at the edge of a very large hole")
    phone.expect_opening_in_view()
    phone.expect_memories_in_view(6)
    for part in [css(".prose"), css(".cold-switch"), way(index + 1)] { phone.expect_in_reach(part) }
    tab.tap(way(index + 1))
    wait(2500ms)
    expect tab.texts(css("h2")) == [title]
    phone.expect_opening_in_view()
  }
}

test "on the shortest phone, an offer can be read and answered while a slot is freezing" {
  set_time_limit(120s)
  phone = open_viewport((568, 260))
  tab = phone.tab
  resume(tab, until_leaving(:signpost, with_call_and_tracks), is_cold: true)
  walk(tab, 1)
  expect tab.has_text(css(".prose"), "A pipe runs down into the dark.")
  phone.expect_opening_in_view()
  phone.expect_memories_in_view(8)
  for part in [css(".unkept"), css(".ask.cold"), "Let it pass"] { phone.expect_in_reach(part) }
  tab.tap("Let it pass")
  phone.expect_opening_in_view()

  // The warning doesn't fit beside the story either, so opening a memory scrolls to it.
  tab.tap("The fall")
  phone.expect_in_view(css(".decision"))
  tab.tap("Erase it")
  phone.expect_opening_in_view()
}

test "in any sideways window, a stop begins with the memories and the start of its paragraph" {
  set_time_limit(300s)
  var viewport = open_viewport((568, 260))
  for size in windows(true) {
    viewport.resize(size)
    for stop in stops_to_try(size) {
      viewport.show(stop)
      viewport.expect_opening_in_view()
      viewport.expect_in_view(css(".slots"))
    }
  }
}

test "in any window, scrolling reaches the end of the story and the last choice" {
  set_time_limit(400s)
  var viewport = open_viewport((568, 260))
  for size in windows(each(true, false)) {
    viewport.resize(size)
    for index, stop in stops_to_try(size) {
      viewport.show(stop)

      // An open memory makes the decision taller still.
      if index == 2 { viewport.tab.press("1") }
      for part in [".prose", ".scene > :last-child"] { viewport.expect_end_in_reach(css(part)) }

      // Pointing scrolls to a thing, and fails if it's covered there.
      for part in [".decision > :first-child", ".decision > :last-child"] {
        viewport.tab.hover(css(part))
      }
    }
  }
}

test "in any window, the deeds come after the robot's answer, which a phone has in view" {
  set_time_limit(400s)
  var viewport = open_viewport((568, 260))
  arrivals = hardest_arrivals()
  for size in windows(each(true, false)) {
    viewport.resize(size)
    for stop in arrivals {
      // It has to come from somewhere else to count as an arrival.
      resume(viewport.tab, [])
      viewport.show(stop)
      answer = viewport.tab.bounding_box(css(".answer"))
      expect answer.y + answer.height <= viewport.tab.bounding_box(css(".decision")).y
      if size.0 >= 360 and size.1 >= 640 { viewport.expect_in_view(css(".answer")) }
      viewport.tab.hover("Wait by the door")
    }
  }
}

test "on the shortest upright phone, the memories are in view while a slot is freezing" {
  set_time_limit(120s)
  phone = open_viewport(each((320, 480), (320, 454)))
  resume(phone.tab, until_leaving(:signpost, with_call_and_tracks), is_cold: true)
  walk(phone.tab, 1)
  phone.expect_memories_in_view(8)
  phone.expect_in_reach(css(".unkept"))
  phone.tab.tap("Let it pass")
  phone.expect_memories_in_view(8)
}

test "on a small tablet, the memories are in view while an offer waits, and one can be traded" {
  set_time_limit(120s)
  tablet = open_viewport(each((673, 841), (768, 880), (960, 540), (1280, 520)))
  tab = tablet.tab
  resume(tab, until_leaving(:tracks, with_call_and_tracks))
  walk(tab, 1)
  tablet.expect_memories_in_view(8)
  tab.tap("The fall")
  tab.tap("Erase it for “One window”")
  expect tab.texts(css(".slot")).last() == "One window"
}

test "in any window, the memories are in view while an offer waits or a slot is freezing" {
  set_time_limit(400s)
  var viewport = open_viewport((568, 260))
  freezing = wordiest_while_freezing()
  offers = offers_by_place().flat_map(offers => offers[..2].map(at => at))
  for index, size in windows(each(true, false)) {
    viewport.resize(size)
    for stop in [freezing[index % freezing.size], offers[(size.0 + size.1) % offers.size]] {
      viewport.show(stop)
      expect viewport.tab.bounding_box(css("main")).y == 0.0
      viewport.expect_memories_in_view(stop.journey.mind.memories.size)
    }
  }
}
