// Each stop's story and its ways down: what's in view on arrival, and what a scroll reaches.
import test_tabs { css, wait }

import ../player { resume, way }
import ../routes { to_the_cold_door, to_the_door, until_leaving, until_reaching }
import ./stops { drawn_positions, longest_warning, stops_to_try, wordiest_above_the_door }
import ./viewports { open_viewport, phones, sideways_phones, windows }

with test_tabs

test "on any phone, the switch is in view at the rim" {
  phone = open_viewport(each(phones))
  for part in [".cold-switch label", ".cold-switch .hint", ".decision"] {
    phone.expect_in_view(css(part))
  }

  phone.tab.tap("Cold descent")
  expect phone.tab.is_checked("Cold descent")
}

test "on any phone, the help opens at its top, and explains the cold" {
  phone = open_viewport(each(phones))
  tab = phone.tab
  tab.tap("How to play")
  phone.expect_in_view(css("dialog h2"))
  expect tab.has_text(css("dialog"), "“Cold descent”")
  tab.tap("Close")
  expect tab.count(css("dialog")) == 0
}

test "on a short phone, the game opens with its story, and scrolling reaches the choices" {
  set_time_limit(120s)
  phone = open_viewport(each((640, 280), (667, 331), (568, 320)))
  tab = phone.tab
  for index, title in ["Relay mast", "Survey cairn"] {
    resume(tab, [])
    expect tab.has_text(css(".prose"), "I am at the edge of a very large hole")
    phone.expect_opening_in_view()
    phone.expect_memories_in_view(6)
    for part in [css(".prose"), css(".cold-switch"), way(index + 1)] { phone.expect_in_reach(part) }
    tab.tap(way(index + 1))
    wait(2500ms)
    expect tab.texts(css("h2")) == [title]
    phone.expect_opening_in_view()
  }
}

test "sideways, every stop is in view, with its wordiest offer and its wordiest ways" {
  set_time_limit(300s)
  phone = open_viewport(each(sideways_phones))
  for stop in wordiest_above_the_door() {
    phone.expect_stop_in_view(stop)

    // The next place has to be in view however this one was left.
    if stop.journey.offer is none { phone.tab.scroll_by(css(".scene"), 0.0, 2000.0) }
  }
}

test "in any sideways window, a stop begins with the memories and the start of its paragraph" {
  set_time_limit(300s)
  var viewport = open_viewport((568, 260))
  for size in windows(true) {
    viewport.resize(size)
    for stop in stops_to_try(size) {
      viewport.show(stop)
      viewport.expect_opening_in_view()
      viewport.expect_in_view(css(".slots"))
    }
  }
}

test "in any window, scrolling reaches the end of the story and the last choice" {
  set_time_limit(400s)
  var viewport = open_viewport((568, 260))
  for size in windows(each(true, false)) {
    viewport.resize(size)
    for index, stop in stops_to_try(size) {
      viewport.show(stop)

      // An open memory makes the decision taller still.
      if index == 2 { viewport.tab.press("1") }
      for part in [".prose", ".scene > :last-child"] { viewport.expect_end_in_reach(css(part)) }

      // Pointing scrolls to a thing, and fails if it's covered there.
      for part in [".decision > :first-child", ".decision > :last-child"] {
        viewport.tab.hover(css(part))
      }
    }
  }
}

test "sideways, scrolling reaches everything else, and all of a long warning on each ledge" {
  set_time_limit(300s)
  phone = open_viewport(each(sideways_phones))
  drawn = drawn_positions(40).filter(at => at.moves.last() is some(:go(_)))
  for ledge in 1..=9 {
    (stop, memory) = longest_warning(drawn.filter(at => at.journey.place.ledge == ledge))
    phone.show(stop)
    for part in ["header", ".scene > :last-child", ".decision", ".account > :last-child", ".web"] {
      phone.expect_in_reach(css(part))
    }

    // Wherever the page has been scrolled to, opening a memory shows its warning.
    phone.tab.tap(css(".slot", text: memory.title))
    phone.expect_in_view(css(".consequences"))
    for part in [".decision .recollection", "footer"] { phone.expect_in_reach(css(part)) }
    phone.tab.tap(css(".erase"))
    expect not phone.tab.texts(css(".slot")).has(memory.title)
  }
}

test "sideways, a warning is shown whole when the decision had been half scrolled away" {
  set_time_limit(120s)
  phone = open_viewport(each(sideways_phones))
  tab = phone.tab
  resume(tab, each(until_leaving(:overlook, to_the_door), to_the_door))
  for top in [-120.0, -70.0, 280.0] {
    tab.scroll_by(css(".slots"), 0.0, tab.bounding_box(css(".decision")).y - top)
    tab.tap("A voice")
    phone.expect_in_view(css(".decision"))
    tab.tap("Put it back")
  }
}

test "a gap in the account passes behind the slots" {
  (size, title) = each(((667, 375), "My face"), ((375, 667), "My name"))
  tab = open_viewport(size).tab
  resume(tab, until_reaching(:crates, to_the_cold_door), is_cold: true)
  wait(4s)
  (gap, slot) = (css(".account .gap:first-of-type"), css(".slot", text: title))
  tab.scroll_by(css(".slots"), 0.0, tab.bounding_box(gap).y - tab.bounding_box(slot).y - 10.0)
  box = tab.bounding_box(gap)
  expect box.overlaps(tab.bounding_box(slot))
  tab.point_at(slot, 30.0, box.y + 3.0 - tab.bounding_box(slot).y)

  // It didn't have to be scrolled out of the way.
  expect tab.bounding_box(gap) == box
}
