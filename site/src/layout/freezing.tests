// While a slot is freezing, its message is in view with the memories that could be given up.
import test_tabs { css }

import ../player { resume, walk }
import ../routes { until_leaving, with_call_and_tracks, with_call_and_wreck }
import ./stops { wordiest_while_freezing }
import ./viewports { open_viewport, phones, sideways_phones, upright_phones }

with test_tabs

test "on any phone, a freezing slot's message is in view with all eight memories" {
  set_time_limit(120s)
  phone = open_viewport(each(phones))
  tab = phone.tab
  resume(tab, until_leaving(:signpost, with_call_and_wreck), is_cold: true)
  walk(tab, 1)
  phone.expect_freezing_in_view()

  // It has to be in view however far the page was scrolled while the offer waited.
  tab.scroll_by(css(".slots"), 0.0, tab.bounding_box("Let it pass").y - 10.0)
  tab.tap("Let it pass")
  expect tab.count(css(".slot")) == 8
  phone.expect_freezing_in_view()
}

test "on any phone, an offer can be read while a slot is freezing, and hides no choice or memory" {
  set_time_limit(120s)
  phone = open_viewport(each(phones))
  resume(phone.tab, until_leaving(:signpost, with_call_and_tracks), is_cold: true)
  walk(phone.tab, 1)
  expect phone.tab.count(css(".slot")) == 8
  phone.expect_freezing_in_view()
  phone.expect_in_view("Let it pass")
  phone.expect_offer_in_reach()
}

test "on the shortest phone, an offer can be read and answered while a slot is freezing" {
  set_time_limit(120s)
  phone = open_viewport((568, 260))
  tab = phone.tab
  resume(tab, until_leaving(:signpost, with_call_and_tracks), is_cold: true)
  walk(tab, 1)
  expect tab.has_text(css(".prose"), "A pipe runs down into the dark.")
  phone.expect_opening_in_view()
  phone.expect_memories_in_view(8)
  for part in [css(".unkept"), css(".ask.cold"), "Let it pass"] { phone.expect_in_reach(part) }
  tab.tap("Let it pass")
  phone.expect_opening_in_view()

  // The warning doesn't fit beside the story either, so opening a memory scrolls to it.
  tab.tap("The fall")
  phone.expect_in_view(css(".decision"))
  tab.tap("Erase it")
  phone.expect_opening_in_view()
}

test "on the shortest upright phone, the memories are in view while a slot is freezing" {
  set_time_limit(120s)
  phone = open_viewport(each((320, 480), (320, 454)))
  resume(phone.tab, until_leaving(:signpost, with_call_and_tracks), is_cold: true)
  walk(phone.tab, 1)
  phone.expect_memories_in_view(8)
  phone.expect_in_reach(css(".unkept"))
  phone.tab.tap("Let it pass")
  phone.expect_memories_in_view(8)
}

test "sideways, every freezing stop is in view" {
  set_time_limit(300s)
  phone = open_viewport(each(sideways_phones))
  for stop in wordiest_while_freezing() { phone.expect_stop_in_view(stop) }
}

test "upright, every freezing stop has its decision and its slots in view" {
  set_time_limit(300s)
  phone = open_viewport(each(upright_phones))
  for stop in wordiest_while_freezing() {
    phone.show(stop)
    for part in [".decision", ".slots"] { phone.expect_in_view(css(part)) }
  }
}
