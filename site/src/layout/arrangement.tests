// Where each layout puts the picture, the story, the beliefs and the slots.
import test_tabs { BoundingBox, BrowserTab, css }

import ../player { resume, walk }
import ../routes { until_leaving, until_reaching, with_call_and_tracks }
import ./viewports { open_viewport }

with test_tabs

fn box_of(tab: BrowserTab, part: Str) -> BoundingBox { tab.bounding_box(css(part)) }

fn top(box: BoundingBox) -> F64 { box.y.round() }

fn bottom(box: BoundingBox) -> F64 { (box.y + box.height).round() }

fn sides(box: BoundingBox) -> (F64, F64) { (box.x.round(), (box.x + box.width).round()) }

test "on a tablet, an offer leaves the slots at the ends of their threads, above the choices" {
  tablet = open_viewport((768, 1024))
  tab = tablet.tab
  resume(tab, until_leaving(:tracks, with_call_and_tracks))
  walk(tab, 1)
  slots = box_of(tab, ".slots")
  expect top(box_of(tab, "main")) == 0.0 and tab.is_visible(css(".web svg"))
  expect top(slots) == bottom(box_of(tab, ".web svg"))
  expect bottom(slots) <= top(box_of(tab, ".decision"))
  tablet.expect_memories_in_view(8)
}

test "on a tablet, a freezing slot puts them in one row at the bottom, under the choices" {
  tab = open_viewport((768, 1024)).tab
  resume(tab, until_leaving(:signpost, with_call_and_tracks), is_cold: true)
  walk(tab, 1)
  slots = box_of(tab, ".slots")
  expect bottom(slots) == 1024.0 and top(slots) == bottom(box_of(tab, ".decision"))
  tops = tab.bounding_boxes(css(".slots li")).map(top)
  expect tops == List.filled(9, tops[0])
}

test "sideways, the page ends with the beliefs on top of their slots, across the whole window" {
  phone = open_viewport((844, 390))
  tab = phone.tab
  resume(tab, until_leaving(:tracks, with_call_and_tracks))
  tab.scroll_by(css(".slots"), 0.0, 2000.0)
  (web, slots) = (box_of(tab, ".web"), box_of(tab, ".slots"))
  expect bottom(slots) == 390.0
  expect sides(web) == (0.0, 844.0) and tab.is_visible(css(".web svg"))
  phone.expect_in_view(css(".web"))

  // A scroll stops at a whole pixel, which can be a fraction short of the page's end.
  expect (web.y + web.height - slots.y).abs() < 1.0
}

test "at 960 wide, the story ends with the picture, and the beliefs and slots run under both" {
  tab = open_viewport((960, 900)).tab
  resume(tab, until_reaching(:overlook, with_call_and_tracks))
  (picture, story, mind) = (box_of(tab, "canvas"), box_of(tab, ".story"), box_of(tab, ".mind"))
  expect sides(story) == (sides(picture).1, 960.0)
  expect (top(story), bottom(story)) == (top(picture), bottom(picture))
  expect top(mind) == bottom(picture) and sides(mind) == (0.0, 960.0)
  for part in [".web", ".slots"] { expect sides(box_of(tab, part)) == (16.0, 944.0) }
}

test "at 961 wide, the story has the full height, and the beliefs and slots only the picture's width" {
  tab = open_viewport((961, 900)).tab
  resume(tab, until_reaching(:overlook, with_call_and_tracks))
  (picture, story, mind) = (box_of(tab, "canvas"), box_of(tab, ".story"), box_of(tab, ".mind"))
  edge = sides(picture).1
  expect sides(story) == (edge, 961.0) and (top(story), bottom(story)) == (0.0, 900.0)
  expect top(mind) == bottom(picture) and sides(mind) == sides(picture)
  for part in [".web", ".slots"] { expect sides(box_of(tab, part)) == (16.0, edge - 16.0) }
}
