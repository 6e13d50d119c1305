// A game in a window of a known size, and checks of what the player can see there. A thing is "in
// view" if it shows with no scroll, and "in reach" if a scroll brings it into view.
import random
import test_tabs { BoundingBox, BrowserTab, css }

import ../canvas { camera_at }
import ../player { open_game, resume }
import ../rules/playthroughs { Position }
import ../scene/geometry { Point }
import ../scene/terrain
import ../story/places { Place }

pub const sideways_phones: List<(Int, Int)> = [(844, 390), (667, 375)]
pub const upright_phones: List<(Int, Int)> = [(390, 800), (375, 667)]
pub const phones: List<(Int, Int)> = sideways_phones + upright_phones

// A line of the story is about this high on a phone.
pub const line = 19.0

// The smallest windows that README.md allows, the tightest corners of each layout, and some others
// that are drawn at random, mostly small.
pub fn windows(is_sideways: Bool) -> List<(Int, Int)> {
  var rng = random.new(1)
  drawn = List.filled_by(5, step => if is_sideways {
    height = 260 + rng.below(60 << step)
    (max(568, height + 1) + rng.below(80 << step), height)
  } else {
    width = 320 + rng.below(50 << step)
    (width, max(454, width) + rng.below(50 << step))
  })

  if is_sideways {
    drawn + [(568, 260), (568, 375), (1400, 260), (568, 560), (961, 481), (674, 673), (960, 900)]
  } else {
    drawn + [(320, 454), (454, 454), (360, 640), (640, 640), (673, 673), (960, 960)]
  }
}

pub type Viewport { pub readonly tab: BrowserTab, width: F64, height: F64 }

pub fn open_viewport(size: (Int, Int)) -> Viewport {
  tab = open_game()
  tab.resize(size.0, size.1)
  tab.set_reduced_motion(true)
  Viewport { tab, width: F64(size.0), height: F64(size.1) }
}

pub fn Viewport.resize(edit self, size: (Int, Int)) {
  @tab.resize(size.0, size.1)
  (@width, @height) = (F64(size.0), F64(size.1))
}

pub fn Viewport.show(self, stop: Position) {
  resume(@tab, stop.moves, is_cold: stop.journey.is_cold)
}

// `from` and `to` are corners of a part of the element. Pointing fails if something covers it.
fn Viewport.expect_part_in_view(self, target: Str, from: Point, to: Point) {
  box = @tab.bounding_box(target)
  expect box.x + from.x >= 0.0 and box.x + to.x <= @width
  expect box.y + from.y >= 0.0 and box.y + to.y <= @height
  for corner in [from + Point(4.0, 4.0), to - Point(4.0, 4.0)] {
    @tab.point_at(target, corner.x, corner.y)
  }

  // It didn't have to be scrolled to.
  expect @tab.bounding_box(target) == box
}

pub fn Viewport.expect_in_view(self, target: Str) {
  box = @tab.bounding_box(target)
  @expect_part_in_view(target, Point {}, Point(box.width, box.height))
}

// The first two lines of the stop's paragraph.
pub fn Viewport.expect_opening_in_view(self) {
  prose = @tab.bounding_box(css(".prose"))
  @expect_part_in_view(css(".prose"), Point {}, Point(prose.width, min(prose.height, 2.0 * line)))
}

pub fn Viewport.expect_robot_in_view(self, place: Place) {
  camera = camera_at(@tab, place.ledge)
  foot = camera.to_screen(terrain.trail(place, place, 1.0))
  (from, to) = (foot + Point(-24.0, -67.0) * camera.scale, foot + Point(19.0, 0.0) * camera.scale)
  expect to.y - from.y >= 24.0
  @expect_part_in_view(css("canvas"), from, to)
}

pub fn Viewport.expect_memories_in_view(self, count: Int) {
  page = @tab.bounding_box(css("main"))
  expect @tab.count(css(".slot")) == count
  for slot in 1..=count { @expect_in_view(css(".slots li:nth-child({slot}) .slot")) }

  // These stay put, so only the page would show that a cover had been scrolled off them.
  expect @tab.bounding_box(css("main")) == page
}

// The cold's message, and all eight memories.
pub fn Viewport.expect_freezing_in_view(self) {
  page = @tab.bounding_box(css("main"))
  @expect_in_view(css(".ask.cold"))
  expect @tab.bounding_box(css("main")) == page
  @expect_memories_in_view(8)
}

// Goes to the stop, and looks for all that a sideways phone should begin it with.
pub fn Viewport.expect_stop_in_view(self, stop: Position) {
  @show(stop)
  expect not @tab.overflows_horizontally(css("html, .slot"))
  @expect_robot_in_view(stop.journey.place)
  @expect_in_view(css(".slots"))
  @expect_opening_in_view()
  has_answer = stop.journey.place == :door and not stop.journey.is_freezing()
  @expect_in_view(css(if has_answer { ".answer" } else { ".decision" }))
}

// Scrolls it toward the top of the window.
pub fn Viewport.expect_in_reach(self, target: Str) {
  @tab.scroll_by(css(".slots"), 0.0, @tab.bounding_box(target).y - 10.0)
  @expect_in_view(target)
}

// Scrolls the recollection's heading to the top of the window, where both have to be uncovered.
pub fn Viewport.expect_offer_in_reach(self) {
  @expect_in_reach(css(".scene h3"))
  @expect_in_view(css(".unkept"))
}

// Scrolls the element's last line toward the top of the window, where it has to be uncovered.
// Pointing at it would scroll the whole element into view, so this goes by the boxes.
pub fn Viewport.expect_end_in_reach(self, target: Str) {
  is_scrolling_page = @tab.bounding_box(css("main")).height > @height
  wheel = css(if is_scrolling_page { "main" } else { ".narration" })
  @tab.scroll_by(wheel, 0.0, @last_line(target).y - 10.0)
  end = @last_line(target)
  expect 0.0 <= end.y <= @height - line
  expect not @tab.bounding_boxes(css(".decision, .slots")).any(cover => cover.overlaps(end))
}

fn Viewport.last_line(self, target: Str) -> BoundingBox {
  box = @tab.bounding_box(target)
  BoundingBox { ..box, y: box.y + box.height - line, height: line }
}
