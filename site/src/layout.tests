// What a phone that's held sideways has in view. No other layout has so little room.
import test_tabs { BrowserTab, css, wait }

import ./player { open_game, resume, to_the_door, walk, walk_and_keep, way }
import ./scene/camera { Camera }
import ./scene/geometry { Point }
import ./scene/terrain
import ./story/places { Place }

with test_tabs

const sideways = [(844, 390), (667, 375)]

type Phone { tab: BrowserTab, width: F64, height: F64 }

fn open_phone(size: (Int, Int)) -> Phone {
  tab = open_game()
  tab.resize(size.0, size.1)
  tab.set_reduced_motion(true)
  Phone { tab, width: F64(size.0), height: F64(size.1) }
}

// `from` and `to` are corners of a part of the element. Pointing fails if something covers it.
fn Phone.expect_part_in_view(self, target: Str, from: Point, to: Point) {
  box = @tab.bounding_box(target)
  expect box.x + from.x >= 0.0 and box.x + to.x <= @width
  expect box.y + from.y >= 0.0 and box.y + to.y <= @height
  for corner in [from + Point(4.0, 4.0), to - Point(4.0, 4.0)] {
    @tab.point_at(target, corner.x, corner.y)
  }

  // It didn't have to be scrolled to.
  expect @tab.bounding_box(target) == box
}

fn Phone.expect_in_view(self, target: Str) {
  box = @tab.bounding_box(target)
  @expect_part_in_view(target, Point {}, Point(box.width, box.height))
}

fn Phone.expect_robot_in_view(self, place: Place) {
  box = @tab.bounding_box(css("canvas"))
  camera = Camera(box.width, box.height, F64(place.ledge) / 9.0, 0.0)
  foot = camera.to_screen(terrain.trail(place, place, 1.0))
  (from, to) = (foot + Point(-24.0, -67.0) * camera.scale, foot + Point(19.0, 0.0) * camera.scale)
  expect to.y - from.y >= 24.0
  @expect_part_in_view(css("canvas"), from, to)
}

test "sideways, the gully shows the robot, the memories, the narration and the choice" {
  phone = open_phone(each(sideways))
  tab = phone.tab
  walk_and_keep(tab, 1)
  walk_and_keep(tab, 1)
  walk(tab, 2)
  for slot in 1..=8 {
    phone.expect_in_view(css(".slots li:nth-child({slot}) .slot"))
  }

  phone.expect_robot_in_view(:gully)
  expect tab.has_text(css(".prose"), "There is a machine in the rocks")
  phone.expect_in_view(css(".prose"))
  phone.expect_in_view("Let it pass")

  for button in ["Put it back", "Erase it for “The other one”"] {
    tab.tap("The fall")
    phone.expect_in_view(css(".consequences"))
    phone.expect_in_view(button)
    tab.tap(button)
  }

  expect tab.texts(css(".slot")).last() == "The other one"
}

test "sideways, the door shows the robot and its answer, and each deed can be done" {
  set_time_limit(120s)
  phone = open_phone(each(sideways))
  tab = phone.tab
  titles = [
    "Warmth",
    "Everything I Had",
    "Company",
    "An Answer",
    "My Corner",
    "A Good Place to Stop",
  ]
  for index, title in titles {
    resume(tab, to_the_door[..to_the_door.size - 1])
    walk(tab, 1)
    expect tab.texts(css(".answer")) == ["I came because Ilse is cold, and I am carrying the heat."]
    phone.expect_in_view(css(".answer"))
    phone.expect_robot_in_view(:door)
    tab.tap(way(index + 1))
    expect tab.texts(css("h2")) == [title]
  }
}
