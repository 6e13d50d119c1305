// At the door, the robot's answer comes first, and then the deeds.
import test_tabs { css }

import ../player { resume, walk, way }
import ../routes { to_the_cold_door, to_the_door, until_leaving }
import ../story/memories { Memory }
import ./stops { drawn_positions, hardest_arrivals, one_for_each_answer, position_after }
import ./viewports { open_viewport, sideways_phones, windows }

with test_tabs

const endings_at_the_door = [
  "Warmth",
  "Everything I Had",
  "Company",
  "An Answer",
  "My Corner",
  "A Good Place to Stop",
]

test "on a phone, the door shows the robot and its answer, and each deed can be done" {
  set_time_limit(180s)
  phone = open_viewport(each(sideways_phones + [(375, 667), (390, 664), (360, 640)]))
  tab = phone.tab
  for index, title in endings_at_the_door {
    resume(tab, until_leaving(:lamp, to_the_door))
    walk(tab, 1)
    expect tab.texts(css(".answer")) == ["I came because Ilse is cold, and I am carrying the heat."]
    phone.expect_in_view(css(".answer"))
    phone.expect_robot_in_view(:door)
    tab.tap(way(index + 1))
    expect tab.texts(css("h2")) == [title]
  }
}

test "sideways, every answer is in view at the door" {
  set_time_limit(120s)
  phone = open_viewport(each(sideways_phones))
  arrivals = drawn_positions(1500).filter(at => at.moves.last() == some(:go(:door)))
  for stop in one_for_each_answer(arrivals) { phone.expect_stop_in_view(stop) }
}

test "sideways, every answer is in view at the door once its slot has frozen" {
  set_time_limit(300s)
  phone = open_viewport(each(sideways_phones))

  // The first two motives need every slot that's left, so random play doesn't find them.
  planned = [Memory.reflection, :cell].map(
    memory => position_after(to_the_cold_door + [:erase(memory)], is_cold: true)
  )

  paid = planned + drawn_positions(500, is_cold: true)
    .filter(at => at.journey.frozen() == 3 and at.journey.ending is none)
  for stop in one_for_each_answer(paid) { phone.expect_stop_in_view(stop) }

  // The erasure brings the answer into view, wherever the page had been scrolled to.
  resume(phone.tab, to_the_cold_door, is_cold: true)
  phone.tab.tap("Frost")
  phone.expect_in_reach(css("footer"))
  phone.tab.tap("Erase it")
  phone.expect_in_view(css(".answer"))
}

test "in any window, the deeds come after the robot's answer, which a phone has in view" {
  set_time_limit(400s)
  var viewport = open_viewport((568, 260))
  arrivals = hardest_arrivals()
  for size in windows(each(true, false)) {
    viewport.resize(size)
    for stop in arrivals {
      // It has to come from somewhere else to count as an arrival.
      resume(viewport.tab, [])
      viewport.show(stop)
      answer = viewport.tab.bounding_box(css(".answer"))
      expect answer.y + answer.height <= viewport.tab.bounding_box(css(".decision")).y
      if size.0 >= 360 and size.1 >= 640 { viewport.expect_in_view(css(".answer")) }
      viewport.tab.hover("Wait by the door")
    }
  }
}
