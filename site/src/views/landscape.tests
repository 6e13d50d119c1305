import test_tabs { BrowserTab, TestColor, css, wait }

import ../canvas { camera_at, click_canvas }
import ../player { carry_the_cell_down, erase, open_game, resume, walk_and_keep, way }
import ../routes {
  to_crowded_labels, to_the_cold_door, to_the_door, until_leaving, until_reaching, with_the_wreck,
}
import ../scene/base
import ../scene/geometry { Point }
import ../scene/terrain
import ../story/places { Place }

with test_tabs

// Finds a point on the canvas, given in the world's units from the far crest of the robot's ledge.
fn on_canvas(tab: BrowserTab, x: F64, y: F64) -> Point {
  box = tab.bounding_box(css("canvas"))
  scale = min(box.width / 760.0, box.height / 530.0)
  Point(box.width / 2.0 + (x - 220.0) * scale, box.height + (y - 335.0) * scale)
}

fn color(tab: BrowserTab, x: F64, y: F64) -> TestColor {
  spot = on_canvas(tab, x, y)
  tab.color_at(css("canvas"), spot.x, spot.y)
}

fn has_lettering(tab: BrowserTab, x: F64, y: F64) -> Bool {
  List.filled_by(16, step => color(tab, x + F64(step), y)).any(pixel => pixel.g > 150)
}

test "without the map, the mast loses its label and its color" {
  tab = open_game()
  wait(3s)
  expect has_lettering(tab, 385.0, 126.0) and color(tab, 379.0, 104.0).g > 180
  erase(tab, "The map")
  wait(3s)
  expect not has_lettering(tab, 385.0, 126.0) and color(tab, 379.0, 104.0).g < 100
  expect tab.texts(css(".choice")) == ["A thin, leaning thing", "A pile with a speck of red"]
}

test "pointing at the fall turns “Where I fell” red, though the map would still label the rim" {
  tab = open_game()
  wait(3s)
  expect has_lettering(tab, -15.0, 21.0)
  tab.hover("The fall")
  wait(1s)
  expect not has_lettering(tab, -15.0, 21.0)
  expect List.filled_by(16, step => color(tab, F64(step - 15), 21.0)).any(pixel => pixel.r > 200)
}

// The width in pixels of the lettering in the friend's label, seen from the second ledge.
fn friend_label_width(tab: BrowserTab) -> Int {
  camera = camera_at(tab, 2)
  aerial = base.top(camera)
  y = aerial.y - 36.0 * camera.far_scale()
  inked = List
    .filled_by(140, step => step - 70)
    .filter(offset => tab.color_at(css("canvas"), aerial.x + F64(offset), y).g > 150)
  [first, .., last] = inked else return 0
  last - first
}

test "the friend's label is painted with a longer word once her name has gone" {
  set_time_limit(120s)
  tab = open_game()
  tab.set_reduced_motion(true)
  walk_and_keep(tab, 2)
  walk_and_keep(tab, 2)
  wait(1s)
  named = friend_label_width(tab)
  erase(tab, "Her name")
  wait(500ms)

  // "Someone is here" is about half as long again as "Ilse is here".
  expect named > 50 and friend_label_width(tab) > named * 5 / 4
}

test "a screen reader is told the labels that are left" {
  tab = open_game()
  walk_and_keep(tab, 2)
  expect tab.name_of(css("canvas"))
    == "A robot in a crater. Its labels: Tuppence, Sunrise, "
      + "Orison crater, Ilse is here, Where I fell, Survey cairn, Halcyon."
  for title in ["My name", "The map", "Her name", "Sunrise"] { erase(tab, title) }
  expect tab.name_of(css("canvas")) == "A robot in a crater. Its labels: Where I fell."
  erase(tab, "The fall")
  expect tab.name_of(css("canvas")) == "A robot in a crater. Nothing in it has a label."
}

test "the robot's sixth lamp goes out when it's down to five memories" {
  tab = open_game()
  wait(1s)
  expect color(tab, -66.6, -15.2).r > 180
  erase(tab, "Sunrise")
  wait(1s)
  expect color(tab, -66.6, -15.2).r < 110 and color(tab, -71.0, -15.2).r > 180
}

// The lamps on the robot's chest: "o" is lit, "*" is ice-blue and "." is dark.
fn lamps(tab: BrowserTab, place: Place) -> Text {
  wait(1s)
  camera = camera_at(tab, place.ledge)
  foot = camera.to_screen(terrain.trail(place, place, 1.0))
  List
    .filled_by(8, slot => {
      spot = foot
        + Point(-3.0 + F64(slot % 4) * 4.4, -26.8 + F64(slot / 4) * 4.6) * camera.figure_scale()
      pixel = tab.color_at(css("canvas"), spot.x, spot.y)
      if pixel.b > 200 and pixel.r < 180 { "*" } else if pixel.r > 180 { "o" } else { "." }
    })
    .join("")
}

test "the robot has an ice-blue lamp for each frozen slot" {
  tab = open_game()
  tab.set_reduced_motion(true)
  resume(tab, until_reaching(:ice, to_the_cold_door) + [:erase(:sunrise)], is_cold: true)
  expect lamps(tab, :ice) == "oooooooo"
  erase(tab, "The map")
  expect lamps(tab, :ice) == "ooooooo*"
  resume(tab, to_the_cold_door + [:erase(:frost), :erase(:voice)], is_cold: true)
  expect lamps(tab, :door) == "oooo.***"
}

test "the spare cell lights the base, as far as its last window" {
  set_time_limit(120s)
  tab = open_game()
  carry_the_cell_down(tab)
  (x, y) = (45.0 + 301.5 * 1.55, 215.0 - 29.5 * 1.55)
  wait(1s)
  expect color(tab, x, y).r < 60
  tab.click(way(1))
  wait(5s)
  expect color(tab, x, y).r > 240
}

fn click_and_wait(tab: BrowserTab, x: F64, y: F64) {
  click_canvas(tab, on_canvas(tab, x, y))
  wait(3s)
}

test "a click on a landmark goes there, but not past an offer or by a closed way" {
  tab = open_game()
  wait(1s)
  click_and_wait(tab, 400.0, 60.0)
  expect tab.texts(css("h2")) == ["Relay mast"]
  click_and_wait(tab, 485.0, 185.0)
  tab.click("Let it pass")
  click_and_wait(tab, 365.0, 260.0)
  expect tab.is_visible("230 m below the rim")
  click_and_wait(tab, 485.0, 185.0)
  expect tab.texts(css("h2")) == ["Dust flats"]
}

test "on a phone, the end of the uplink's label leads to the uplink" {
  tab = open_game()
  tab.resize(390, 800)
  resume(tab, until_leaving(:overlook, to_the_door))
  wait(1s)
  click_and_wait(tab, 470.0, 136.0)
  expect tab.texts(css("h2")) == ["Corvane uplink"]
}

// The spot is in the world's units from the foot of a landmark on the next ledge.
fn tap_landmark(tab: BrowserTab, place: Place, x: F64, y: F64) {
  (site, above) = (terrain.site(place), F64(place.ledge - 1))
  spot = on_canvas(
    tab,
    site.x + x - above * terrain.ledge_width,
    site.y + y - above * terrain.ledge_drop,
  )
  wait(1s)
  tab.finger_down(css("canvas"), spot.x, spot.y)
  tab.finger_up()
}

test "on a phone, a tap high on the geyser's plume leads to the geyser" {
  (width, height) = each((390, 800), (844, 390), (667, 375))
  tab = open_game()
  tab.resize(width, height)
  resume(tab, with_the_wreck)
  tap_landmark(tab, :geyser, -10.0, -166.0)
  expect tab.texts(css("h2")) == ["The geyser"]
}

test "on a phone, a tap on the lower end of the pipe leads to the water line" {
  tab = open_game()
  tab.resize(390, 800)
  resume(tab, until_leaving(:signpost, with_the_wreck))
  tap_landmark(tab, :pipeline, 160.0, 57.0)
  expect tab.texts(css("h2")) == ["Water line"]
}

test "on a large screen, a tap on the tip of the wreck's aerial leads to the gully" {
  tab = open_game()
  tab.resize(1920, 1080)
  resume(tab, until_leaving(:tracks, with_the_wreck))
  tap_landmark(tab, :gully, 8.0, -55.0)
  expect tab.texts(css("h2")) == ["The gully"]
}

test "the overview pulls back from the mast, and returns to it" {
  tab = open_game()
  tab.click("See the whole crater")
  wait(3s)
  expect color(tab, 379.0, 104.0).g < 150
  tab.click("See the whole crater")
  wait(3s)
  expect color(tab, 379.0, 104.0).g > 180
}

test "with reduced motion, a label is gone on the next frame" {
  tab = open_game()
  tab.set_reduced_motion(true)
  wait(2s)
  erase(tab, "The map")
  wait(500ms)
  expect color(tab, 379.0, 104.0).g < 100
}

fn has_trail(tab: BrowserTab, to: Place) -> Bool {
  List
    .filled_by(14, step => terrain.trail(:cairn, to, 0.85 + F64(step) * 0.002))
    .any(point => color(tab, point.x - terrain.ledge_width, point.y - terrain.ledge_drop).g > 115)
}

test "the dotted trail to the bench goes when the friend does" {
  tab = open_game()
  walk_and_keep(tab, 2)
  wait(1s)
  expect has_trail(tab, :bench) and has_trail(tab, :tracks)
  erase(tab, "Her name")
  wait(3s)
  expect not has_trail(tab, :bench) and has_trail(tab, :tracks)
}

fn is_lit(tab: BrowserTab, to: Place) -> Bool {
  List
    .filled_by(14, step => terrain.trail(:cairn, to, 0.85 + F64(step) * 0.002))
    .any(point => color(tab, point.x - terrain.ledge_width, point.y - terrain.ledge_drop).r > 235)
}

test "the keyboard can see which landmark a way leads to" {
  tab = open_game()
  resume(tab, until_leaving(:cairn, to_the_door))
  wait(3s)
  tab.focus(way(3))
  wait(1s)
  expect is_lit(tab, :bench) and not is_lit(tab, :tracks)
}

fn previews(tab: BrowserTab) -> (List<Place>, List<Text>) {
  wait(500ms)
  (
    [Place.pod, :tracks, :bench].filter(place => is_lit(tab, place)),
    tab.texts(css(".belief.doomed")),
  )
}

test "the keyboard gets the same preview as the pointer, from every way and every memory" {
  set_time_limit(180s)
  tab = open_game()
  tab.set_reduced_motion(true)
  resume(tab, until_leaving(:cairn, to_the_door))
  ways = List.filled_by(3, index => way(index + 1))
  slots = tab.texts(css(".slot")).map(title => css(".slot", text: title))
  for control in ways + slots {
    tab.hover(control)
    by_pointer = previews(tab)
    expect by_pointer.0.size == if ways.has(control) { 1 } else { 0 }
    tab.hover(css("h2"))
    if ways.has(control) { tab.focus(control) } else { tab.press_in(control, "enter") }
    expect previews(tab) == by_pointer

    // Opening a memory takes the focus, and the preview must go with it.
    for key in ["1", "escape"] { tab.press(key) }
    expect previews(tab) == ([], [])
  }
}

// Those of the picture's lowest 40 rows that have red lettering near a pin.
fn red_rows(tab: BrowserTab, place: Place) -> List<Int> {
  box = tab.bounding_box(css("canvas"))
  x = camera_at(tab, Place.lamp.ledge, is_overview: true).to_screen(terrain.site(place)).x
  bottom = box.height.to_int_clamped(0, 1000)
  List
    .filled_by(40, step => bottom - 1 - step)
    .filter(y => [-9.0, -7.0, -5.0, -3.0, 3.0, 5.0, 7.0, 9.0].any(offset => {
      pixel = tab.color_at(css("canvas"), x + offset, F64(y))
      pixel.r > 110 and pixel.r > pixel.b + 40
    }))
}

test "on a phone, the overview paints the last two ledges' labels, each on its own pin" {
  set_time_limit(180s)
  (width, height) = each((667, 375), (320, 568))
  tab = open_game()
  tab.resize(width, height)
  tab.set_reduced_motion(true)
  resume(
    tab,
    with_the_wreck + [:go(:panels), :let_pass, :go(:crates), :erase(:wreck), :go(:lamp), :keep],
  )
  tab.click("See the whole crater")

  // The label of the memory that's open is the only red thing there.
  rows = [("7", Place.crates), ("8", Place.lamp)].map(((key, place)) => {
    tab.press(key)
    wait(1s)
    red_rows(tab, place)
  })

  expect rows.all(inked => inked.size >= 5)
  expect (rows[0].max() else 0) < (rows[1].min() else 0)
}

test "on a small phone whose labels are crowded, a tap on the end of “Front path” leads there" {
  tab = open_game()
  tab.resize(320, 568)
  resume(tab, to_crowded_labels)

  // This is too far from the lamp to count as a tap on that.
  tap_landmark(tab, :lamp, 66.0, 32.0)
  expect tab.texts(css("h2")) == ["Front path"]
}
