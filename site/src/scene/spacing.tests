// Where the labels go, once the picture has come to rest.
import random

import ../routes { the_plain_way, to_crowded_labels, until_reaching }
import ../rules/journey { Journey, Move, replay }
import ../rules/playthroughs { wander }
import ./subjects
import ./terrain

// The title and the toolbar cover this much of the picture on a touch screen.
const header_height = 48.0

// A letter is about this wide for its size in the narrowest of the page's fonts.
const narrow = 0.43

// The picture in a window of 667 by 375, and in one of 320 by 568.
const sideways = Point(334.0, 317.0)
const upright = Point(320.0, 243.0)

data Still { camera: Camera, motion: Motion, areas: Map<Subject, Area> }

fn at_rest(journey: Journey, canvas: Point, is_overview: Bool, letter: F64 = narrow) -> Still {
  var motion = Motion(journey)
  motion.zoom(is_overview, 60.0)
  camera = Camera(canvas.x, canvas.y, motion.depth(), motion.overview)
  var widths = Map<Subject, F64>()
  for subject in labels.subjects {
    text = labels.label(journey, subject) else continue
    widths[subject] = F64(text.size) * letter * type_size(camera).round()
  }

  best_spots = subjects.in_picture(camera, motion, journey.route())
  Still { camera, motion, areas: arrange(camera, motion, best_spots, widths, header_height) }
}

fn Still.is_whole(self, subject: Subject) -> Bool {
  area = @areas.get(subject) else return false
  0.0 <= area.from.x
    and area.to.x <= @camera.width
    and header_height <= area.from.y
    and area.to.y <= @camera.height
}

const to_the_front_path: List<Move> =
  until_reaching(:crates, the_plain_way) + [:keep, :go(:lamp), :keep]

test "on a phone, the overview has the labels of the last two ledges" {
  canvas = each(sideways, upright)
  both = at_rest(replay(to_the_front_path), canvas, true)
  expect both.is_whole(:place(:crates)) and both.is_whole(:place(:lamp))
  one = at_rest(replay(to_the_front_path + [:erase(:drawing)]), canvas, true)
  expect not one.areas.has(:place(:crates))
  expect one.areas[:place(:lamp)] == both.areas[:place(:lamp)]
}

// From the picture in the smallest window, up to a large screen's. Most are small.
fn drawn_canvas(seed: Int) -> Point {
  var rng = random.new(seed)
  Point(F64(284 + rng.below(1 << rng.below(12))), F64(202 + rng.below(1 << rng.below(11))))
}

// Whether the thing is plainly in the picture, and so has to have its label.
fn Still.shows(self, subject: Subject, journey: Journey, is_overview: Bool) -> Bool {
  :place(place) = subject else return true
  if place == :door { return true }
  if is_overview { return journey.route().has(place) }
  foot = @camera.to_screen(terrain.site(place))
  20.0 < foot.x < @camera.width - 20.0 and 0.0 < foot.y < @camera.height
}

// The widest of the page's fonts has letters of about this width.
const wide = 0.55

test "each thing in the picture has its label, whole and clear of the toolbar" (
  seed: Int,
  is_overview: Bool,
) {
  for journey in wander(seed) {
    for letter in [narrow, wide] {
      still = at_rest(journey, drawn_canvas(seed), is_overview, letter: letter)
      expect still.areas.keys().filter(subject => not still.is_whole(subject)) == []
      for subject in labels.subjects.filter(subject => still.shows(subject, journey, is_overview)) {
        expect still.areas.has(subject) == (labels.label(journey, subject) is not none)
      }
    }
  }
}

// The labels that are partly under another.
fn Still.covered(self) -> List<Subject> {
  @areas.keys().filter(subject => {
    area = @areas[subject]
    @areas.any(
      (other, cover) => other != subject
        and max(area.from.x, cover.from.x) < min(area.to.x, cover.to.x)
        and max(area.from.y, cover.from.y) < min(area.to.y, cover.to.y)
    )
  })
}

test "on an upright phone, the planet, the friend and the crater each have a label of their own" {
  journey = replay(to_crowded_labels)
  still = at_rest(journey, upright, false)
  expect [Subject.planet, :friend, :crater].all(subject => still.is_whole(subject))
  expect still.covered() == []
}

test "in the overview at the dust flats, the robot's label is clear of the places'" {
  still = at_rest(replay([:go(:mast), :keep, :go(:tracks), :keep]), sideways, true)
  expect [Subject.robot, :place(:rim), :place(:mast), :place(:tracks)].all(
    subject => still.is_whole(subject)
  )
  expect still.covered() == []
}

test "no label covers another" (seed: Int, is_overview: Bool) {
  for journey in wander(seed) {
    for letter in [narrow, wide] {
      expect at_rest(journey, drawn_canvas(seed), is_overview, letter: letter).covered() == []
    }
  }
}

test "a label stays near its own spot, and a way's stays on it" (seed: Int, is_overview: Bool) {
  for journey in wander(seed) {
    still = at_rest(journey, drawn_canvas(seed), is_overview)
    size = type_size(still.camera)
    for subject, spot in subjects.in_picture(still.camera, still.motion, journey.route()) {
      area = still.areas.get(subject) else continue

      // A pin can be any length, so long as the label hangs under its landmark.
      level = if hangs_below(subject, still.motion) { area.middle().y } else { spot.y }
      expect area.distance(Point(spot.x, level)) <= 5.0 * size
      if subject is :place(place) and place != :door and journey.ways_down().has(place) {
        expect area.distance(spot) == 0.0
      }
    }
  }
}
