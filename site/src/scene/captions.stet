// Draws the labels. One that's lost turns to dust at once, so a forgotten name is never shown.
import browser

import ../rules/labels { Subject }
import ../story/places { Place }
import ./backdrop
import ./base
import ./brush { Pen }
import ./camera { Camera }
import ./geometry { Area, Point, ease, scatter }
import ./landmarks
import ./motion { Motion }
import ./spacing { Wish }
import ./targets
import ./terrain

pub data Caption { subject: Subject, text: Text, is_doomed: Bool }

// Returns the area that each caption covers. None goes above `ceiling`, where the toolbar is.
pub fn draw(
  pen: Pen,
  camera: Camera,
  motion: Motion,
  captions: [Caption],
  route: [Place],
  ceiling: F64,
) -> Map<Subject, Area> {
  claim before brush.write(_, text, _) {
    any caption in captions { caption.text == text }
  }

  pen.save()
  pen.text_align = :center
  pen.text_baseline = :middle
  size = type_size(camera)
  pen.font = "italic {size.round()}px 'Iowan Old Style', 'Palatino Linotype', Georgia, 'Liberation Serif', serif"
  widths = Map.of(captions, caption => (caption.subject, pen.measure_text(caption.text).width))
  areas = arrange(camera, motion, widths, route, ceiling)
  shown = spots(camera, motion, route)

  // The pins go first, so that none is over a word. A label that has left its spot gets one too.
  for subject, spot in shown {
    thing = anchor(camera, motion, subject)
    if areas.get(subject) is some(area) {
      if is_pinned(subject, motion) or area.distance(spot) > size * 0.4 {
        draw_pin(pen, thing, area.nearest(thing))
      }
    } else if is_pinned(subject, motion) {
      draw_pin(pen, thing, spot - Point(0.0, size * 0.7))
    }
  }

  for subject, spot in shown {
    pen.global_alpha = motion.clarity(subject)
    if captions.first_where(caption => caption.subject == subject) is some(caption) {
      draw_text(pen, caption, areas[subject])
    } else if motion.clarity(subject) > 0.0 {
      draw_dust(pen, spot, 1.0 - motion.clarity(subject))
    }
  }

  pen.restore()
  areas
}

fn type_size(camera: Camera) -> F64 { (15.0 * camera.far_scale()).clamp(11.5, 19.0) }

// Where each caption goes, given the width of its words.
fn arrange(
  camera: Camera,
  motion: Motion,
  widths: Map<Subject, F64>,
  route: [Place],
  ceiling: F64,
) -> Map<Subject, Area> {
  size = type_size(camera)
  picture = Area { from: Point(4.0, ceiling), to: Point(camera.width - 4.0, camera.height - 2.0) }
  var wishes = List<Wish>()
  for subject, spot in spots(camera, motion, route) {
    width = widths.get(subject) else continue
    half = Point(width / 2.0 + size * 0.5, size * 0.7)
    area = Area { from: spot - half, to: spot + half }.moved_into(picture)

    // There's room under the slope, where a label on a pin hides nothing.
    top = if is_pinned(subject, motion) { area.from.y } else { ceiling }
    wishes.push(Wish { subject, area, frame: Area { ..picture, from: Point(picture.from.x, top) } })
  }

  wishes.sort_by(wish => readiness_to_move(wish.subject))
  spacing.spread(wishes, robot_area(camera, motion))
}

// The places ahead move last, so a way's label stays at its landmark. The crater's can go anywhere.
table readiness_to_move(subject: Subject) -> Int {
  :place(place)             => -place.ledge
  :friend                   => 1
  :robot or :sun or :planet => 2
  :crater                   => 3
}

// The things in the picture that can have a label, each with the best spot for it.
fn spots(camera: Camera, motion: Motion, route: [Place]) -> Map<Subject, Point> {
  var found = Map<Subject, Point>()
  for subject in labels.subjects {
    if subject is :place(place) and not is_shown(camera, motion, place, route) { continue }
    spot = position(camera, motion, subject, type_size(camera))
    if 0.0 < spot.x < camera.width { found[subject] = spot }
  }

  found
}

fn is_shown(camera: Camera, motion: Motion, place: Place, route: [Place]) -> Bool {
  if is_pinned(:place(place), motion) { return route.has(place) }

  // A wide picture reaches past the nearest ledges, to landmarks that are mostly above or below it.
  (foot, scale) = targets.placement(camera, place)
  foot.y > 0.0 and landmarks.areas(place, foot, scale).any(area => area.middle().y < camera.height)
}

// In the overview, only the places on the robot's route are labeled. Each hangs from a pin, which
// stays when the label has gone.
fn is_pinned(subject: Subject, motion: Motion) -> Bool {
  motion.overview > 0.6 and subject is :place(place) and place != :door
}

fn draw_pin(pen: Pen, from: Point, to: Point) {
  pen.global_alpha = 0.5
  brush.stroke_line(pen, [from, to], 1.0, "#fbeeda")
  brush.disc(pen, to, 2.0, "#fbeeda")
}

// The point on a thing where its pin goes in.
fn anchor(camera: Camera, motion: Motion, subject: Subject) -> Point {
  match subject {
    :robot => robot_area(camera, motion).middle()
    :sun => backdrop.sun(camera)
    :planet => backdrop.planet(camera)
    :crater => backdrop.far_wall(camera)
    :friend | :place(:door) => base.dome(camera)
    :place(place) => camera.to_screen(terrain.site(place))
  }
}

fn robot_area(camera: Camera, motion: Motion) -> Area {
  (foot, scale) = (camera.to_screen(motion.position()), camera.figure_scale())
  Area { from: foot + Point(-24.0, -67.0) * scale, to: foot + Point(19.0, 0.0) * scale }
}

fn position(camera: Camera, motion: Motion, subject: Subject, size: F64) -> Point {
  line = Point(0.0, size * 1.6)
  match subject {
    :robot => camera.to_screen(motion.position()) + beside_robot(camera, motion, size)
    :sun => backdrop.sun(camera) - Point(0.0, 20.0 * camera.far_scale()) - line * 0.6
    :planet => backdrop.planet(camera) + Point(0.0, 34.0 * camera.far_scale()) + line * 0.5
    :crater => backdrop.far_wall(camera)
    :place(:door) => beside_base(camera, motion, line * 0.5)
    :friend => beside_base(camera, motion, line * 1.5)
    :place(place) if is_pinned(subject, motion) => on_pin(camera, motion, place, size)
    :place(place) => camera.to_screen(terrain.site(place) + Point(6.0, 8.0)) + line * 0.5
  }
}

// Each label is a line lower than the last. If that would take the lowest out of the picture,
// they're all drawn up, but each stays under its own landmark.
fn on_pin(camera: Camera, motion: Motion, place: Place, size: F64) -> Point {
  step = max(size * 1.45, terrain.ledge_drop * camera.scale)
  lowest = F64(min(motion.to.ledge, Place.lamp.ledge))
  top = min(camera.to_screen(Point(0.0, 300.0)).y, camera.height - size - lowest * step)
  foot = camera.to_screen(terrain.site(place))
  Point(foot.x, max(top + F64(place.ledge) * step, foot.y + size))
}

// On the middle ridge, a label over the robot's head would cover that of the landmark behind it.
fn beside_robot(camera: Camera, motion: Motion, size: F64) -> Point {
  overhead = Point(0.0, -68.0 * camera.figure_scale() - size * 0.8)
  behind = Point(-28.0, -36.0) * camera.figure_scale() - Point(size * 2.6, 0.0)
  from = if motion.from.lane == :middle { behind } else { overhead }
  to = if motion.to.lane == :middle { behind } else { overhead }
  from + (to - from) * ease(motion.stride)
}

// The base's labels are over it until it's tall enough to reach those in the sky, and then under
// it.
fn beside_base(camera: Camera, motion: Motion, gap: Point) -> Point {
  over = base.top(camera) - gap - Point(0.0, 30.0 * motion.overview)
  under = camera.to_screen(terrain.site(:door) + Point(80.0, 14.0)) + gap
  over
    + (under - over) * ease(camera.depth, from: 7.0 / 9.0, to: 8.0 / 9.0) * (1.0 - motion.overview)
}

fn draw_text(pen: Pen, caption: Caption, area: Area) {
  pen.fill_style = "rgb(10 13 26 / 0.55)"
  pen.begin_path()
  pen.round_rect(area.from.x, area.from.y, area.size().x, area.size().y, 4.0)
  pen.fill()
  pen.fill_style = if caption.is_doomed { "#ff8a78" } else { "#fbeeda" }
  brush.write(pen, caption.text, area.middle() + Point(0.0, 0.5))
}

fn draw_dust(pen: Pen, spot: Point, age: F64) {
  pen.fill_style = "#ffb9a0"
  for mote in 0..46 {
    start = Point(scatter(mote, 1) * 76.0 - 38.0, scatter(mote, 2) * 12.0 - 6.0)
    drift = Point(scatter(mote, 3) * 50.0 - 10.0, scatter(mote, 4) * -60.0)
    at = spot + start + drift * ease(age)
    pen.fill_rect(at.x, at.y, 1.8, 1.8)
  }
}
