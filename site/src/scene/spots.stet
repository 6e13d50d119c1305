// Where each label would go if no other were in its way, and where its pin goes in.
import ../rules/labels { Subject }
import ../story/places { Place }
import ./backdrop
import ./base
import ./camera { Camera }
import ./geometry { Area, Point, ease }
import ./motion { Motion }
import ./terrain

pub fn type_size(camera: Camera) -> F64 { (15.0 * camera.far_scale()).clamp(11.5, 19.0) }

// In the overview, a place's label hangs under the slope, on a pin that stays when the label has
// gone.
pub fn hangs_below(subject: Subject, motion: Motion) -> Bool {
  motion.overview > 0.6 and subject is :place(place) and place != :door
}

// Where the middle of the label would be. That's beside its thing, and not on it.
pub fn best_spot(camera: Camera, motion: Motion, subject: Subject) -> Point {
  size = type_size(camera)
  line = Point(0.0, size * 1.6)
  match subject {
    :robot => camera.to_screen(motion.position()) + beside_robot(camera, motion, size)
    :sun => backdrop.sun(camera) - Point(0.0, 20.0 * camera.far_scale()) - line * 0.6
    :planet => backdrop.planet(camera) + Point(0.0, 34.0 * camera.far_scale()) + line * 0.5
    :crater => backdrop.far_wall(camera)
    :place(:door) => beside_base(camera, motion, line * 0.5)
    :friend => beside_base(camera, motion, line * 1.5)
    :place(place) if hangs_below(subject, motion) => hanging_spot(camera, motion, place, size)
    :place(place) => camera.to_screen(terrain.site(place) + Point(6.0, 8.0)) + line * 0.5
  }
}

// Each label is a line lower than the last. If that would take the lowest out of the picture,
// they're all drawn up, but each stays under its own landmark.
fn hanging_spot(camera: Camera, motion: Motion, place: Place, size: F64) -> Point {
  step = max(size * 1.45, terrain.ledge_drop * camera.scale)
  lowest = F64(min(motion.to.ledge, Place.lamp.ledge))
  top = min(camera.to_screen(Point(0.0, 300.0)).y, camera.height - size - lowest * step)
  foot = camera.to_screen(terrain.site(place))
  Point(foot.x, max(top + F64(place.ledge) * step, foot.y + size))
}

// On the middle ridge, a label over the robot's head would cover that of the landmark behind it.
fn beside_robot(camera: Camera, motion: Motion, size: F64) -> Point {
  overhead = Point(0.0, -68.0 * camera.figure_scale() - size * 0.8)
  behind = Point(-28.0, -36.0) * camera.figure_scale() - Point(size * 2.6, 0.0)
  from = if motion.from.lane == :middle { behind } else { overhead }
  to = if motion.to.lane == :middle { behind } else { overhead }
  from + (to - from) * ease(motion.stride)
}

// The base's labels are over it until it's tall enough to reach those in the sky, and then under
// it.
fn beside_base(camera: Camera, motion: Motion, gap: Point) -> Point {
  over = base.top(camera) - gap - Point(0.0, 30.0 * motion.overview)
  under = camera.to_screen(terrain.site(:door) + Point(80.0, 14.0)) + gap
  over
    + (under - over) * ease(camera.depth, from: 7.0 / 9.0, to: 8.0 / 9.0) * (1.0 - motion.overview)
}

// The point on the thing itself where its pin goes in.
pub fn pin_point(camera: Camera, motion: Motion, subject: Subject) -> Point {
  match subject {
    :robot => robot_area(camera, motion).middle()
    :sun => backdrop.sun(camera)
    :planet => backdrop.planet(camera)
    :crater => backdrop.far_wall(camera)
    :friend | :place(:door) => base.dome(camera)
    :place(place) => camera.to_screen(terrain.site(place))
  }
}

pub fn robot_area(camera: Camera, motion: Motion) -> Area {
  (foot, scale) = (camera.to_screen(motion.position()), camera.figure_scale())
  Area { from: foot + Point(-24.0, -67.0) * scale, to: foot + Point(19.0, 0.0) * scale }
}
