// The shape of the slope, in the world's own units. It falls from left to right, in three ridges.
import ../story/places { Lane, Place }
import ./geometry { Point, crags, ease, fraction, mix }

pub const ledge_width = 400.0
pub const ledge_drop = 105.0
const ridge_gap = 88.0

// The last two ledges are both on the crater's floor.
pub const floor_x = 8.0 * ledge_width
pub const door_x = 9.0 * ledge_width

// The ridges are out of step, so that a landmark doesn't hide the one behind it.
table shift(lane: Lane) -> F64 {
  :far    => 0.0
  :middle => 85.0
  :near   => -35.0
}

pub fn ridge_y(lane: Lane, x: F64) -> F64 {
  ledges = (x - shift(lane)) / ledge_width
  on_slope = ledges.clamp(0.0, floor_x / ledge_width)
  steps = on_slope.floor() + ease(fraction(on_slope), from: 0.14, to: 0.76)
  outer_flank = ease(-ledges, from: 0.2, to: 2.5) * 260.0

  // The ground is level wherever something has to stand on it.
  roughness = ease((fraction(ledges + 0.55) - 0.5).abs(), from: 0.15, to: 0.3)
  bumps = crags(x / 46.0, Int(lane)) * 7.0 + crags(x / 17.0, 9) * 2.0
  steps * ledge_drop + outer_flank + F64(Int(lane)) * ridge_gap + bumps * mix(0.15, 1.0, roughness)
}

pub fn site(place: Place) -> Point {
  x = F64(place.ledge) * ledge_width + shift(place.lane)
  Point(x, ridge_y(place.lane, x))
}

// The robot stops short of a landmark, and walks a little in front of the crest.
const standing_room = Point(-68.0, 7.0)

// The point that's `part` of the way along the trail between two places.
pub fn trail(from: Place, to: Place, part: F64) -> Point {
  x = mix(site(from).x, site(to).x, part) + standing_room.x
  crossing = ease(part, from: 0.12, to: 0.92)
  Point(x, mix(ridge_y(from.lane, x), ridge_y(to.lane, x), crossing) + standing_room.y)
}
