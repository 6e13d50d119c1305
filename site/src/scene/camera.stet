// Which part of the world the canvas shows.
import ./geometry { Point, ease, mix }
import ./terrain

// This much of the world always fits, which is enough for one ledge and the next.
const least_width = 760.0
const least_height = 530.0

// `origin` is where the world's origin falls on the canvas, and `scale` is pixels to a world's
// unit. `depth` goes from 0 at the rim to 1 at the door.
pub data Camera { width: F64, height: F64, origin: Point, scale: F64, depth: F64 }

// With an `overview` of 1, it has pulled back to show the whole descent.
pub fn Camera.new(width: F64, height: F64, depth: F64, overview: F64) -> Camera {
  scale = min(width / least_width, height / least_height)
  x = depth * terrain.door_x
  y = min(x, terrain.floor_x - terrain.ledge_width) / terrain.ledge_width * terrain.ledge_drop
  anchor = Point(width / 2.0 - 220.0 * scale, height - 335.0 * scale)
  var camera = Camera { width, height, origin: anchor - Point(x, y) * scale, scale, depth }

  // It closes in on the door during the last walk.
  doorstep = Point(width / 2.0 - 175.0 * scale, height - 120.0 * scale)
  camera.turn_to(terrain.site(:door), doorstep, scale * 1.55, ease(depth, from: 8.0 / 9.0))

  halfway = Point(terrain.door_x / 2.0 + 80.0, 4.0 * terrain.ledge_drop)
  middle = Point(width / 2.0, height - 250.0 * scale)
  camera.turn_to(halfway, middle, scale * 0.175, ease(overview))
  camera
}

// Moves part of the way toward showing `subject` at `spot` on the canvas, at this scale.
fn Camera.turn_to(edit self, subject: Point, spot: Point, scale: F64, part: F64) {
  start = @to_screen(subject)
  @scale = mix(@scale, scale, part)
  @origin = start + (spot - start) * part - subject * @scale
}

pub fn Camera.to_screen(self, point: Point) -> Point { @origin + point * @scale }

pub fn Camera.world_x(self, screen_x: F64) -> F64 { (screen_x - @origin.x) / @scale }

// The size of things that are too far off to change with the camera, in pixels to a unit.
pub fn Camera.far_scale(self) -> F64 { min(@width / least_width, @height / least_height) }

// In the overview, figures are drawn larger than life, or they'd be specks.
pub fn Camera.figure_scale(self) -> F64 { max(@scale, 0.32 * @far_scale()) }
