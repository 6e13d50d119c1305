// The base. It shows far off on the crater's floor for the whole descent, and grows.
import browser

import ./brush { Pen }
import ./camera { Camera }
import ./figure { Part }
import ./finale { Finale }
import ./geometry { Color, Point, mix }
import ./landmarks
import ./terrain

const lamplight = Color(0xffd98a)

const window_size = Point(7.0, 9.0)
const window_spacing = 12.0

// Each row has the corner of its first window, and how many there are. They come to forty.
const window_rows = [
  (Point(46.0, -74.0), 5),
  (Point(34.0, -58.0), 7),
  (Point(34.0, -42.0), 8),
  (Point(34.0, -26.0), 8),
  (Point(142.0, -84.0), 2),
  (Point(166.0, -26.0), 4),
  (Point(238.0, -34.0), 6),
]

const open_door: [Part; _] = [(:lamp, "M-19 0V-46Q-19 -54 -11 -54H5Q13 -54 13 -46V0Z")]

const friend: [Part; _] = [
  (:dark, "M-9 0V-14H-4V0Z M-2 0V-14H3V0Z"),
  (:rust, "M-12 -12L-9 -31L-19 -27L-21 -31L-8 -39H2Q6 -37 7 -12Z M-10 -44a7 7 0 1 0 0 -0.1"),
  (:hull, "M-9 -44a4 4 0 1 0 0 -0.1 M-24 -28.5a2.2 2.2 0 1 0 0 -0.1"),
  (:blue, "M-9 -39H3V-35H1V-25H-2V-35H-9Z"),
]

// Returns where its door is on the canvas, and its scale. Until its real site comes into view, it
// waits just over the slope, smaller by how far away that is.
pub fn placement(camera: Camera) -> (Point, F64) {
  site = terrain.site(:door)
  x = min(site.x, camera.world_x(camera.width / 2.0 + 300.0 * camera.far_scale()))
  nearness = 1.0 / (1.0 + (site.x - x) / 200.0)
  size = mix(0.1, 1.0, nearness)
  y = mix(camera.height - 232.0 * camera.far_scale(), camera.to_screen(site).y, nearness.pow(3.0))
  (Point(camera.to_screen(Point(x, 0.0)).x, y), size * camera.scale)
}

// The point just above its aerial.
pub fn top(camera: Camera) -> Point {
  (foot, scale) = placement(camera)
  foot + Point(150.0, -152.0) * scale
}

// The middle of its largest dome.
pub fn dome(camera: Camera) -> Point {
  (foot, scale) = placement(camera)
  foot + Point(80.0, -45.0) * scale
}

pub fn draw(pen: Pen, camera: Camera, clarity: F64, finale: Finale) {
  (foot, scale) = placement(camera)
  tint = mix(mix(0.76, 0.52, clarity), 0.5, finale.windows)
  figure.at(pen, foot, scale, () => {
    brush.glow(pen, Point(120.0, -30.0), 380.0, Color(0xffb070), 0.6 * finale.windows)
    figure.draw(pen, landmarks.parts(:door), haze: Color(0x18306a), tint: tint)
    draw_windows(pen, finale.windows)
    draw_doorway(pen, finale)
  })
}

fn draw_windows(pen: Pen, share_lit: F64) {
  for (corner, count) in window_rows {
    for column in 0..count {
      x = corner.x + F64(column) * window_spacing
      is_lit = x - corner.y < share_lit * 340.0
      if is_lit {
        brush.glow(pen, Point(x + 3.5, corner.y + 4.5), 15.0, lamplight, 0.5)
      }

      pen.fill_style = if is_lit { "#ffe3a0" } else { "#1a2140" }
      pen.fill_rect(x, corner.y, window_size.x, window_size.y)
    }
  }

  // This is the one that's very slightly less dark.
  brush.glow(pen, Point(61.5, -37.5), 16.0, lamplight, 0.7)
}

fn draw_doorway(pen: Pen, finale: Finale) {
  brush.glow(pen, Point(-3.0, -24.0), 90.0, lamplight, 0.7 * finale.doorway)
  pen.global_alpha = finale.doorway
  figure.draw(pen, open_door)
  pen.global_alpha = finale.friend
  figure.draw(pen, friend)
}
