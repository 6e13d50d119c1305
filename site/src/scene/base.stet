// The base. It shows far off on the crater's floor for the whole descent, and grows.
import browser

import ./brush { Pen }
import ./camera { Camera }
import ./figure
import ./geometry { Color, Point, mix }
import ./landmarks
import ./terrain

const lamplight = Color(0xffd98a)

// Each row has the corner of its first window, and how many there are. They come to forty.
const window_rows = [
  (Point(46.0, -74.0), 5),
  (Point(34.0, -58.0), 7),
  (Point(34.0, -42.0), 8),
  (Point(34.0, -26.0), 8),
  (Point(142.0, -84.0), 2),
  (Point(166.0, -26.0), 4),
  (Point(238.0, -34.0), 6),
]

// Returns where its door is on the canvas, and its scale. Until its real site comes into view, it
// waits just over the slope, smaller by how far away that is.
fn placement(camera: Camera) -> (Point, F64) {
  site = terrain.site(:door)
  x = min(site.x, camera.world_x(camera.width / 2.0 + 300.0 * camera.far_scale()))
  nearness = 1.0 / (1.0 + (site.x - x) / 200.0)
  size = mix(0.1, 1.0, nearness)
  y = mix(camera.height - 232.0 * camera.far_scale(), camera.to_screen(site).y, nearness.pow(3.0))
  (Point(camera.to_screen(Point(x, 0.0)).x, y), size * camera.scale)
}

pub fn middle(camera: Camera) -> Point {
  (foot, scale) = placement(camera)
  foot + Point(130.0 * scale, 0.0)
}

pub fn draw(pen: Pen, camera: Camera, clarity: F64) {
  (foot, scale) = placement(camera)
  tint = mix(0.8, mix(0.5, 0.42, scale / camera.scale), clarity)
  figure.at(pen, foot, scale, () => {
    figure.draw(pen, landmarks.parts(:door), haze: Color(0x1c2c52), tint: tint)
    draw_windows(pen)
  })
}

fn draw_windows(pen: Pen) {
  pen.fill_style = "#1a2140"
  for (corner, count) in window_rows {
    for column in 0..count { pen.fill_rect(corner.x + F64(column) * 12.0, corner.y, 7, 9) }
  }

  brush.glow(pen, Point(61.5, -37.5), 16.0, lamplight, 0.7)
}
