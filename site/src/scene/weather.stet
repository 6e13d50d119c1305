// Specks in the air, which are dust near the rim and snow at the bottom.
import browser

import ./brush { Pen }
import ./camera { Camera }
import ./geometry { Color, Point, fraction, mix, scatter }

const specks = 260

pub fn draw(pen: Pen, camera: Camera, seconds: F64, snowfall: F64) {
  color = Color(0xffd2a8).toward(Color(0xdff1ff), camera.depth)
  thickness = mix(0.12 + 0.14 * camera.depth, 1.0, snowfall)
  for speck in 0..specks {
    opacity = min((thickness - F64(speck) / F64(specks)) * 5.0, 0.6)
    if opacity <= 0.0 { break }
    nearness = 0.3 + scatter(speck, 11)
    sway = (seconds * 0.6 + F64(speck)).sin() * 0.008
    across = fraction(scatter(speck, 12) + sway - (seconds * 0.006 + camera.depth * 4.0) * nearness)
    down = fraction(scatter(speck, 13) + seconds * 0.018 * nearness)
    spot = Point(across * camera.width, down * camera.height)
    brush.disc(
      pen,
      spot,
      nearness * mix(1.0, 1.5, snowfall) * camera.far_scale(),
      color.css(opacity: opacity),
    )
  }
}
