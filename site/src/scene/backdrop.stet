// The sky, and the far side of the crater. Dawn gives way to night as the robot goes down.
import browser
import math { pi, tau }

import ./brush { Pen }
import ./camera { Camera }
import ./geometry { Color, Point, crags, mix, scatter }

const terraces = 6
const sunlight = Color(0xffd9a8)

pub fn draw(pen: Pen, camera: Camera, seconds: F64) {
  draw_sky(pen, camera)
  draw_stars(pen, camera, seconds)
  draw_planet(pen, camera)
  brush.glow(pen, sun(camera), 300.0 * camera.far_scale(), sunlight, mix(0.75, 0.2, camera.depth))
  brush.disc(pen, sun(camera), 13.0 * camera.far_scale(), "#fff6e2")
  for terrace in 0..=terraces { draw_terrace(pen, camera, terrace) }
}

// The far rim climbs the sky during the descent.
fn skyline(camera: Camera) -> F64 {
  camera.height - mix(345.0, 405.0, camera.depth) * camera.far_scale()
}

fn far_floor(camera: Camera) -> F64 { camera.height - 250.0 * camera.far_scale() }

pub fn sun(camera: Camera) -> Point {
  Point(camera.width * 0.53, skyline(camera) + mix(-26.0, 22.0, camera.depth) * camera.far_scale())
}

pub fn planet(camera: Camera) -> Point {
  Point(camera.width * 0.74, max(skyline(camera) - 95.0 * camera.far_scale(), 62.0))
}

pub fn far_wall(camera: Camera) -> Point {
  Point(camera.width * 0.52, skyline(camera) + 34.0 * camera.far_scale())
}

fn draw_sky(pen: Pen, camera: Camera) {
  sky = pen.create_linear_gradient(0, 0, 0, skyline(camera))
  sky.add_color_stop(0, Color(0x1d1c45).toward(Color(0x04060f), camera.depth).css())
  sky.add_color_stop(0.6, Color(0x6a3f72).toward(Color(0x0c1430), camera.depth).css())
  sky.add_color_stop(1, Color(0xf29b76).toward(Color(0x2b2f58), camera.depth).css())
  pen.fill_style = sky
  pen.fill_rect(0, 0, camera.width, camera.height)
}

fn draw_stars(pen: Pen, camera: Camera, seconds: F64) {
  pen.fill_style = "#fff"
  for star in 0..150 {
    height = scatter(star, 2)
    twinkle = 0.75 + 0.25 * (seconds * (0.6 + scatter(star, 3)) + F64(star)).sin()
    size = 0.7 + 1.3 * scatter(star, 4) * scatter(star, 5)
    pen.global_alpha = (mix(0.65, 1.35, camera.depth) - height).clamp(0.0, 1.0) * twinkle
    pen.fill_rect(scatter(star, 1) * camera.width, height * skyline(camera), size, size)
  }

  pen.global_alpha = 1
}

fn draw_planet(pen: Pen, camera: Camera) {
  pen.save()
  pen.translate(planet(camera).x, planet(camera).y)
  pen.scale(camera.far_scale(), camera.far_scale())
  pen.rotate(-0.32)
  draw_rings(pen, from: pi)
  night_side = Color(0x453063).toward(Color(0x10162f), camera.depth)
  pen.fill_style =
    brush.fade(pen, Point(-30.0, 10.0), Point(18.0, -6.0), "#f7cfb0", night_side.css())
  pen.begin_path()
  pen.arc(0, 0, 29, 0, tau)
  pen.fill()
  draw_rings(pen)
  pen.restore()
}

// Draws half of the rings, so that the planet can go between the halves.
fn draw_rings(pen: Pen, from: F64 = 0.0) {
  pen.stroke_style = "rgb(247 214 190 / 0.45)"
  for (radius, width) in [(47.0, 3.0), (57.0, 1.2)] {
    pen.line_width = width
    pen.begin_path()
    pen.ellipse(0, 0, radius, radius * 0.2, 0, from, from + pi)
    pen.stroke()
  }
}

fn draw_terrace(pen: Pen, camera: Camera, terrace: Int) {
  down = F64(terrace) / F64(terraces)
  top = mix(skyline(camera), far_floor(camera), down)
  edge = terrace_edge(camera, terrace, top)
  at_dawn = Color(0xb9708a).toward(Color(0x3f3f78), down)
  at_night = Color(0x27305a).toward(Color(0x24456a), down)
  rock = at_dawn.toward(at_night, camera.depth)
  shadow = rock.toward(Color(0x10122c), 0.22)
  foot = Point(0.0, top + 40.0 * camera.far_scale())
  pen.fill_style = brush.fade(pen, Point(0.0, top - 10.0), foot, shadow.css(), rock.css())
  brush.fill_below(pen, edge, camera.height)
  shine = if terrace == 0 { 0.6 } else { 0.2 * (1.0 - down * 0.7) * (1.0 - camera.depth * 0.6) }
  brush.stroke_line(pen, edge, 1.0, sunlight.css(opacity: shine))
}

// A ring of the crater bends down at its ends when it's below the eye, and up when it's above.
fn terrace_edge(camera: Camera, terrace: Int, top: F64) -> List<Point> {
  eye_level = mix(skyline(camera) - 8.0, far_floor(camera), camera.depth)
  bend = (top - eye_level) * (if top > eye_level { 7.0 } else { 0.9 })
  List.filled_by(97, corner => {
    across = F64(corner) / 96.0
    off_center = across - mix(0.84, 0.6, camera.depth)
    along = across * camera.width / camera.far_scale() + camera.depth * F64(60 + terrace * 50)
    bumps = crags(along / 70.0, terrace) * 7.0 + crags(along / 21.0, terrace + 20) * 2.5
    roughness = camera.far_scale() * (1.0 - 0.12 * F64(terrace))
    Point(across * camera.width, top + bend * off_center * off_center + bumps * roughness)
  })
}
