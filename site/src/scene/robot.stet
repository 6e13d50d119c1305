// The robot. It has a lamp on its chest for each memory that it holds, and an ice-blue one for each
// frozen slot.
import browser

import ../rules/mind { capacity }
import ./brush { Pen }
import ./figure { Part }
import ./geometry { Color, Point, fraction, scatter }
import ./motion { Motion }

const lamplight = Color(0xffd98a)
const ice = Color(0x8fd0ff)

const body: [Part; _] = [
  (:strut, "M0 -30V-38"),
  (:dark, "M-13 -11H13A5.5 5.5 0 0 1 13 0H-13A5.5 5.5 0 0 1 -13 -11"),
  (:wire, "M-13 -11H13A5.5 5.5 0 0 1 13 0H-13A5.5 5.5 0 0 1 -13 -11"),
  (:hull, "M-14 -12V-30Q-14 -34 -10 -34H11Q15 -34 15 -30V-12Z"),
  (:rust, "M-14 -12V-15.5H15V-12Z"),
  (:dark, "M-6 -30H13V-19H-6Z"),
  (:pencil, "M-10 -34L-8.5 -29L-11.5 -26L-10 -22"),
]

const head: [Part; _] = [
  (:wire, "M-6 -15V-23L-12 -28"),
  (:rust, "M-14 -28a2 2 0 1 0 0 -0.1"),
  (:hull, "M-11 -3V-12Q-11 -16 -7 -16H8Q14 -16 14 -8Q14 0 8 0H-8Q-11 0 -11 -3"),
  (:shade, "M-11 -11H-6V-5H-11Z"),
  (:dark, "M0.5 -8a5.8 5.8 0 1 0 0 -0.1"),
]

const spare_cell: [Part; _] = [
  (:blue, "M-24 -14V-33H-14V-14Z"),
  (:lamp, "M-18 -30L-22 -23H-19L-20 -17L-16 -25H-19Z"),
]

pub fn draw(pen: Pen, motion: Motion, memories: Int, frozen: Int, has_cell: Bool) {
  power = 1.0 - motion.finale.drain
  if motion.finale.gaze > 0.0 { pen.scale(-1, 1) }
  pen.rotate(motion.tilt())
  if has_cell { figure.draw(pen, spare_cell) }
  figure.draw(pen, body, haze: Color(0x1b3050), tint: (1.0 - power) * 0.45)
  draw_wheels(pen, motion.position().x / 5.0)
  for slot in 0..capacity {
    working = Color(0x4a4a63).toward(lamplight, if slot < memories { power } else { 0.0 })
    color = if slot < capacity - frozen { working } else { ice }
    brush.disc(
      pen,
      Point(-3.0 + F64(slot % 4) * 4.4, -26.8 + F64(slot / 4) * 4.6),
      1.5,
      color.css(),
    )
  }

  draw_sparks(pen, motion.seconds, power)
  draw_head(pen, motion, power)
}

fn draw_wheels(pen: Pen, turn: F64) {
  for x in [-12.0, 0.0, 12.0] {
    brush.disc(pen, Point(x, -5.5), 3.4, "#8d86a0")
    brush.disc(pen, Point(x, -5.5) + Point(turn.cos(), turn.sin()) * 1.7, 0.9, "#23243c")
  }
}

fn draw_head(pen: Pen, motion: Motion, power: F64) {
  rattle = if motion.is_walking() { (motion.seconds * 24.0).sin() * 0.7 } else { 0.0 }
  pen.translate(0, rattle - 37.0)
  pen.rotate(
    0.1
      + 0.09 * (motion.seconds * 0.7).sin() * power
      + 0.35 * motion.finale.drain
      - 0.85 * motion.finale.gaze
  )
  figure.draw(pen, head, haze: Color(0x1b3050), tint: (1.0 - power) * 0.45)

  eye = Point(7.0, -8.0)
  beam = lamplight.css(opacity: (0.15 + 0.3 * motion.depth()) * power)
  pen.fill_style = brush.fade(pen, eye, Point(150.0, eye.y), beam, lamplight.css(opacity: 0.0))
  brush.trace_line(pen, [eye, Point(150.0, -42.0), Point(150.0, 30.0)])
  pen.fill()
  is_blinking = fraction(motion.seconds / 4.3) > 0.97
  brush.glow(pen, eye, 22.0, lamplight, 0.6 * power)
  brush.disc(pen, eye, if is_blinking { 1.0 } else { 3.1 }, lamplight.css(opacity: power))
}

// The crack in its casing spits every few seconds.
fn draw_sparks(pen: Pen, seconds: F64, power: F64) {
  age = fraction(seconds / 3.1 + 0.5) * 5.0
  if age > 1.0 { return }
  for spark in 0..6 {
    flight = Point(-6.0 - 20.0 * scatter(spark, 1), 22.0 * age - 30.0 * scatter(spark, 2)) * age
    brush.disc(pen, Point(-10.0, -32.0) + flight, 0.9, lamplight.css(opacity: (1.0 - age) * power))
  }
}
