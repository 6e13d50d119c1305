// Strokes that several parts of the picture share.
import browser
import math { tau }

import ./geometry { Color, Point }

pub type Pen = CanvasRenderingContext2D

pub fn disc(pen: Pen, center: Point, radius: F64, color: Str) {
  pen.fill_style = color
  pen.begin_path()
  pen.arc(center.x, center.y, radius, 0, tau)
  pen.fill()
}

pub fn glow(pen: Pen, center: Point, radius: F64, color: Color, strength: F64) {
  light = pen.create_radial_gradient(center.x, center.y, 0, center.x, center.y, radius)
  light.add_color_stop(0, color.css(opacity: strength))
  light.add_color_stop(0.35, color.css(opacity: strength * 0.3))
  light.add_color_stop(1, color.css(opacity: 0.0))
  pen.fill_style = light
  pen.fill_rect(center.x - radius, center.y - radius, radius * 2.0, radius * 2.0)
}

// All words are painted by this, so that a claim can say which ones may be.
pub fn write(pen: Pen, text: Str, at: Point) { pen.fill_text(text, at.x, at.y) }

pub fn trace_line(pen: Pen, points: [Point]) {
  pen.begin_path()
  for point in points { pen.line_to(point.x, point.y) }
}

pub fn stroke_line(pen: Pen, points: [Point], width: F64, color: Str) {
  trace_line(pen, points)
  pen.line_width = width
  pen.stroke_style = color
  pen.stroke()
}

// Fills from a line that runs left to right down to `bottom`, with the pen's own fill.
pub fn fill_below(pen: Pen, points: [Point], bottom: F64) {
  [first, .., last] = points else return
  trace_line(pen, points)
  pen.line_to(last.x, bottom)
  pen.line_to(first.x, bottom)
  pen.fill()
}

pub fn fade(pen: Pen, from: Point, to: Point, first: Str, last: Str) -> CanvasGradient {
  gradient = pen.create_linear_gradient(from.x, from.y, to.x, to.y)
  gradient.add_color_stop(0, first)
  gradient.add_color_stop(1, last)
  gradient
}
