// A figure is a few SVG paths, each in one of a small set of paints. Its origin is on the ground.
import browser

import ./brush { Pen }
import ./geometry { Color, Point }

// A paint with a `line_width` strokes its path, and any other fills it.
pub table Paint | hex: Int | line_width: F64 = 0.0 | opacity: F64 = 1.0 {
  hull          | 0xe9dfd0
  shade         | 0xa59bab
  dark          | 0x23243c
  rust          | 0xe0604a
  stone         | 0x9a7c8c
  blue          | 0x3f62a8
  leaf          | 0x7fdc86
  snow          | 0xe2f3ff
  lamp          | 0xffd98a
  glass         | 0xa6e0f2 | _                     | 0.4
  strut         | 0xb9b0bd | 2.4
  wire          | 0xd8d2d8 | 1.0
  pencil        | 0x23243c | 1.2
}

pub type Part = (Paint, Literal)

// `tint` is how far the paints have faded toward `haze`.
pub fn draw(pen: Pen, parts: [Part], haze: Color = Color(0), tint: F64 = 0.0) {
  for (paint, outline) in parts {
    color = Color(paint.hex).toward(haze, tint).css(opacity: paint.opacity)
    if paint.line_width > 0.0 {
      pen.line_width = paint.line_width
      pen.stroke_style = color
      pen.stroke(Path2D(outline))
    } else {
      pen.fill_style = color
      pen.fill(Path2D(outline), :nonzero)
    }
  }
}

// Whether `draw` puts paint within `margin` of a point. Both are in the figure's own units.
pub fn covers(pen: Pen, parts: [Part], point: Point, margin: F64) -> Bool {
  pen.save()
  pen.reset_transform()
  is_covered = parts.any(((paint, outline)) => {
    path = Path2D(outline)
    pen.line_width = paint.line_width + 2.0 * margin
    pen.is_point_in_stroke(path, point.x, point.y)
      or (paint.line_width == 0.0 and pen.is_point_in_path(path, point.x, point.y, :nonzero))
  })

  pen.restore()
  is_covered
}

// Runs `paint` with the pen's origin moved to `foot`.
pub fn at(pen: Pen, foot: Point, scale: F64, paint: fn()) {
  pen.save()
  pen.translate(foot.x, foot.y)
  pen.scale(scale, scale)
  paint()
  pen.restore()
}
