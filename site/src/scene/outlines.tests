// Works out where a figure has paint, from the same outlines that it's drawn by.
import math { tau }

import ./figure { Part }
import ./geometry { Point }

const steps_in_curve = 24

// Points at most a unit apart along the edges of the paint, and two apart inside it.
pub fn painted_points(parts: [Part]) -> List<Point> {
  var points = List<Point>()
  for (paint, outline) in parts {
    for corners in pieces_of(outline) {
      if paint.line_width == 0.0 {
        closed = corners + [corners[0]]
        points += along(closed) + inside(closed)
      } else {
        for side in [Point(1.0, 0.0), Point(-1.0, 0.0), Point(0.0, 1.0), Point(0.0, -1.0)] {
          points += along(corners).map(point => point + side * (paint.line_width / 2.0))
        }
      }
    }
  }

  points
}

fn along(corners: [Point], spacing: F64 = 1.0) -> List<Point> {
  var points: List<Point> = [corners[0]]
  for index, to in corners[1..] {
    from = corners[index]
    steps = ((to - from).length() / spacing).ceil().to_int() else panic("a line has a length")
    for step in 1..=steps { points.push(from + (to - from) * (F64(step) / F64(steps))) }
  }

  points
}

// Fills each row between one crossing of the edge and the next.
fn inside(closed: [Point]) -> List<Point> {
  var points = List<Point>(), y = closed[0].y
  for corner in closed { y = min(y, corner.y) }
  while closed.any(corner => corner.y > y) {
    var crossings = List<Point>()
    for index, to in closed[1..] {
      from = closed[index]
      if (from.y > y) != (to.y > y) {
        crossings.push(from + (to - from) * ((y - from.y) / (to.y - from.y)))
      }
    }

    crossings.sort_with((left, right) => left.x < right.x)
    for span in crossings.chunks(2) { points += along(span, spacing: 2.0) }
    y += 2.0
  }

  points
}

// The corners of each piece of an SVG path, with its curves cut into short lines.
fn pieces_of(outline: Str) -> List<List<Point>> {
  var pieces = List<List<Point>>()
  for (letter, numbers) in commands(outline) {
    if letter == 'M' and numbers is [x, y] {
      pieces.push([Point(x, y)])
      continue
    }

    edit piece = pieces[pieces.size - 1]
    at = piece[piece.size - 1]
    corners: List<Point> = match (letter, numbers[..]) {
      ('L', [x, y]) => [Point(x, y)]
      ('l', [x, y]) => [at + Point(x, y)]
      ('H', [x]) => [Point(x, at.y)]
      ('h', [x]) => [at + Point(x, 0.0)]
      ('V', [y]) => [Point(at.x, y)]
      ('v', [y]) => [at + Point(0.0, y)]
      ('Q', [pull_x, pull_y, x, y]) => curve(at, Point(pull_x, pull_y), Point(x, y))
      ('A' | 'a', [across, down, tilt, large, sweep, x, y]) if tilt == 0.0 => {
        to = if letter == 'a' { at + Point(x, y) } else { Point(x, y) }
        arc(at, to, Point(across, down), large == 1.0, sweep == 1.0)
      }
      ('Z', []) => [piece[0]]
      else => panic("this can't yet follow the {letter} in {outline}")
    }

    piece += corners
  }

  pieces
}

fn commands(outline: Str) -> List<(Char, List<F64>)> {
  var found = List<(Char, Text)>()
  for letter in outline.chars {
    if letter is 'A'..='z' {
      found.push((letter, ""))
    } else {
      found[found.size - 1].1.push_char(letter)
    }
  }

  found.map(((letter, rest)) => {
    words = rest.split(' ').list().filter(word => not word.is_empty())
    (letter, words.map(word => word.to_float() else panic("{word} isn't a number")))
  })
}

fn curve(from: Point, pull: Point, to: Point) -> List<Point> {
  List.filled_by(steps_in_curve, step => {
    done = F64(step + 1) / F64(steps_in_curve)
    left = 1.0 - done
    from * (left * left) + pull * (2.0 * left * done) + to * (done * done)
  })
}

// This is worked out on a circle of radius 1, and stretched to the ellipse.
fn arc(from: Point, to: Point, radii: Point, is_large: Bool, is_clockwise: Bool) -> List<Point> {
  half_chord = Point((to.x - from.x) / radii.x, (to.y - from.y) / radii.y) * 0.5
  length = half_chord.length()
  if length > 1.0 { panic("an arc's radii are too short to join its ends") }
  rise = (1.0 - length * length).sqrt() / length * if is_large == is_clockwise { -1.0 } else { 1.0 }
  center = half_chord + Point(-half_chord.y, half_chord.x) * rise
  turn = if is_large { tau - 2.0 * length.asin() } else { 2.0 * length.asin() }
  stride = turn / F64(steps_in_curve) * if is_clockwise { 1.0 } else { -1.0 }
  List.filled_by(steps_in_curve, step => {
    angle = (-center.y).atan2(-center.x) + F64(step + 1) * stride
    from + Point((center.x + angle.cos()) * radii.x, (center.y + angle.sin()) * radii.y)
  })
}

// Its left, right, top and bottom, to the nearest unit.
fn bounds(part: Part) -> [F64; 4] {
  points = painted_points([part])
  var left = points[0].x, right = left, top = points[0].y, bottom = top
  for point in points {
    left = min(left, point.x)
    right = max(right, point.x)
    top = min(top, point.y)
    bottom = max(bottom, point.y)
  }

  [left.round(), right.round(), top.round(), bottom.round()]
}

test "paint is found past the ends of a curve or an arc, beside a line and inside a shape" {
  expect bounds((:hull, "M0 0Q10 -40 20 0")) == [0.0, 20.0, -20.0, 0.0]
  expect bounds((:hull, "M-40 0A46 54 0 0 1 52 0Z")) == [-40.0, 52.0, -54.0, 0.0]
  expect bounds((:hull, "M22 -7a10 10 0 1 0 0 -0.1")) == [22.0, 42.0, -17.0, 3.0]
  expect bounds((:strut, "M0 0V-9 M5 0h7v3l1 1")) == [-1.0, 14.0, -10.0, 5.0]
  expect painted_points([(:hull, "M0 0H20V20H0Z")]).has(Point(10.0, 10.0))
}
