// Points, colors and the few curves that the picture is made from. y points down.
pub data Point { x: F64 = 0.0, y: F64 = 0.0 }
pub Point is vector

pub fn Point.new(x: F64, y: F64) -> Point { Point { x, y } }

pub fn Point.length(self) -> F64 { @x.hypot(@y) }

// A rectangle, from its top left corner to its bottom right.
pub data Area { from: Point, to: Point }

pub fn Area.size(self) -> Point { @to - @from }

pub fn Area.middle(self) -> Point { (@from + @to) * 0.5 }

pub fn Area.overlaps(self, other: Area) -> Bool {
  @from.x < other.to.x and other.from.x < @to.x and @from.y < other.to.y and other.from.y < @to.y
}

// Slides it no further than it takes to be inside the frame.
pub fn Area.moved_into(self, frame: Area) -> Area {
  from = Area { from: frame.from, to: frame.to - @size() }.nearest(@from)
  Area { from, to: from + @size() }
}

// This is the spot itself, for one that's inside.
pub fn Area.nearest(self, spot: Point) -> Point {
  Point(min(max(spot.x, @from.x), @to.x), min(max(spot.y, @from.y), @to.y))
}

// This is 0 for a spot that's inside.
pub fn Area.distance(self, spot: Point) -> F64 { (spot - @nearest(spot)).length() }

pub data Color { red: F64, green: F64, blue: F64 }
pub Color is vector

pub fn Color.new(hex: Int) -> Color {
  Color { red: F64(hex >> 16), green: F64((hex >> 8) & 0xff), blue: F64(hex & 0xff) }
}

pub fn Color.toward(self, other: Color, amount: F64) -> Color { self + (other - self) * amount }

pub fn Color.css(self, opacity: F64 = 1.0) -> Text {
  "rgb({@red.round()} {@green.round()} {@blue.round()} / {opacity.to_fixed(3)})"
}

pub fn mix(from: F64, to: F64, amount: F64) -> F64 { from + (to - from) * amount }

// Rises smoothly from 0 at `from` to 1 at `to`.
pub fn ease(value: F64, from: F64 = 0.0, to: F64 = 1.0) -> F64 {
  part = ((value - from) / (to - from)).clamp(0.0, 1.0)
  part * part * (3.0 - 2.0 * part)
}

pub fn fraction(value: F64) -> F64 { value - value.floor() }

// A number from 0 to 1 that looks random, and is the same on every frame.
pub fn scatter(index: Int, salt: Int) -> F64 {
  fraction((F64(index) * 127.1 + F64(salt) * 311.7).sin() * 43758.5453)
}

// A jagged line between -1 and 1, with a corner at each whole number.
pub fn crags(along: F64, salt: Int) -> F64 {
  corner = along.floor().to_int_clamped(-10000, 10000)
  mix(scatter(corner, salt), scatter(corner + 1, salt), fraction(along)) * 2.0 - 1.0
}
