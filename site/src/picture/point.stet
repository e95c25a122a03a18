// Points in the picture's plane, with y pointing down, and the curves that are drawn through them.

pub data Point { x: F64 = 0.0, y: F64 = 0.0 }
pub Point is vector

pub fn at(x: F64, y: F64) -> Point { Point { x, y } }

// Turns it clockwise about the origin, as SVG's `rotate` does.
pub fn Point.turned(self, degrees: F64) -> Point {
  (sin, cos) = (degrees.to_radians().sin(), degrees.to_radians().cos())
  at(@x * cos - @y * sin, @x * sin + @y * cos)
}

pub fn Point.toward(self, other: Point, share: F64) -> Point { self + (other - self) * share }

// A step of length 1, square to the line from here to `below`, and to its right if it runs down.
pub fn Point.across(self, below: Point) -> Point {
  line = below - self
  at(line.y, -line.x) / line.x.hypot(line.y)
}

pub fn Point.pair(self) -> Text { "{@x.to_fixed(2)} {@y.to_fixed(2)}" }

// A closed SVG path that rounds off each of these corners.
pub fn rounded_shape(corners: [Point]) -> Text {
  last = corners.last() else return ""
  var path = "M {last.toward(corners[0], 0.5).pair()}"
  for i, corner in corners {
    next = corners[(i + 1) % corners.size]
    path.add(" Q {corner.pair()} {corner.toward(next, 0.5).pair()}")
  }

  path + " Z"
}
