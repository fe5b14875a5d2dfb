// Points and turns in a plane, as it's seen on the screen: x goes right, y goes down, and angles go
// counterclockwise from straight up. With north up, that's an astronomer's position angle.

pub data Point { x: F64 = 0.0, y: F64 = 0.0 }

pub fn Point.polar(distance: F64, degrees: Int) -> Point {
  Point { y: -distance }.turned(Turn.by(degrees))
}

pub fn Point.plus(self, other: Point) -> Point { Point { x: @x + other.x, y: @y + other.y } }

pub fn Point.minus(self, other: Point) -> Point { Point { x: @x - other.x, y: @y - other.y } }

pub fn Point.times(self, factor: F64) -> Point { Point { x: @x * factor, y: @y * factor } }

pub fn Point.halfway_to(self, other: Point) -> Point { @plus(other).times(0.5) }

pub fn Point.dot(self, other: Point) -> F64 { @x * other.x + @y * other.y }

pub fn Point.length(self) -> F64 { @dot(self).sqrt() }

// The direction from the origin, to the nearest degree, from 0 to 359.
pub fn Point.degrees(self) -> Int {
  (-@x).atan2(-@y).to_degrees().round().to_int_clamped(-180, 180).floor_mod(360)
}

pub fn Point.mirrored(self) -> Point { Point { x: -@x, y: @y } }

pub fn Point.turned(self, turn: Turn) -> Point {
  Point { x: @x * turn.cos + @y * turn.sin, y: @y * turn.cos - @x * turn.sin }
}

pub type Turn { cos: F64, sin: F64 }

// Whole quarter turns are taken out first, so that they move cells onto cells with no rounding.
pub fn Turn.by(degrees: Int) -> Turn {
  rest = F64(degrees.floor_mod(90)).to_radians()
  (cos, sin) = (rest.cos(), rest.sin())
  match degrees.floor_mod(360) / 90 {
    0 => Turn { cos, sin }
    1 => Turn { cos: -sin, sin: cos }
    2 => Turn { cos: -cos, sin: -sin }
    else => Turn { cos: sin, sin: -cos }
  }
}

expect Point.polar(2.0, 0) == Point { y: -2.0 } and Point.polar(2.0, 90) == Point { x: -2.0 }
expect Point.polar(2.0, 210).minus(Point { x: 1.0, y: 3.0.sqrt() }).length() < 1e-12

test "a point at any angle reports that angle" {
  degrees = 17 * each(-20..40)
  expect Point.polar(5.0, degrees).degrees() == degrees.floor_mod(360)
}
