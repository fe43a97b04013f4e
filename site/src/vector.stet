// Positions and lines in floating point, for measuring and drawing. Whether a face is trapped, or a
// slide frees it, never depends on these. Which feature a face is put down to does, and so do the
// checks that a grown part has to pass.
import ./geometry { Edge, Point }
import ./pull { Pull, Way }

pub data Vector { x: F64 = 0.0, y: F64 = 0.0 }
pub Vector is vector

pub data Line { from: Vector, to: Vector }

pub fn Vector.of(point: Point) -> Vector { Vector { x: F64(point.x), y: F64(point.y) } }

// A step of 1, this many degrees clockwise from straight up.
pub fn Vector.heading(degrees: Int) -> Vector { Vector { y: -1.0 }.turned(degrees) }

// A step of 1, in the direction that one half of the mold goes.
pub fn Vector.along(pull: Pull, way: Way) -> Vector {
  forward = Vector { x: F64(pull.x), y: F64(pull.y) }
  forward / if way == :forward { forward.length() } else { -forward.length() }
}

pub fn Vector.length(self) -> F64 { @x.hypot(@y) }
pub fn Vector.dot(self, other: Vector) -> F64 { @x * other.x + @y * other.y }
pub fn Vector.cross(self, other: Vector) -> F64 { @x * other.y - @y * other.x }
pub fn Vector.degrees(self) -> F64 { @x.atan2(-@y).to_degrees() }

pub fn Vector.turned(self, degrees: Int) -> Vector {
  angle = F64(degrees).to_radians()
  Vector { x: @x * angle.cos() - @y * angle.sin(), y: @x * angle.sin() + @y * angle.cos() }
}

pub fn Line.of(edge: Edge) -> Line { Line { from: Vector.of(edge.from), to: Vector.of(edge.to) } }

pub fn Line.span(self) -> Vector { @to - @from }
pub fn Line.length(self) -> F64 { @span().length() }
pub fn Line.at(self, fraction: F64) -> Vector { @from + @span() * fraction }

// Outlines run clockwise, so this is a step of 1 out of the plastic.
pub fn Line.outward(self) -> Vector { Vector { x: @span().y, y: -@span().x } / @length() }

pub fn Line.distance_to(self, point: Vector) -> F64 {
  fraction = (point - @from).dot(@span()) / @span().dot(@span())
  (point - @at(fraction.clamp(0.0, 1.0))).length()
}

test "a line's distance is to its nearest point, which may be an end" {
  line = Line { from: Vector {}, to: Vector { x: 10.0 } }
  expect line.distance_to(Vector { x: 5.0, y: 2.0 }) == 2.0
  expect line.distance_to(Vector { x: 13.0, y: -4.0 }) == 5.0
  expect line.outward() == Vector { y: -1.0 }
}

test "headings run clockwise from straight up" {
  expect Vector.heading(90).x == 1.0
  expect Vector.heading(-120).degrees().is_near(-120.0, 1e-9)
}
