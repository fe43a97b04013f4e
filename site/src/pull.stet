// The direction in which a mold opens. One half goes forward along it, and the other backward.
import ./geometry { Coordinate, Edge, Point }

pub data Pull { x: Coordinate, y: Coordinate }
pub type Way = forward | backward

const length = 10_000

// The direction this many degrees clockwise from straight up. It's exact at each multiple of 45,
// where walls can be parallel to it, and otherwise right to within a hundredth of a degree.
pub fn Pull.at(degrees: Int) -> Pull {
  angle = F64(degrees.floor_mod(360)).to_radians()
  Pull { x: scaled(angle.sin()), y: scaled(-angle.cos()) }
}

fn scaled(fraction: F64) -> Coordinate {
  (fraction * F64(length)).round().to_int_clamped(-length, length)
}

// How far to the right a point is, for someone who looks forward. Steel keeps this value as it
// slides, so it's all that decides whether one thing is in line with another.
pub fn Pull.across(self, point: Point) -> Int { @x * point.y - @y * point.x }

pub fn Pull.low(self, edge: Edge) -> Int { min(@across(edge.from), @across(edge.to)) }
pub fn Pull.high(self, edge: Edge) -> Int { max(@across(edge.from), @across(edge.to)) }

// How far an edge runs across the pull. It's 0 for a wall that the steel slides along.
pub fn Pull.run(self, edge: Edge) -> Int { @across(edge.to) - @across(edge.from) }

expect Pull.at(0) == Pull { x: 0, y: -10_000 }
expect Pull.at(90) == Pull { x: 10_000, y: 0 }
expect Pull.at(135) == Pull { x: 7071, y: 7071 }
expect Pull.at(-30) == Pull { x: -5000, y: -8660 }

test "every whole degree gives a pull within 0.01° of it, and an exact one at multiples of 45°" {
  for degrees in -360..720 {
    pull = Pull.at(degrees)
    error = F64(pull.x).atan2(-F64(pull.y)).to_degrees() - F64(degrees)
    expect ((error + 180.0).floor_mod(360.0) - 180.0).abs() < 0.01
    expect Pull.at(degrees + 180) == Pull { x: -pull.x, y: -pull.y }
    expect (pull.x == 0 or pull.y == 0 or pull.x.abs() == pull.y.abs()) == (degrees % 45 == 0)
  }
}
