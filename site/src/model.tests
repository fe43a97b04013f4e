// A second opinion on what's trapped, which shares no code with the real rule. It puts a speck of
// steel beside a face and pushes it out in small steps, asking at each whether it's in the plastic.
import ./vector { Line, Vector }

fn is_in_plastic(corners: [Vector], point: Vector) -> Bool {
  var is_inside = false
  for i, a in corners {
    b = corners[(i + 1) % corners.size]
    if (a.y > point.y) != (b.y > point.y)
        and point.x < a.x + (b.x - a.x) * (point.y - a.y) / (b.y - a.y) {
      is_inside = not is_inside
    }
  }

  is_inside
}

fn is_stopped(corners: [Vector], speck: Vector, step: Vector) -> Bool {
  for n in 1..260 {
    if is_in_plastic(corners, speck + step * (2.0 * F64(n))) { return true }
  }

  false
}

// Whether the steel is trapped at this fraction of the way along a face, for a mold that opens at
// this many degrees from upright.
pub fn holds_steel(corners: [Vector], face: Line, fraction: F64, degrees: F64) -> Bool {
  speck = face.at(fraction) + face.outward() * 0.05
  step = Vector { x: degrees.to_radians().sin(), y: -degrees.to_radians().cos() }
  is_stopped(corners, speck, step) and is_stopped(corners, speck, step * -1.0)
}
