// Where on the stage each undercut is, and where its letter goes.
import ./frame { Frame }
import ./survey { Surface }
import ./undercuts { Undercut }
import ./vector { Line, Vector }

pub const letter_radius = 19.0

// `corners` runs along the undercut's faces, and its arrow starts from `middle`.
pub data Callout { corners: List<Vector>, middle: Vector, letter: Vector }

pub fn callouts(undercuts: [Undercut], surfaces: [Surface], frame: Frame) -> List<Callout> {
  outline = surfaces.map(it => frame.place_line(it.line))
  var placed = undercuts.map(undercut => {
    corners = undercut.corners(surfaces).map(it => frame.place(it))
    var total = Vector {}
    for corner in corners { total += corner }
    middle = total / F64(corners.size)
    Callout { corners, middle, letter: middle }
  })

  for i in 0..placed.size {
    middle = placed[i].middle
    taken = placed.flat_map(it => [it.middle, it.letter])
    best = spots_around(middle).min_by(spot => awkwardness(spot, middle, outline, taken))
    placed[i].letter = best else panic("there are always spots to try")
  }

  placed
}

// They're all above or below, out of the way of any slide's arrow.
fn spots_around(middle: Vector) -> List<Vector> {
  [0, 180, 15, -15, 165, 195, 30, -30, 150, 210].flat_map(degrees => {
    [48.0, 60.0, 72.0, 84.0, 96.0].map(distance => middle + Vector.heading(degrees) * distance)
  })
}

// A letter should be near its undercut. It matters more that it hides none of the outline, and most
// that it keeps off the other letters and undercuts.
fn awkwardness(spot: Vector, middle: Vector, outline: [Line], taken: [Vector]) -> F64 {
  var hidden = 0.0, crowded = 0.0
  for line in outline {
    hidden = max(hidden, letter_radius + 4.0 - line.distance_to(spot))
  }

  for other in taken {
    crowded = max(crowded, 2.5 * letter_radius - (other - spot).length())
  }

  (spot - middle).length() + 5.0 * hidden + 20.0 * crowded
}
