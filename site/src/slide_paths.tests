import ./puzzle { first_puzzle }
import ./shapes { puzzle_of }

const square = MoldBox { low: Vector {}, high: Vector { x: 100.0, y: 100.0 } }

// The path of a face that's 10 high and looks to the right, from its top at (x, y).
fn path_from(x: F64, y: F64, rise: Int) -> List<Sweep> {
  face = Line { from: Vector { x, y }, to: Vector { x, y: y + 10.0 } }
  [sweep(face, Vector.heading(90 - rise), square)]
}

test "paths may run side by side, but not a hundredth into each other" {
  rise = each(-45, 0, 17, 45)
  expect not overlap(path_from(50.0, 40.0, rise), path_from(50.0, 50.0, rise))
  expect overlap(path_from(50.0, 40.0, rise), path_from(50.0, 49.99, rise))
}

test "paths may meet at the mold's side, or beyond it, but not just inside it" {
  // They meet 20 to the right of their faces.
  expect [79.99, 80.0, 85.0].map(x => overlap(path_from(x, 20.0, 0), path_from(x, 50.0, 45)))
    == [true, false, false]
}

test "paths may cross above the mold, short of its side" {
  // The lower one catches up 47.3 to the right of their faces, and 17.3 above the upper face.
  expect [15.0, 20.0].map(y => overlap(path_from(0.0, y, 30), path_from(0.0, y + 30.0, 45)))
    == [false, true]
}

test "a path that leaves by a corner of the mold takes that corner in" {
  expect [35.0, 45.0, 55.0].map(y => path_from(50.0, y, 45)[0].corners.has(Vector { x: 100.0 }))
    == [false, true, false]
}

// Whether slides can cross on a slab that has these corners in its right side.
fn can_cross(right: List<(Int, Int)>) -> Bool {
  puzzle = puzzle_of([(0, 0), (320, 0)] + right + [(320, 300), (0, 300)])
  slides_can_cross(puzzle, puzzle.surfaces())
}

fn notch(top: Int) -> List<(Int, Int)> { [(320, top), (290, top + 30), (320, top + 60)] }

fn groove(top: Int) -> List<(Int, Int)> {
  [(320, top), (280, top), (280, top + 30), (320, top + 30)]
}

test "the slides of two notches cross unless they're far apart, and those of two grooves never do" {
  // The mold's wall is 30.3 steps thick here, and a notch takes a slide at up to 45°.
  expect [60, 61].map(gap => can_cross(notch(20) + notch(80 + gap))) == [true, false]
  expect not can_cross(groove(20) + groove(55))
}

test "one undercut's own slides may cross each other, and the first part's don't" {
  expect not can_cross(notch(20))
  expect not slides_can_cross(first_puzzle(), first_puzzle().surfaces())
}
