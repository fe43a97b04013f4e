// The room that slides take up on their way out of the mold. It's measured on the stage, since the
// mold is only as large as it's drawn.
import ./frame { Frame }
import ./mold_box { MoldBox }
import ./puzzle { Puzzle }
import ./slides { Slide, frees, working_slides }
import ./survey { Surface }
import ./undercuts { Undercut, undercuts_of }
import ./vector { Line, Vector }

// Paths that only touch can seem to overlap by less than this, through rounding.
const hair = 1e-6

// All that one face sweeps inside the mold. It's convex, and lies within its corners. Its bounds
// are the face and the way that each end of it goes.
data Sweep { corners: List<Vector>, bounds: List<Bound> }

// A line through a point, and a step of 1 from it into the sweep.
data Bound { through: Vector, inward: Vector }

// No two slides that work, for different undercuts, have paths that overlap inside the mold.
pub spec fn has_no_crossing(puzzle: Puzzle, surfaces: [Surface]) -> Bool {
  all = undercuts_of(surfaces)
  every j in 0..all.size {
    every i in 0..j { keep_apart(puzzle, surfaces, all[i], all[j]) }
  }
}

spec fn keep_apart(puzzle: Puzzle, surfaces: [Surface], one: Undercut, other: Undercut) -> Bool {
  every a: Slide {
    every b: Slide {
      if frees(puzzle, surfaces, one, a) and frees(puzzle, surfaces, other, b) {
        not overlap(path_of(puzzle, surfaces, one, a), path_of(puzzle, surfaces, other, b))
      }
    }
  }
}

pub fn slides_can_cross(puzzle: Puzzle, surfaces: [Surface]) -> Bool {
  claim result != has_no_crossing(puzzle, surfaces)

  undercuts = undercuts_of(surfaces)
  for j in 0..undercuts.size {
    invariant every b in 0..j {
      every a in 0..b { keep_apart(puzzle, surfaces, undercuts[a], undercuts[b]) }
    }

    for i in 0..j {
      invariant every a in 0..i { keep_apart(puzzle, surfaces, undercuts[a], undercuts[j]) }

      if can_meet(puzzle, surfaces, undercuts[i], undercuts[j]) { return true }
    }
  }

  false
}

fn can_meet(puzzle: Puzzle, surfaces: [Surface], one: Undercut, other: Undercut) -> Bool {
  claim result != keep_apart(puzzle, surfaces, one, other)

  paths = working_slides(puzzle, surfaces, one).map(it => path_of(puzzle, surfaces, one, it))
  if paths.is_empty() { return false }
  for slide in working_slides(puzzle, surfaces, other) {
    path = path_of(puzzle, surfaces, other, slide)
    if paths.any(it => overlap(it, path)) { return true }
  }

  false
}

// A wall that the slide runs along sweeps nothing.
fn path_of(puzzle: Puzzle, surfaces: [Surface], undercut: Undercut, slide: Slide) -> List<Sweep> {
  (frame, toward) = (Frame.around(puzzle), Vector.heading(slide.heading()))
  mold = MoldBox.around(puzzle.part.outline, puzzle.tilt, frame)
  faces = undercut.among(surfaces).map(it => frame.place_line(it.line))
  faces.filter(face => face.outward().dot(toward) > hair).map(face => sweep(face, toward, mold))
}

fn sweep(face: Line, toward: Vector, mold: MoldBox) -> Sweep {
  bounds: List<Bound> = [
    Bound { through: face.from, inward: toward.turned(90) },
    Bound { through: face.to, inward: toward.turned(-90) },
    Bound { through: face.from, inward: face.outward() },
  ]

  ends = [face.from, face.to].flat_map(end => [end, end + toward * mold.way_out([end], toward)])
  Sweep {
    corners: ends + mold.corners().filter(it => bounds.all(bound => bound.admits(it))),
    bounds,
  }
}

fn Bound.admits(self, point: Vector) -> Bool { (point - @through).dot(@inward) > hair }

// Convex shapes overlap unless an edge of one has all of the other outside it. That can't be an
// edge of the mold, since both are inside.
fn overlap(path: [Sweep], other: [Sweep]) -> Bool {
  path.any(a => other.any(b => a.reaches_into(b) and b.reaches_into(a)))
}

fn Sweep.reaches_into(self, other: Sweep) -> Bool {
  other.bounds.all(bound => @corners.any(it => bound.admits(it)))
}
