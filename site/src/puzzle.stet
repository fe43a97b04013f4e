// One part, as it's put to the apprentice.
import json { Json }
import ./geometry { points }
import ./outline { Outline }
import ./parts { Graft, Part }
import ./pull { Pull }
import ./survey { Surface, survey }

// Degrees clockwise from straight up on the screen.
pub type Heading = Int where 0 <= it < 360

// He marks the faces that are trapped, aims the mold so that none is, or frees them with slides.
pub type Task = mark | aim | slide

// How a feature that was missed comes back.
pub table Twist | title: Str {
  turned        | "turned"
  shrunk        | "shrunk"
  tucked        | "tucked away"
}

pub Twist is Json

// One of the part's features, which is there because its kind was missed before.
pub data Return { feature: Size, twist: Twist }

// A part stays on its grid, where its geometry is exact. The mold opens `tilt` degrees clockwise
// from the grid's upright, and the whole drawing is then shown turned by `turn` degrees.
pub data Puzzle {
  part: Part,
  task: Task = :mark,
  tilt: Int = 0,
  turn: Int = 0,
  returns: List<Return> = [],
}

pub fn Puzzle.pull(self) -> Pull { Pull.at(@tilt) }

// Its faces, under the pull that it's dealt with.
pub fn Puzzle.surfaces(self) -> List<Surface> { survey(@part, @pull()) }

// The way that a feature faces on the screen.
pub fn Puzzle.heading_of(self, feature: Size) -> Heading {
  (@part.features[feature].heading + @turn).floor_mod(360)
}

// Everyone starts with this part. Its hook and its side groove are traps, and its rib and its
// bottom groove aren't.
pub fn first_puzzle() -> Puzzle {
  slab = Outline.through(points([(0, 0), (320, 0), (320, 130), (0, 130)]))
  var part = Part.bare(slab else panic("a rectangle is an outline"))
  for graft in [
    Graft { kind: :groove, edge: 2, offset: 17 },
    Graft { kind: :groove, edge: 1, offset: 5 },
    Graft { kind: :rib, edge: 0, offset: 21 },
    Graft { kind: :hook, edge: 0, offset: 6 },
  ] {
    part = part.grafted(graft) else panic("the first part's features all fit")
  }

  Puzzle { part }
}
