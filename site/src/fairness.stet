// Whether a part can be judged by eye and marked with a finger. One that can't is never shown.
import ./outline { Outline }
import ./pull { Pull }
import ./puzzle { Puzzle }
import ./survey { Surface }
import ./vector { Line, Vector }

const shortest_face = 13.0
const narrowest_gap = 11.0

// The sine of 8 degrees. A wall that's nearer to the pull than that looks parallel to it.
const least_slant = 0.139

const least_miss = 5.0

// The part's faces, or none if they can't all be judged by eye under its pull.
pub fn readable_surfaces(puzzle: Puzzle) -> List<Surface>? {
  if has_close_call(puzzle.part.outline, puzzle.pull()) { return none }
  surfaces = puzzle.surfaces()
  if is_readable(surfaces, puzzle.pull()) { surfaces } else { none }
}

// No corner comes close to an edge that isn't its own, so there are no slits or thin skins.
pub fn is_roomy(outline: Outline) -> Bool {
  corners = outline.corners()
  outline.edges.all(edge => {
    line = Line.of(edge)
    corners.all(corner => {
      corner == edge.from
        or corner == edge.to
        or line.distance_to(Vector.of(corner)) >= narrowest_gap
    })
  })
}

pub spec fn blames_every_trap(surfaces: [Surface]) -> Bool {
  every surface in surfaces {
    if surface.is_trapped() { surface.blame is not none }
  }
}

// Every face is long enough to tap, and is either exactly parallel to the pull or plainly not.
// Every trap is some feature's doing, so that a miss always has something to bring back.
pub fn is_readable(surfaces: [Surface], pull: Pull) -> Bool {
  claim if result { blames_every_trap(surfaces) }

  surfaces.all(surface => {
    (face, line) = (surface.face, surface.line)
    slant = Vector.along(pull, :forward).cross(line.span()).abs() / line.length()
    line.length() >= shortest_face
      and (face.low == face.high or slant >= least_slant)
      and (surface.blame is not none or not surface.is_trapped())
  })
}

// Whether a wall that's parallel to the pull is in line, or nearly, with the tip of a barb or the
// like. Its fate would then hang on a hair.
pub fn has_close_call(outline: Outline, pull: Pull) -> Bool {
  walls = outline.edges.filter(edge => pull.run(edge) == 0)
  for index, edge in outline.edges {
    next = outline.edges[(index + 1) % outline.edges.size]
    is_tip = pull.run(edge) * pull.run(next) < 0
    if not is_tip { continue }

    for wall in walls {
      miss = Vector.along(pull, :forward).cross(Vector.of(edge.to) - Vector.of(wall.from))
      if miss.abs() < least_miss { return true }
    }
  }

  false
}
