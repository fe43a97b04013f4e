// Slides, which pull the steel out of an undercut sideways before the mold opens. No answer is
// stored: whatever he chooses is judged on the part itself.
import json { Json }
import ./clashes { clash, is_obstructed }
import ./outline { Spot }
import ./pull { Pull }
import ./puzzle { Puzzle }
import ./survey { Surface, survey }
import ./trap_rule { is_inside, never_lets_steel_through, slides_to }
import ./undercuts { Undercut }

pub type Side = left | right

// Degrees up from level.
pub type Rise = Int where -45 <= it <= 45

// The sliders have a mark at each multiple of this, and parts are grown so that the marks will do.
pub const degrees_per_mark = 15

pub data Slide { side: Side, rise: Rise = 0 }

// What he says about one undercut.
pub type Choice = slide(Slide) | no_slide

pub Side is Json
pub Slide is Json
pub Choice is Json

// Degrees clockwise from the pull, which is straight up.
pub fn Slide.heading(self) -> Int {
  if @side == :right { 90 - @rise } else { 270 + @rise }
}

// Its direction on the part's own grid.
pub fn Slide.pull(self, puzzle: Puzzle) -> Pull { Pull.at(puzzle.tilt + @heading()) }

// These are the part's own faces, as `survey` gives them.
pub spec fn lie_on(surfaces: [Surface], puzzle: Puzzle) -> Bool {
  every it in surfaces { it.face.lies_on(puzzle.part.outline, puzzle.pull()) }
}

// The part blocks none of the steel beside the undercut's faces.
pub spec fn is_clear(
  puzzle: Puzzle,
  surfaces: [Surface],
  undercut: Undercut,
  slide: Slide,
) -> Bool {
  every i, it in surfaces {
    not undercut.has(i)
      or not is_obstructed(it.face, puzzle.part.outline, puzzle.pull(), slide.pull(puzzle))
  }
}

// The widest clash that the slide has at any of the undercut's faces, in lanes.
pub fn worst_clash(puzzle: Puzzle, surfaces: [Surface], undercut: Undercut, slide: Slide) -> Int {
  claim if lie_on(surfaces, puzzle) { (result == 0) == is_clear(puzzle, surfaces, undercut, slide) }

  (pull, toward) = (puzzle.pull(), slide.pull(puzzle))
  var worst = 0
  for i, surface in surfaces {
    if undercut.has(i) {
      worst = max(worst, clash(surface.face, puzzle.part.outline, pull, toward))
    }
  }

  worst
}

pub fn frees(puzzle: Puzzle, surfaces: [Surface], undercut: Undercut, slide: Slide) -> Bool {
  worst_clash(puzzle, surfaces, undercut, slide) == 0
}

// All 182 slides: those to the left and then those to the right, each from the lowest up.
pub fn all_slides() -> List<Slide> {
  claim every slide: Slide { result.has(slide) }

  var slides = List<Slide>()
  for done, side in Side.all {
    for rise in -45..=45 {
      invariant every it: Slide {
        if Int(it.side) < done or (it.side == side and it.rise < rise) { slides.has(it) }
      }

      slides.push(Slide { side, rise })
    }
  }

  slides
}

pub fn working_slides(puzzle: Puzzle, surfaces: [Surface], undercut: Undercut) -> List<Slide> {
  claim every slide: Slide {
    result.has(slide) == frees(puzzle, surfaces, undercut, slide)
  }

  all_slides().filter(slide => frees(puzzle, surfaces, undercut, slide))
}

pub fn is_right(puzzle: Puzzle, surfaces: [Surface], undercut: Undercut, choice: Choice) -> Bool {
  // A slide is accepted exactly when it frees the whole undercut, and "No slide" when none does.
  claim if lie_on(surfaces, puzzle) {
    result == match choice {
      :slide(slide) => is_clear(puzzle, surfaces, undercut, slide)
      :no_slide => every slide: Slide { not is_clear(puzzle, surfaces, undercut, slide) }
    }
  }

  match choice {
    :slide(slide) => frees(puzzle, surfaces, undercut, slide)
    :no_slide => working_slides(puzzle, surfaces, undercut).is_empty()
  }
}

// So the claims above hold of the surfaces that the page judges by.
pub proof fn surveyed_faces_lie_on(puzzle: Puzzle) {
  claim lie_on(survey(puzzle.part, puzzle.pull()), puzzle)
}

// He's never taught a slide that would tear the part: no path from the undercut cuts across an
// edge.
pub proof fn right_slide_tears_nothing(
  puzzle: Puzzle,
  surfaces: [Surface],
  undercut: Undercut,
  slide: Slide,
  face: Size,
  spot: Spot,
  hit: Spot,
) {
  require lie_on(surfaces, puzzle) and is_right(puzzle, surfaces, undercut, :slide(slide))
  require face < surfaces.size and undercut.has(face)
  require is_inside(spot, puzzle.part.outline.edges[surfaces[face].face.edge])
  require surfaces[face].face.surrounds(puzzle.pull(), spot)
  require puzzle.part.outline.edges.has(hit.edge) and is_inside(hit, hit.edge)

  spec toward = slide.pull(puzzle)

  require (hit.edge.to.x - hit.edge.from.x) * toward.y
    != (hit.edge.to.y - hit.edge.from.y) * toward.x

  claim not slides_to(spot, toward, :forward, hit)

  if slides_to(spot, toward, :forward, hit) {
    never_lets_steel_through(puzzle.part.outline, toward, spot, :forward, hit)
  }
}
