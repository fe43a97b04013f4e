// Grows parts whose undercuts he has to free with slides.
import random { Rng }
import ./bodies { Body }
import ./fairness { has_close_call, is_readable, is_roomy, readable_surfaces }
import ./features { Kind }
import ./grafting { filled, pick }
import ./parts { Graft }
import ./puzzle { Puzzle }
import ./slide_paths { has_no_crossing, slides_can_cross }
import ./slides { Slide, all_slides, degrees_per_mark, frees, worst_clash }
import ./survey { Surface, survey }
import ./undercuts { Undercut, undercuts_of }

const attempts = 400
const feature_count = 4
const most_undercuts = 4

// How the body is turned on the screen. A slanted one gives undercuts that need a tilt.
const turns: List<Int> = [0, 90, 180, 270, 0, 90, 180, 270, 30, 45, 135, 150, 210, 225, 315, 330]

// A clash that's narrower than 8 steps of the grid is too small to see. It's measured in lanes.
const least_clash = 80_000

// The least that it takes to free an undercut.
type Need = level_slide | tilted_slide | lifter

// The part opens straight up and down, passed every check of fairness that one to mark does, and
// has from two to four undercuts, none of which hangs on a hair, and whose slides can't cross.
pub spec fn asks_for_slides(puzzle: Puzzle) -> Bool {
  opaque

  surfaces = survey(puzzle.part, puzzle.pull())
  puzzle.task == :slide
    and puzzle.tilt + puzzle.turn == 0
    and is_roomy(puzzle.part.outline)
    and not has_close_call(puzzle.part.outline, puzzle.pull())
    and is_readable(surfaces, puzzle.pull())
    and 2 <= undercuts_of(surfaces).size <= 4
    and (every it in undercuts_of(surfaces) { is_clear_cut(puzzle, surfaces, it) })
    and has_no_crossing(puzzle, surfaces)
}

// Either a slide at a multiple of 15° frees the undercut, or every slide has a clash that's at
// least 8 steps of the grid wide.
spec fn is_clear_cut(puzzle: Puzzle, surfaces: [Surface], undercut: Undercut) -> Bool {
  (any slide: Slide {
    slide.rise % 15 == 0 and frees(puzzle, surfaces, undercut, slide)
  }) or every slide: Slide { worst_clash(puzzle, surfaces, undercut, slide) >= 8 * 10_000 }
}

// Returns none if every attempt fails, which the tests have never seen.
pub fn grow_for_slides(edit rng: Rng) -> Puzzle? {
  claim if result is some(puzzle) { asks_for_slides(puzzle) }

  for _ in 0..attempts {
    puzzle = grown(edit rng) else continue
    if is_worth_asking(puzzle) { return puzzle }
  }

  none
}

fn grown(edit rng: Rng) -> Puzzle? {
  claim if result is some(puzzle) { puzzle.task == :slide and puzzle.tilt + puzzle.turn == 0 }

  body = pick(Body.all, edit rng)
  turn = pick(turns, edit rng)
  bare = Puzzle { part: body.made(edit rng), task: :slide, tilt: -turn, turn }
  if not is_uncluttered(bare) { return none }

  filled(bare, feature_count, 3 * feature_count, edit rng, any_graft, is_uncluttered)
}

fn any_graft(edit rng: Rng) -> Graft { Graft { kind: pick(Kind.all, edit rng) } }

fn is_uncluttered(puzzle: Puzzle) -> Bool {
  readable_surfaces(puzzle) is some(surfaces) and undercuts_of(surfaces).size <= most_undercuts
}

// Its undercuts don't all need the same thing, so he can't earn a star by always saying "No slide",
// or by always giving a level one. Each slide is judged alone, so any that work have to go
// together.
fn is_worth_asking(puzzle: Puzzle) -> Bool {
  if not is_roomy(puzzle.part.outline) or not is_uncluttered(puzzle) { return false }
  surfaces = puzzle.surfaces()
  needs = undercuts_of(surfaces).map(it => need_of(puzzle, surfaces, it))
  needs.all(it => it is not none)
    and needs.any(it => it != needs[0])
    and not slides_can_cross(puzzle, surfaces)
}

// Returns none if the undercut can't be judged by eye.
fn need_of(puzzle: Puzzle, surfaces: [Surface], undercut: Undercut) -> Need? {
  claim if result is not none { is_clear_cut(puzzle, surfaces, undercut) }

  var working = List<Slide>()
  for slide in all_slides() {
    if slide.rise % degrees_per_mark != 0 { continue }
    width = worst_clash(puzzle, surfaces, undercut, slide)
    if 0 < width < least_clash { return none }
    if width == 0 { working.push(slide) }
  }

  if working.any(it => it.rise == 0) { return :level_slide }
  if not working.is_empty() { return :tilted_slide }
  is_plainly_shut =
    all_slides().all(it => worst_clash(puzzle, surfaces, undercut, it) >= least_clash)
  if is_plainly_shut { :lifter } else { none }
}
