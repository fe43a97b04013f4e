import ./frame { Frame, extent }
import ./model { cross_within, slides_out, stopped_width, strokes_from }
import ./shapes { part_for_slides, puzzle_of, rectangle, slides_that_work }
import ./slides { Side, working_slides }
import ./solutions { spreads_of }
import ./steel { halves }
import ./vector { Line, Vector }

test "a part has two to four undercuts, and any that a slide frees takes a multiple of 15°" (
  seed: u32,
) {
  puzzle = part_for_slides(seed)
  expect puzzle.task == :slide and puzzle.tilt + puzzle.turn == 0
  expect 2 <= slides_that_work(puzzle).size <= 4
  expect slides_that_work(puzzle)
    .all(slides => slides.is_empty() or slides.any(it => it.rise % 15 == 0))

  frame = Frame.around(puzzle)
  expect puzzle.surfaces().all(it => frame.place_line(it.line).length() >= 10.0)
}

test "over many parts, there's every kind of feature, and no habit passes" {
  set_time_limit(240s)
  puzzles = List.filled_by(400, part_for_slides)
  expect Set.of(puzzles.flat_map(it => it.part.features.map(feature => feature.kind))).size == 10

  parts = puzzles.map(slides_that_work)
  undercuts = parts.flat_map(it => it)
  shut = undercuts.count(slides => slides.is_empty())
  level = undercuts.count(slides => slides.any(it => it.rise == 0))
  expect shut * 5 >= undercuts.size and level * 5 >= undercuts.size
  expect (undercuts.size - shut - level) * 10 >= undercuts.size

  // No one answer is right all over a part, except by rare luck.
  expect not parts.any(part => part.all(slides => slides.is_empty()))
  for slide in all_slides() {
    expect parts.count(part => part.all(slides => slides.has(slide))) <= 6
  }
}

test "the model agrees on every slide, and finds a plain clash wherever no slide works" {
  set_time_limit(120s)
  for seed in 0..16 {
    puzzle = part_for_slides(seed)
    corners = puzzle.part.outline.corners().map(Vector.of)
    surfaces = puzzle.surfaces()
    for undercut in undercuts_of(surfaces) {
      faces = undercut.among(surfaces).map(it => it.line)
      working = working_slides(puzzle, surfaces, undercut)
      for slide in all_slides() {
        degrees = puzzle.tilt + slide.heading()
        expect working.has(slide) == slides_out(corners, faces, degrees)
        expect not working.is_empty() or stopped_width(corners, faces, degrees) >= 6.0
      }
    }
  }
}

// What a groove in the right side of a slab needs, if it leans by this much for each step.
fn need_of_groove(lean: Int) -> Need? {
  groove = Graft { kind: :groove, edge: 1, offset: 14, lean }
  puzzle = puzzle_of(rectangle(320, 300), grafts: [groove])
  surfaces = puzzle.surfaces()
  need_of(puzzle, surfaces, undercuts_of(surfaces)[0])
}

test "a groove that only just refuses a slide isn't asked about" {
  // These lean by 0°, 27°, 45°, 48° and 63°.
  expect [0, 5, 10, 11, 20].map(need_of_groove)
    == [some(:level_slide), none, some(:tilted_slide), none, some(:lifter)]
}

// Each side that an undercut has slides to, with their lowest and their highest tilt.
fn spreads_for(seed: Int) -> List<List<(Side, Int, Int)>> {
  puzzle = part_for_slides(seed)
  surfaces = puzzle.surfaces()
  undercuts_of(surfaces).map(undercut => {
    spreads_of(puzzle, surfaces, undercut).map(it => (it.side, Int(it.lowest), Int(it.highest)))
  })
}

test "a part is passed over if the only slides for B and C would cross" {
  found = spreads_for(103)
  expect found.get(1) != [(:left, 45, 45)] or found.get(2) != [(:left, -45, -45)]
}

test "a part is passed over if just some of the slides for B and C would cross" {
  found = spreads_for(64)
  expect found.get(1) != [(:right, -45, 18)] or found.get(2) != [(:right, -18, 45)]
}

test "a part whose slides don't cross is kept" { expect spreads_for(1) == [[], [(:left, 38, 45)]] }

// Whether the model finds two slides that work, for different undercuts, and cross within the steel
// that's drawn.
fn can_collide(puzzle: Puzzle) -> Bool {
  (surfaces, frame) = (puzzle.surfaces(), Frame.around(puzzle))
  steel = halves(puzzle.part.outline, puzzle.tilt, surfaces, frame).flat_map(it => it.block)
  ((left, right), (top, bottom)) = (extent(steel.map(it => it.x)), extent(steel.map(it => it.y)))
  (low, high) = (Vector { x: left, y: top }, Vector { x: right, y: bottom })

  var earlier = List<Line>()
  for undercut in undercuts_of(surfaces) {
    faces = undercut.among(surfaces).map(it => frame.place_line(it.line))
    strokes =
      working_slides(puzzle, surfaces, undercut).flat_map(it => strokes_from(faces, it.heading()))
    if strokes.any(a => earlier.any(b => cross_within(a, b, low, high))) { return true }
    earlier.extend(strokes)
  }

  false
}

test "on 400 parts in a row, no two slides that work cross inside the mold" {
  set_time_limit(240s)
  expect List.filled_by(400, seed => seed).filter(seed => can_collide(part_for_slides(seed))) == []
}

test "whatever the seed, no two slides that work cross inside the mold" (seed: Int) {
  expect not can_collide(part_for_slides(seed))
}
