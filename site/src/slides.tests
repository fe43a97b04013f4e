import ./model { slides_out }
import ./puzzle { first_puzzle }
import ./shapes { puzzle_of, slides_that_work }
import ./undercuts { undercuts_of }
import ./vector { Vector }

// A slab with these corners in its top, and these in its right side.
fn slab(top: List<(Int, Int)> = [], right: List<(Int, Int)> = []) -> Puzzle {
  puzzle_of([(0, 0)] + top + [(320, 0)] + right + [(320, 130), (0, 130)])
}

fn spread(side: Side, lowest: Int, highest: Int) -> List<Slide> {
  List.filled_by(highest - lowest + 1, n => Slide { side, rise: lowest + n })
}

const fin: List<(Int, Int)> = [(60, 0), (110, -60), (130, -60), (100, 0)]

test "a slide's heading is measured from straight up" {
  expect [
    Slide { side: :right, rise: 45 },
    Slide { side: :left, rise: 30 },
    Slide { side: :left },
  ].map(it => it.heading()) == [45, 300, 270]
}

test "on the first part, no slide frees the hook, and only a level one frees the groove" {
  expect slides_that_work(first_puzzle()) == [[], spread(:right, 0, 0)]
}

test "a notch in the side takes any slide from 36° down to 36° up" {
  expect slides_that_work(slab(right: [(320, 30), (280, 60), (320, 90)]))
    == [spread(:right, -36, 36)]
}

test "a leaning fin takes a slide from level up, and with a rib in the way, only from 34° up" {
  expect slides_that_work(slab(top: fin)) == [spread(:right, 0, 45)]
  expect slides_that_work(slab(top: fin + [(210, 0), (220, -60), (240, -60), (250, 0)]))
    == [spread(:right, 34, 45)]
}

test "a dovetail in the top is two undercuts, and no slide frees either" {
  expect slides_that_work(slab(top: [(120, 0), (100, 40), (170, 40), (150, 0)])) == [[], []]
}

test "a slide may brush a corner, but not clip it" {
  // The fin's undercut ends at (130, 0), which is at 45° from a post that's 60 high at x = 190.
  for (height, expected) in [(60, spread(:right, 45, 45)), (61, [])] {
    expect slides_that_work(slab(top: fin + [(190, 0), (190, -height), (220, -height), (220, 0)]))
      == [expected]
  }
}

test "an obstacle counts however far off it is" {
  far = puzzle_of([(0, 0)] + fin + [(9000, 0), (9000, -10), (9100, -10), (9100, 130), (0, 130)])
  expect slides_that_work(far) == [spread(:right, 1, 45)]
}

test "left and right, and up and down, are as he sees them when the part is turned" {
  expect slides_that_work(Puzzle { ..slab(top: fin), tilt: 180, turn: 180 })
    == [spread(:left, -45, 0)]
}

test "a slide is right where it works, and \"No slide\" where none does" {
  puzzle = first_puzzle()
  surfaces = puzzle.surfaces()
  choices: List<Choice> = [:no_slide, :slide(Slide { side: :right }), :slide(Slide { side: :left })]
  expect undercuts_of(surfaces)
      .map(it => choices.map(choice => is_right(puzzle, surfaces, it, choice)))
    == [[true, false, false], [false, true, false]]
}

test "under any pull, the slides that free the first part's undercuts are the model's" {
  set_time_limit(120s)
  for tilt in 0..360 by 25 {
    puzzle = Puzzle { ..first_puzzle(), tilt }
    corners = puzzle.part.outline.corners().map(Vector.of)
    surfaces = puzzle.surfaces()
    for undercut in undercuts_of(surfaces) {
      faces = undercut.among(surfaces).map(it => it.line)
      expect working_slides(puzzle, surfaces, undercut)
        == all_slides().filter(it => slides_out(corners, faces, tilt + it.heading()))
    }
  }
}
