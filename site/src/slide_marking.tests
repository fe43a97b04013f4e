import ./features { Kind }
import ./geometry { points }
import ./parts { Graft }
import ./progress { Progress }
import ./puzzle { Twist, first_puzzle }
import ./shapes { puzzle_of, rectangle }
import ./slides { Slide }

const level_right = Choice.slide(Slide { side: :right })

fn report_on(puzzle: Puzzle, given: [Choice]) -> SlideReport {
  var choices = Map<Size, Choice>()
  for i, choice in given { choices[i] = choice }
  grade_slides(puzzle, puzzle.surfaces(), choices)
}

fn missed(given: [Choice]) -> List<Kind> {
  report_on(first_puzzle(), given).outcomes.map(it => it.kind)
}

test "only the features of the wrong undercuts are missed, and not what was in the way" {
  expect report_on(first_puzzle(), [:no_slide, level_right]).is_perfect()
  expect missed([:no_slide, level_right]).is_empty()
  expect missed([level_right, level_right]) == [:hook]
  expect missed([:no_slide, :no_slide]) == [:groove]
  expect missed([level_right, :no_slide]) == [:groove, :hook]
}

test "an undercut with no choice isn't answered rightly" {
  expect not report_on(first_puzzle(), [:no_slide]).is_perfect()
}

test "a dovetail is met once and missed once, whether one of its undercuts is wrong or both are" {
  puzzle = puzzle_of(rectangle(320, 130), grafts: [Graft { kind: :dovetail, offset: 10 }])
  expect puzzle.part.outline.corners()[1..5] == points([(120, 0), (100, 40), (170, 40), (150, 0)])
  expect report_on(puzzle, [:no_slide, :no_slide])
    == SlideReport { wrong: [], freed: [], outcomes: [] }

  for given in [[level_right, level_right], [level_right, :no_slide], [:no_slide, level_right]] {
    var progress = Progress()
    progress.record(:slide, false, report_on(puzzle, given).outcomes, free_marks: 0, next_seed: 1)
    standing = progress.standing(:dovetail)
    expect (standing.met, standing.missed, standing.due) == (1, 1, some(Twist.turned))
  }
}

test "an undercut between two ribs costs both of them" {
  puzzle = puzzle_of(rectangle(320, 130), grafts: [
    Graft { kind: :rib, edge: 1, offset: 7 },
    Graft { kind: :rib, edge: 1, offset: 2, scale: :small },
  ])
  expect report_on(puzzle, [level_right]).is_perfect()
  expect report_on(puzzle, [:no_slide]).outcomes.map(it => it.feature) == [0, 1]
}
