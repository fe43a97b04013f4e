// Marks his answer in a round that asks for a direction.
import ./aiming { Swing, works }
import ./marking { Outcome, grade }
import ./pull { Pull }
import ./puzzle { Puzzle }
import ./survey { survey }

// A direction can be wrong and still cost no feature, if only the body catches.
pub data DirectionReport { is_perfect: Bool, outcomes: List<Outcome> }

pub fn grade_direction(puzzle: Puzzle, swing: Swing) -> DirectionReport {
  DirectionReport { is_perfect: works(puzzle, swing), outcomes: caught_at(puzzle, swing) }
}

// The features that catch in the direction that he chose. Each is a trap that he missed, just as if
// he had left its faces unmarked.
pub fn caught_at(puzzle: Puzzle, swing: Swing) -> List<Outcome> {
  spec surfaces = survey(puzzle.part, Pull.at(puzzle.tilt + swing))

  // Each feature that a trapped face is put down to is listed once, as a miss, and no other is.
  claim every index in 0..puzzle.part.features.size {
    (any it in result { it.feature == index })
      == any surface in surfaces { surface.is_trapped() and surface.blame == index }
  }

  claim every i in 1..result.size { result[i - 1].feature < result[i].feature }
  claim every it in result { it.missed > 0 and it.describes(puzzle) }

  // A direction that works never counts against him.
  claim if works(puzzle, swing) { result.is_empty() }

  grade(puzzle, survey(puzzle.part, Pull.at(puzzle.tilt + swing)), Set<Size>()).outcomes
}
