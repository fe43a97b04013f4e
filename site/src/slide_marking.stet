// Marks his answer in a round that asks for slides.
import ./marking { Outcome, grade }
import ./puzzle { Puzzle }
import ./slides { Choice, is_right }
import ./survey { Surface }
import ./undercuts { Undercut, undercuts_of }

// His choice for each undercut that has one, by its position in `undercuts_of`.
pub type Choices = Map<Size, Choice>

// `wrong` has the undercuts that he answered wrongly, and `outcomes` the features that they cost.
// `freed` has those whose slides withdraw.
pub data SlideReport { wrong: List<Undercut>, freed: List<Undercut>, outcomes: List<Outcome> }

pub fn SlideReport.is_perfect(self) -> Bool { @wrong.is_empty() }

pub fn grade_slides(puzzle: Puzzle, surfaces: [Surface], choices: Choices) -> SlideReport {
  spec all = undercuts_of(surfaces)

  // His answer is right exactly when every choice is.
  claim result.is_perfect()
    == every i, undercut in all { is_answered(puzzle, surfaces, undercut, choices.get(i)) }

  claim every i, undercut in all {
    result.wrong.has(undercut) != is_answered(puzzle, surfaces, undercut, choices.get(i))
  }

  // Each feature that a face of a wrong undercut is put down to is listed once, as a miss, and no
  // other is.
  claim every index in 0..puzzle.part.features.size {
    (any it in result.outcomes { it.feature == index })
      == any undercut in result.wrong { is_put_down_to(index, undercut, surfaces) }
  }

  claim every i in 1..result.outcomes.size {
    result.outcomes[i - 1].feature < result.outcomes[i].feature
  }

  claim every it in result.outcomes { it.missed > 0 and it.describes(puzzle) }

  // A feature whose undercuts he answers rightly never counts against him.
  claim every it in result.outcomes {
    any i, undercut in all {
      is_put_down_to(it.feature, undercut, surfaces)
        and not is_answered(puzzle, surfaces, undercut, choices.get(i))
    }
  }

  var wrong = List<Undercut>(), freed = List<Undercut>()
  for i, undercut in undercuts_of(surfaces) {
    invariant every it in wrong {
      any k in 0..i {
        all[k] == it and not is_answered(puzzle, surfaces, it, choices.get(k))
      }
    }

    invariant every k in 0..i {
      is_answered(puzzle, surfaces, all[k], choices.get(k)) or wrong.has(all[k])
    }

    if not is_answered(puzzle, surfaces, undercut, choices.get(i)) {
      wrong.push(undercut)
    } else if choices.get(i) is some(:slide(_)) {
      freed.push(undercut)
    }
  }

  SlideReport { outcomes: features_of(puzzle, surfaces, wrong), wrong, freed }
}

// He has made a choice for the undercut, and it's right.
fn is_answered(puzzle: Puzzle, surfaces: [Surface], undercut: Undercut, choice: Choice?) -> Bool {
  choice is some(made) and is_right(puzzle, surfaces, undercut, made)
}

spec fn is_put_down_to(feature: Int, undercut: Undercut, surfaces: [Surface]) -> Bool {
  any i, it in surfaces { undercut.has(i) and it.is_trapped() and it.blame == feature }
}

// The features that the faces of these undercuts are put down to. Each comes as a miss, just as if
// he had left those faces unmarked.
pub fn features_of(puzzle: Puzzle, surfaces: [Surface], undercuts: [Undercut]) -> List<Outcome> {
  claim every index in 0..puzzle.part.features.size {
    (any it in result { it.feature == index })
      == any undercut in undercuts { is_put_down_to(index, undercut, surfaces) }
  }

  claim every j in 0..result.size {
    every i in 0..j { result[i].feature < result[j].feature }
  }

  claim every it in result { it.missed > 0 and it.describes(puzzle) }

  var others = Set<Size>()
  for face in 0..surfaces.size {
    if not undercuts.any(it => it.has(face)) { others.add(face) }
  }

  prove every face in 0..surfaces.size {
    others.has(face) != any it in undercuts { it.has(face) }
  }

  grade(puzzle, surfaces, others).outcomes.filter(it => it.missed > 0)
}
