// Marks the apprentice's answer.
import ./features { Kind }
import ./puzzle { Heading, Puzzle, Twist }
import ./survey { Surface }

pub type Verdict = found | missed | false_alarm | clear

pub table verdict_on(is_trapped: Bool, is_marked: Bool) -> Verdict {
  true  | true  => :found
  true  | false => :missed
  false | true  => :false_alarm
  false | false => :clear
}

// How he did on one feature that traps the part. `heading` is the way that it faced on the screen.
pub data Outcome {
  feature: Size,
  kind: Kind,
  heading: Heading,
  twist: Twist?,
  trapped: Size,
  missed: Size,
}

// There's a verdict for each surface, and an outcome for each feature that's a trap.
pub data Report { verdicts: List<Verdict>, outcomes: List<Outcome> }

pub fn Report.count(self, verdict: Verdict) -> Size { @verdicts.count(it => it == verdict) }

pub fn Report.is_perfect(self) -> Bool { @verdicts.all(it => it is :found | :clear) }

pub fn grade(puzzle: Puzzle, surfaces: [Surface], marks: Set<Size>) -> Report {
  claim result.is_perfect()
    == every i in 0..surfaces.size { marks.has(i) == surfaces[i].is_trapped() }
  claim result.verdicts.size == surfaces.size

  // Nobody is told that he missed a face that's free, or that he was wrong to mark a trapped one.
  claim every i in 0..surfaces.size {
    (result.verdicts[i] is :found | :missed) == surfaces[i].is_trapped()
      and (result.verdicts[i] is :found | :false_alarm) == marks.has(i)
  }

  verdicts = List.filled_by(surfaces.size, i => verdict_on(surfaces[i].is_trapped(), marks.has(i)))
  Report { outcomes: outcomes_of(puzzle, surfaces, verdicts), verdicts }
}

fn outcomes_of(puzzle: Puzzle, surfaces: [Surface], verdicts: [Verdict]) -> List<Outcome> {
  var outcomes = List<Outcome>()
  for index, feature in puzzle.part.features {
    var trapped: Size = 0, missed: Size = 0
    for i, surface in surfaces {
      if surface.blame != index { continue }
      trapped += 1
      if verdicts[i] == :missed { missed += 1 }
    }

    if trapped == 0 { continue }
    outcomes.push(Outcome {
      feature: index,
      kind: feature.kind,
      heading: puzzle.heading_of(index),
      twist: puzzle.returns.first_where(it => it.feature == index)?.twist,
      trapped,
      missed,
    })
  }

  outcomes
}
