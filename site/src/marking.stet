// Marks his answer in a round that asks for the trapped faces.
import ./fairness { blames_every_trap }
import ./features { Kind }
import ./puzzle { Heading, Puzzle, Twist }
import ./survey { Surface, survey }

// A slip of the thumb costs the star, but doesn't stop a feature from moving on.
pub const forgiven_free_marks = 1

pub type Verdict = found | missed | false_alarm | clear

pub table verdict_on(is_trapped: Bool, is_marked: Bool) -> Verdict {
  true  | true  => :found
  true  | false => :missed
  false | true  => :false_alarm
  false | false => :clear
}

// How he did on one feature that traps the part. `heading` is the way that it faced on the screen.
pub data Outcome {
  feature: Size,
  kind: Kind,
  heading: Heading,
  twist: Twist?,
  trapped: Size,
  missed: Size,
}

// There's a verdict for each surface, and an outcome for each feature that's a trap.
pub data Report { verdicts: List<Verdict>, outcomes: List<Outcome> }

pub fn Report.count(self, verdict: Verdict) -> Size { @verdicts.count(it => it == verdict) }

pub fn Report.is_perfect(self) -> Bool { @verdicts.all(it => it is :found | :clear) }

// Whether this feature came back, and would have moved on but for the free faces that he marked.
pub fn Report.is_held(self, outcome: Outcome) -> Bool {
  @count(:false_alarm) > forgiven_free_marks
    and outcome.twist is not none
    and not @outcomes.any(it => it.kind == outcome.kind and it.missed > 0)
}

pub fn grade(puzzle: Puzzle, surfaces: [Surface], marks: Set<Size>) -> Report {
  claim result.is_perfect()
    == every i in 0..surfaces.size { marks.has(i) == surfaces[i].face.is_trapped() }
  claim result.verdicts.size == surfaces.size

  // Nobody is told that he missed a face that's free, or that he was wrong to mark a trapped one.
  claim every i in 0..surfaces.size {
    (result.verdicts[i] is :found | :missed) == surfaces[i].is_trapped()
      and (result.verdicts[i] is :found | :false_alarm) == marks.has(i)
  }

  // A trapped face that he left unmarked counts against the feature that it's put down to.
  claim every i, surface in surfaces {
    every index in 0..puzzle.part.features.size {
      if surface.is_trapped() and not marks.has(i) and surface.blame == index {
        any it in result.outcomes { it.feature == index and it.missed > 0 }
      }
    }
  }

  // Nothing else does, so marking a free face brings no feature back.
  claim every it in result.outcomes {
    if it.missed > 0 {
      any i, surface in surfaces {
        surface.is_trapped() and not marks.has(i) and surface.blame == it.feature
      }
    }
  }

  claim every j in 0..result.outcomes.size {
    every i in 0..j { result.outcomes[i].feature < result.outcomes[j].feature }
  }

  claim every it in result.outcomes { it.describes(puzzle) }
  claim every it in result.outcomes {
    any surface in surfaces { surface.blame == it.feature }
  }

  // A feature is only called found if he marked all of its trapped faces.
  claim every it in result.outcomes {
    it.missed > 0 or every i, surface in surfaces {
      if surface.is_trapped() and surface.blame == it.feature { marks.has(i) }
    }
  }

  // This is the count that can hold a feature back.
  claim result.count(:false_alarm)
    == range_list(0, surfaces.size).count(i => marks.has(i) and not surfaces[i].face.is_trapped())

  verdicts = List.filled_by(surfaces.size, i => verdict_on(surfaces[i].is_trapped(), marks.has(i)))
  Report { outcomes: outcomes_of(puzzle, surfaces, verdicts), verdicts }
}

// On a fair part, no miss is lost on its way to `Progress.record`, which makes its kind due.
pub proof fn no_miss_is_lost(puzzle: Puzzle, surfaces: [Surface], marks: Set<Size>, i: Size) {
  require identical(surfaces, survey(puzzle.part, puzzle.pull())) and blames_every_trap(surfaces)
  require i < surfaces.size and surfaces[i].is_trapped() and not marks.has(i)
  claim any it in grade(puzzle, surfaces, marks).outcomes {
    it.missed > 0 and it.feature == surfaces[i].blame and it.describes(puzzle)
  }
}

// The outcome has its own feature's kind and heading, and a twist only if that feature came back.
pub spec fn Outcome.describes(self, puzzle: Puzzle) -> Bool {
  @feature < puzzle.part.features.size
    and @kind == puzzle.part.features[@feature].kind
    and @heading == (puzzle.part.features[@feature].heading + puzzle.turn).floor_mod(360)
    and match @twist {
      some(twist) => any it in puzzle.returns { it.feature == @feature and it.twist == twist }
      none => every it in puzzle.returns { it.feature != @feature }
    }
}

spec fn faces_blamed_on(feature: Int, surfaces: [Surface]) -> Int {
  surfaces.count(surface => surface.blame == feature)
}

spec fn misses_blamed_on(feature: Int, surfaces: [Surface], verdicts: [Verdict]) -> Int {
  range_list(0, min(surfaces.size, verdicts.size))
    .count(i => surfaces[i].blame == feature and verdicts[i] == :missed)
}

fn outcomes_of(puzzle: Puzzle, surfaces: [Surface], verdicts: [Verdict]) -> List<Outcome> {
  require verdicts.size == surfaces.size

  // Each feature that's to blame for a face is listed once, and no other is.
  claim every index in 0..puzzle.part.features.size {
    (any it in result { it.feature == index }) == any surface in surfaces { surface.blame == index }
  }

  claim every i in 1..result.size { result[i - 1].feature < result[i].feature }
  claim every it in result {
    it.describes(puzzle)
      and it.trapped == faces_blamed_on(it.feature, surfaces)
      and it.missed == misses_blamed_on(it.feature, surfaces, verdicts)
  }

  var outcomes = List<Outcome>()
  for index, feature in puzzle.part.features {
    invariant every it in outcomes { it.feature < index and it.trapped > 0 }
    invariant every done in 0..index {
      faces_blamed_on(done, surfaces) == 0 or any it in outcomes { it.feature == done }
    }

    var trapped: Size = 0, missed: Size = 0
    for i, surface in surfaces {
      invariant trapped == faces_blamed_on(index, surfaces[..i])

      if surface.blame != index { continue }
      trapped += 1
      if verdicts[i] == :missed { missed += 1 }
    }

    if trapped == 0 { continue }
    outcomes.push(Outcome {
      feature: index,
      kind: feature.kind,
      heading: puzzle.heading_of(index),
      twist: puzzle.returns.first_where(it => it.feature == index)?.twist,
      trapped,
      missed,
    })
  }

  outcomes
}
