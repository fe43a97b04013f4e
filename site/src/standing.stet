// How the apprentice stands with one kind of feature. One that he misses comes back turned, then
// shrunk, then tucked away, and he has to find it each time to move it on.
import json { Json }
import ./counts { counted_on, largest_count }
import ./features { Kind }
import ./marking { Outcome, Report, forgiven_free_marks, grade }
import ./puzzle { Heading, Puzzle, Twist }
import ./survey { Surface }

// `met` counts the times that it was a trap. `due` is how it has to come back, if it does. It's
// been waiting since round `since`, and it faced `heading` when it was last missed.
pub data Standing {
  key kind: Kind,
  met: Int = 0,
  missed: Int = 0,
  due: Twist? = none,
  since: Int = 0,
  heading: Heading = 0,
}

pub Standing is Json

// `free_marks` is how many free faces he marked, on the whole part.
pub fn Standing.after(self, outcomes: [Outcome], free_marks: Size, round: Int) -> Standing {
  spec was_missed = any it in outcomes { it.kind == @kind and it.missed > 0 }
  spec was_found_tucked = any it in outcomes { it.kind == @kind and it.twist == Twist.tucked }
  spec has_passed = not was_missed
    and free_marks <= 1
    and @due is not none
    and any it in outcomes { it.kind == @kind and it.twist == @due }
  claim result.kind == @kind

  // A miss always comes back, and never moves him on.
  claim if was_missed { result.due == (@due else Twist.turned) }

  // Nothing comes back that he didn't miss.
  claim if @due is none and not was_missed { result.due is none }

  // He's only let off once he has found it in its last disguise.
  claim if @due is not none and result.due is none { @due == Twist.tucked and was_found_tucked }

  // Finding it with the twist that was due, and marking at most one free face, moves it on by one
  // twist. Nothing else moves it.
  claim if has_passed {
    (@due, result.due) is (some(:turned), some(:shrunk))
      | (some(:shrunk), some(:tucked))
      | (some(:tucked), none)
  }

  claim if not has_passed and not was_missed { result.due == @due }

  // It keeps its place in the queue until it's missed or moves on, and then goes to the back.
  claim result.since == if was_missed or has_passed { round } else { @since }

  // It's turned from the way that it faced when he last missed it.
  claim if was_missed {
    any it in outcomes {
      it.kind == @kind and it.missed > 0 and it.heading == result.heading
    }
  } else {
    result.heading == @heading
  }

  // Each feature of its kind counts once as met, held or not, and once as missed only if it was.
  claim result.met == min(@met + outcomes.count(it => it.kind == @kind), largest_count)
  claim result.missed
    == min(@missed + outcomes.count(it => it.kind == @kind and it.missed > 0), largest_count)

  own = outcomes.filter(it => it.kind == @kind)
  var next = Standing {
    ..self,
    met: counted_on(@met, more: own.size),
    missed: counted_on(@missed, more: own.count(it => it.missed > 0)),
  }

  if own.first_where(it => it.missed > 0) is some(miss) {
    (next.due, next.since, next.heading) = (some(@due else :turned), round, miss.heading)
  } else if free_marks <= forgiven_free_marks
      and @due is some(twist)
      and own.any(it => it.twist == twist) {
    (next.due, next.since) = (twist_after(twist), round)
  }

  next
}

// He can't clear a feature without looking: whatever else he marks, two free faces keep it due.
pub proof fn guessing_clears_nothing(
  standing: Standing,
  puzzle: Puzzle,
  surfaces: [Surface],
  marks: Set<Size>,
  round: Int,
  i: Size,
  j: Size,
) {
  require standing.due is not none and i < j < surfaces.size
  require marks.has(i) and not surfaces[i].face.is_trapped()
  require marks.has(j) and not surfaces[j].face.is_trapped()

  spec report = grade(puzzle, surfaces, marks)
  claim standing.after(report.outcomes, report.count(:false_alarm), round).due == standing.due

  prove report.verdicts[i] == :false_alarm and report.verdicts[j] == :false_alarm
  prove report.verdicts[..j].count(it => it == :false_alarm) >= 1
  prove report.count(:false_alarm) >= 2
}

// The verdict calls a feature held exactly when it's only the free marks that keep it from moving
// on.
pub proof fn verdict_tells_what_is_held(
  standing: Standing,
  report: Report,
  back: Outcome,
  round: Int,
) {
  require report.outcomes.has(back) and back.kind == standing.kind
  require back.twist is not none and back.twist == standing.due

  spec stays =
    standing.after(report.outcomes, report.count(:false_alarm), round).due == standing.due
  spec would_have_moved = standing.after(report.outcomes, 0, round).due != standing.due
  claim report.is_held(back) == (stays and would_have_moved)
}

table twist_after(twist: Twist) -> Twist? {
  :turned => some(:shrunk)
  :shrunk => some(:tucked)
  :tucked => none
}
