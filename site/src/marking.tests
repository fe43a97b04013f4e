import ./puzzle { Return, first_puzzle }

// The first part's hook traps faces 4 to 6, and its side groove faces 13 to 15.
fn report_for(marks: [Size]) -> Report {
  puzzle = first_puzzle()
  grade(puzzle, puzzle.surfaces(), Set.of(marks))
}

test "marking just the trapped faces is perfect, and one more or one fewer isn't" {
  expect report_for([4, 5, 6, 13, 14, 15]).is_perfect()
  expect not report_for([4, 5, 6, 7, 13, 14, 15]).is_perfect()
  expect not report_for([4, 5, 13, 14, 15]).is_perfect()
}

test "a miss counts against its feature, and features that trap nothing are left out" {
  report = report_for([4, 5, 7, 8, 13, 14, 15])
  expect [Verdict.found, :missed, :false_alarm].map(it => report.count(it)) == [5, 1, 2]
  expect report.outcomes.map(it => (it.kind, it.heading, it.trapped, it.missed))
    == [(:groove, 90, 3, 0), (:hook, 0, 3, 1)]
}

test "an outcome has the way that its feature faces on the screen, and its own twist" {
  puzzle = Puzzle { ..first_puzzle(), turn: 300, returns: [Return { feature: 3, twist: :shrunk }] }
  report = grade(puzzle, puzzle.surfaces(), Set<Size>())
  expect report.outcomes.map(it => (it.kind, it.heading, it.twist))
    == [(:groove, 30, none), (:hook, 300, some(:shrunk))]
}

test "a feature isn't said to be held if it's missed, or another of its kind is" {
  back = Outcome { feature: 0, kind: :hook, heading: 0, twist: :shrunk, trapped: 3, missed: 0 }
  other = Outcome { ..back, feature: 1, twist: none, missed: 1 }
  verdicts: List<Verdict> = [:false_alarm, :false_alarm]
  expect Report { verdicts, outcomes: [back, Outcome { ..other, kind: :rib }] }.is_held(back)
  expect not Report { verdicts, outcomes: [back, other] }.is_held(back)

  missed = Outcome { ..back, missed: 1 }
  expect not Report { verdicts, outcomes: [missed] }.is_held(missed)
}
