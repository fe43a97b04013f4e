fn outcome(kind: Kind, missed: Size, twist: Twist? = none) -> Outcome {
  Outcome { feature: 0, kind, heading: 90, twist, trapped: 3, missed }
}

test "a missed hook comes back turned, shrunk and tucked, and is then let off" {
  var hook =
    Standing { kind: :hook }.after([outcome(:hook, 1), outcome(:rib, 2)], free_marks: 0, round: 4)
  expect hook == Standing { kind: :hook, met: 1, missed: 1, due: :turned, since: 4, heading: 90 }

  for twist in Twist.all {
    expect hook.due == twist
    hook = hook.after([outcome(:hook, 0, twist: twist)], free_marks: 0, round: 5)
  }

  expect hook.due is none and hook.met == 4 and hook.missed == 1
}

test "an ordinary hook doesn't stand in for the one that's due" {
  hook = Standing { kind: :hook, due: :shrunk, since: 2 }.after(
    [outcome(:hook, 0)],
    free_marks: 0,
    round: 7,
  )
  expect hook.due == Twist.shrunk and hook.since == 2
}

test "finding the hook that came back doesn't count if he misses another on the same part" {
  outcomes = [outcome(:hook, 0, twist: :shrunk), outcome(:hook, 1)]
  hook = Standing { kind: :hook, due: :shrunk }.after(outcomes, free_marks: 0, round: 7)
  expect hook.due == Twist.shrunk and hook.since == 7 and hook.met == 2 and hook.missed == 1
}

test "a hook that's found with some other twist, or a rib with this one, doesn't move it on" {
  for due in Twist.all {
    hook = Standing { kind: :hook, due, since: 2 }
    expect hook.after([outcome(:rib, 0, twist: due)], free_marks: 0, round: 7) == hook
    for twist in Twist.all.filter(it => it != due) {
      expect hook.after([outcome(:hook, 0, twist: twist)], free_marks: 0, round: 7)
        == Standing { ..hook, met: 1 }
    }
  }
}

test "a hook moves on by one twist, even if the same part has it with the next one too" {
  outcomes = [outcome(:hook, 0, twist: :turned), outcome(:hook, 0, twist: :shrunk)]
  expect Standing { kind: :hook, due: :turned }.after(outcomes, free_marks: 0, round: 7).due
    == Twist.shrunk
}

test "one free mark is forgiven, and more hold a hook where it is" (due: Twist, more: u8) {
  hook = Standing { kind: :hook, met: 1, missed: 1, due, since: 2, heading: 180 }
  found = [outcome(:hook, 0, twist: due)]
  forgiven = hook.after(found, free_marks: 1, round: 7)
  expect forgiven.due != due and forgiven == hook.after(found, free_marks: 0, round: 7)
  expect hook.after(found, free_marks: 2 + Int(more), round: 7) == Standing { ..hook, met: 2 }
}
