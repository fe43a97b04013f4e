import ./dealer { next_puzzle }
import ./puzzle { Puzzle, Twist, first_puzzle }
import ./shapes { miss }

test "three right answers move him up, and a wrong one only ends his streak" {
  var progress = Progress {}
  for is_right in [true, true, false] {
    progress.record(:mark, is_right, [], free_marks: 0, next_seed: 1)
  }

  expect progress.level == :straight and progress.stars_at(:straight) == 2

  progress.record(:mark, true, [], free_marks: 0, next_seed: 1)
  expect progress.level == :hidden and progress.stars_at(:hidden) == 0
  expect (progress.answered, progress.right, progress.streak, progress.best_streak) == (4, 3, 1, 2)
}

test "he can stay at a level that he has passed" {
  var progress = Progress {}
  for _ in 0..3 {
    progress.record(:mark, true, [], free_marks: 0, next_seed: 1)
  }

  progress.choose_level(:straight, 2)
  progress.record(:mark, true, [], free_marks: 0, next_seed: 3)
  expect progress.level == :straight and progress.stars_at(:straight) == 3
}

test "the feature that has waited longest comes back first" {
  var progress = Progress {}
  progress.record(:mark, false, [miss(:stud), miss(:hook)], free_marks: 0, next_seed: 1)
  progress.record(:mark, false, [miss(:rib)], free_marks: 0, next_seed: 2)
  progress.record(:mark, false, [miss(:hook)], free_marks: 0, next_seed: 3)
  expect progress.due().map(it => it.kind) == [:stud, :rib, :hook]

  puzzle = next_puzzle(progress)
  expect puzzle.part.features[puzzle.returns[0].feature].kind == :stud
  expect puzzle.returns[0].twist == Twist.turned
}

test "progress that's saved and read back gives the same part" (
  seed: Int,
  level: Level,
  kind: Kind,
) {
  var progress = Progress { level }
  progress.record(:mark, true, [miss(kind)], free_marks: 0, next_seed: seed)
  expect next_puzzle(json.decode<Progress>(json.encode(progress))) == next_puzzle(progress)
}

test "the fourth level asks for directions, and takes turns with marking while something is due" {
  var progress = Progress { level: :direction, seed: 1 }, tasks = List<Task>()
  for outcomes in [List<Outcome>(), [], [miss(:hook)], [], [], []] {
    tasks.push(next_puzzle(progress).task)
    progress.record(tasks[tasks.size - 1], false, outcomes, free_marks: 0, next_seed: tasks.size)
  }

  expect tasks == [:aim, :aim, :aim, :mark, :aim, :mark]
}

test "changing level keeps his record, and the features that are due" (level: Level) {
  var progress = Progress {}
  progress.record(:mark, true, [], free_marks: 0, next_seed: 1)
  progress.record(:mark, false, [miss(:stud), miss(:hook)], free_marks: 0, next_seed: 2)
  expected = Progress { ..copy progress, level, seed: 3 }
  progress.choose_level(level, 3)
  expect progress == expected and progress.due().map(it => it.kind) == [:hook, :stud]
}

test "three stars at the last level leave him there" {
  var progress = Progress { level: :side }
  for _ in 0..4 {
    progress.record(:slide, true, [], free_marks: 0, next_seed: 1)
  }

  expect progress.level == :side and progress.stars_at(:side) == 3
}

test "the last level asks for slides, and takes turns with marking while something is due" {
  var progress = Progress { level: :side, seed: 1 }, tasks = List<Task>()
  for outcomes in [List<Outcome>(), [], [miss(:hook)], [], [], []] {
    tasks.push(next_puzzle(progress).task)
    progress.record(tasks[tasks.size - 1], false, outcomes, free_marks: 0, next_seed: tasks.size)
  }

  expect tasks == [:slide, :slide, :slide, :mark, :slide, :mark]
}

test "marking at the last level doesn't use up the first part, which is kept for slides" {
  var progress = Progress { level: :direction, seed: 1 }
  progress.record(:aim, false, [miss(:hook)], free_marks: 0, next_seed: 2)
  progress.choose_level(:side, 3)
  expect next_puzzle(progress).task == :mark

  progress.record(:mark, false, [], free_marks: 0, next_seed: 4)
  expect next_puzzle(progress) == Puzzle { ..first_puzzle(), task: :slide }
}

test "starting and stopping practice keep his record, and take him back from the last two levels" {
  for level, expected in Map.of(Level.all, it => (it, Level.all[min(Int(it), 2)])) {
    var progress = Progress { level }
    progress.record(:mark, true, [miss(:hook)], free_marks: 0, next_seed: 1)
    before = copy progress
    for (kind, seed) in [(Kind.rib, 2), (Kind.stud, 3), (Kind.stud, 4)] {
      progress.start_practice(kind, seed)
    }

    expect progress == Progress { ..before, level: expected, practice: :stud, seed: 3 }
    progress.stop_practice(5)
    expect progress == Progress { ..before, level: expected, seed: 5 }
  }
}

test "practice goes with him to any of the first three levels, and ends at the others" {
  kept = Level.all.map(level => {
    var progress = Progress { level: :hidden, practice: :fin }
    progress.choose_level(level, 1)
    progress.practice == Kind.fin
  })

  expect kept == [true, true, true, false, false]
}
