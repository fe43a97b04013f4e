import ./aiming { Swing }
import ./marking { caught_at, grade }
import ./puzzle { Twist }
import ./shapes { beginner_at, dealt_by }

fn miss(kind: Kind) -> Outcome {
  Outcome { feature: 0, kind, heading: 0, twist: none, trapped: 2, missed: 1 }
}

test "three right answers move him up, and a wrong one only ends his streak" {
  var progress = Progress {}
  for is_right in [true, true, false] {
    progress.record(:mark, is_right, [], free_marks: 0, next_seed: 1)
  }

  expect progress.level == :straight and progress.stars_at(:straight) == 2

  progress.record(:mark, true, [], free_marks: 0, next_seed: 1)
  expect progress.level == :hidden and progress.stars_at(:hidden) == 0
  expect (progress.answered, progress.right, progress.streak, progress.best_streak) == (4, 3, 1, 2)
}

test "he can stay at a level that he has passed" {
  var progress = Progress {}
  for _ in 0..3 {
    progress.record(:mark, true, [], free_marks: 0, next_seed: 1)
  }

  progress.choose_level(:straight, 2)
  progress.record(:mark, true, [], free_marks: 0, next_seed: 3)
  expect progress.level == :straight and progress.stars_at(:straight) == 3
}

test "the feature that has waited longest comes back first" {
  var progress = Progress {}
  progress.record(:mark, false, [miss(:stud), miss(:hook)], free_marks: 0, next_seed: 1)
  progress.record(:mark, false, [miss(:rib)], free_marks: 0, next_seed: 2)
  progress.record(:mark, false, [miss(:hook)], free_marks: 0, next_seed: 3)
  expect progress.due().map(it => it.kind) == [:stud, :rib, :hook]

  puzzle = progress.next_puzzle()
  expect puzzle.part.features[puzzle.returns[0].feature].kind == :stud
  expect puzzle.returns[0].twist == Twist.turned
}

test "progress that's saved and read back gives the same part" (
  seed: Int,
  level: Level,
  kind: Kind,
) {
  var progress = Progress { level }
  progress.record(:mark, true, [miss(kind)], free_marks: 0, next_seed: seed)
  expect json.decode<Progress>(json.encode(progress)).next_puzzle() == progress.next_puzzle()
}

test "the fourth level asks for directions, and takes turns with marking while something is due" {
  var progress = Progress { level: :direction, seed: 1 }, tasks = List<Task>()
  for outcomes in [List<Outcome>(), [], [miss(:hook)], [], [], []] {
    tasks.push(progress.next_puzzle().task)
    progress.record(tasks[tasks.size - 1], false, outcomes, free_marks: 0, next_seed: tasks.size)
  }

  expect tasks == [:aim, :aim, :aim, :mark, :aim, :mark]
}

test "changing level keeps his record, and the features that are due" (level: Level) {
  var progress = Progress {}
  progress.record(:mark, true, [], free_marks: 0, next_seed: 1)
  progress.record(:mark, false, [miss(:stud), miss(:hook)], free_marks: 0, next_seed: 2)
  expected = Progress { ..copy progress, level, seed: 3 }
  progress.choose_level(level, 3)
  expect progress == expected and progress.due().map(it => it.kind) == [:hook, :stud]
}

test "three stars at the last level leave him there" {
  var progress = Progress { level: :side }
  for _ in 0..4 {
    progress.record(:slide, true, [], free_marks: 0, next_seed: 1)
  }

  expect progress.level == :side and progress.stars_at(:side) == 3
}

test "the last level asks for slides, and takes turns with marking while something is due" {
  var progress = Progress { level: :side, seed: 1 }, tasks = List<Task>()
  for outcomes in [List<Outcome>(), [], [miss(:hook)], [], [], []] {
    tasks.push(progress.next_puzzle().task)
    progress.record(tasks[tasks.size - 1], false, outcomes, free_marks: 0, next_seed: tasks.size)
  }

  expect tasks == [:slide, :slide, :slide, :mark, :slide, :mark]
}

test "marking at the last level doesn't use up the first part, which is kept for slides" {
  var progress = Progress { level: :direction, seed: 1 }
  progress.record(:aim, false, [miss(:hook)], free_marks: 0, next_seed: 2)
  progress.choose_level(:side, 3)
  expect progress.next_puzzle().task == :mark

  progress.record(:mark, false, [], free_marks: 0, next_seed: 4)
  expect progress.next_puzzle() == Puzzle { ..first_puzzle(), task: :slide }
}

test "each seed deals a new shape, with no kind on it more than twice" {
  var shapes = Set<List<(Int, Int)>>()
  for seed in 0..60 {
    part = Progress { seed, level: :slanted }.next_puzzle().part
    shapes.add(part.outline.corners().map(it => (Int(it.x), Int(it.y))))
    expect Kind.all.all(kind => part.features.count(it => it.kind == kind) <= 2)
  }

  expect shapes.size == 60
}

test "after any direction, the next part has a kind that caught, turned from the way it faced" (
  seed: u32,
  swing: Swing,
) {
  var progress = Progress { seed: Int(seed), level: :direction }
  caught = caught_at(progress.next_puzzle(), swing)
  progress.record(:aim, false, caught, free_marks: 0, next_seed: Int(seed) + 1)
  next = progress.next_puzzle()
  expect next.returns.is_empty() == caught.is_empty() and (next.task == :aim) == caught.is_empty()
  for back in next.returns {
    kind = next.part.features[back.feature].kind
    miss = caught.first_where(it => it.kind == kind) else panic("that kind didn't catch")
    expect 60 <= (next.heading_of(back.feature) - miss.heading).floor_mod(360) <= 300
  }
}

// A number that changes if anything about one of these parts does.
fn fingerprint(puzzles: [Puzzle]) -> Int {
  var numbers = List<Int>()
  for puzzle in puzzles {
    numbers.extend([Int(puzzle.task), puzzle.tilt, puzzle.turn])
    for corner in puzzle.part.outline.corners() { numbers.extend([Int(corner.x), Int(corner.y)]) }
    for back in puzzle.returns { numbers.extend([Int(back.feature), Int(back.twist)]) }
  }

  var sum = 0
  for number in numbers { sum = (sum * 31 + number).floor_mod(1_000_000_007) }
  sum
}

// The numbers come from the version of the page that had no practice.
test "progress that was saved before there was practice deals the same parts" {
  set_time_limit(120s)
  var found = List<Int>()
  for level in Level.all {
    found.push(fingerprint(List.filled_by(24, seed => {
      due = List.filled_by(seed % 4, i => {
        (kind, twist) = (Kind.all[(seed + 3 * i) % 10], Twist.all[(seed + i) % 3])
        "\{\"kind\":\"{kind.name}\",\"due\":\"{twist.name}\",\"heading\":{45 * i}}"
      })

      saved = """
        \{"seed":{seed},"level":{json.encode(level)},"standings":[{due.join(",")}],
        "has_just_aimed":{seed % 3 == 0},"has_answered_slides":true}
        """
      json.decode<Progress>(saved).next_puzzle()
    })))
  }

  expect found == [282735028, 764533240, 105889044, 927678078, 69384216]
}

// The number comes from the version of the page that let slides cross, as they did with these
// seeds.
test "progress that dealt a part whose slides don't cross still deals it" {
  set_time_limit(240s)
  crossed = [
    9, 33, 34, 64, 72, 95, 103, 110, 120, 147, 153, 164, 176, 185, 202, 206, 209, 223, 239, 247,
    251, 262, 265, 268, 312, 317, 322, 331, 357, 365, 371, 376, 383, 384, 386, 396,
  ]

  seeds = List.filled_by(400, seed => seed).filter(seed => not crossed.has(seed))
  saves = seeds.map(seed => Progress { seed, level: :side, has_answered_slides: true })
  expect fingerprint(saves.map(it => it.next_puzzle())) == 595720489
}

// The number comes from the version of the page in which each grower had its own loop.
test "progress that was saved during practice deals the same parts" {
  set_time_limit(120s)
  puzzles = List.filled_by(90, seed => {
    (level, kind) = (Level.all[seed % 3], Kind.all[seed % 10])
    var progress = beginner_at(level, 0)
    progress.start_practice(kind, 0)
    misses = List.filled_by(seed / 30, i => miss(Kind.all[(seed / 3 + 4 * i) % 10]))
    progress.record(:mark, false, misses, free_marks: 0, next_seed: seed)
    progress.next_puzzle()
  })

  stock = Kind.all.map(kind => dealt_by("\{\"practice\":\"{kind.name}\"}"))
  expect fingerprint(puzzles + stock) == 514630496
}

// The rows of the verdict on a part, if he marks nothing.
fn traps_of(puzzle: Puzzle) -> List<Outcome> {
  grade(puzzle, puzzle.surfaces(), Set<Size>()).outcomes
}

test "each feature can be practiced at each of the first three levels, for five parts in a row" {
  set_time_limit(120s)
  var seed = 0, shapes = Set<Int>()
  for kind in Kind.all {
    for level in [Level.straight, :hidden, :slanted] {
      var progress = Progress { level, stars: Map.of(Level.all, it => (it, 3)) }
      seed += 1
      progress.start_practice(kind, seed)
      for _ in 0..5 {
        puzzle = progress.next_puzzle()
        expect puzzle.task == :mark and puzzle.part != first_puzzle().part
        expect traps_of(puzzle).any(it => it.kind == kind) and progress.level == level
        shapes.add(fingerprint([puzzle]))

        seed += 1
        found = traps_of(puzzle).map(it => Outcome { ..it, missed: 0 })
        progress.record(:mark, true, found, free_marks: 0, next_seed: seed)
      }
    }
  }

  expect shapes.size == 150
}

test "the stock part for each kind has it as a trap" {
  for kind in Kind.all {
    expect traps_of(Progress { practice: kind }.next_puzzle()).any(it => it.kind == kind)
  }
}

test "missed features come back while he practices, even the one that he's practicing" (
  seed: u32,
  kind: Kind,
  missed: Kind,
) {
  var progress = Progress {}
  progress.start_practice(kind, 0)
  progress.record(:mark, false, [miss(missed)], free_marks: 0, next_seed: seed)
  for twist in Twist.all {
    found = traps_of(progress.next_puzzle()).map(it => Outcome { ..it, missed: 0 })
    expect found.any(it => it.kind == kind)
    expect found.any(it => it.kind == missed and it.twist == twist)
    progress.record(:mark, true, found, free_marks: 0, next_seed: Int(seed) + progress.answered)
  }

  expect progress.due().is_empty()
}

test "starting and stopping practice keep his record, and take him back from the last two levels" {
  for level, expected in Map.of(Level.all, it => (it, Level.all[min(Int(it), 2)])) {
    var progress = Progress { level }
    progress.record(:mark, true, [miss(:hook)], free_marks: 0, next_seed: 1)
    before = copy progress
    for (kind, seed) in [(Kind.rib, 2), (Kind.stud, 3), (Kind.stud, 4)] {
      progress.start_practice(kind, seed)
    }

    expect progress == Progress { ..before, level: expected, practice: :stud, seed: 3 }
    progress.stop_practice(5)
    expect progress == Progress { ..before, level: expected, seed: 5 }
  }
}

test "practice goes with him to any of the first three levels, and ends at the others" {
  kept = Level.all.map(level => {
    var progress = Progress { level: :hidden, practice: :fin }
    progress.choose_level(level, 1)
    progress.practice == Kind.fin
  })

  expect kept == [true, true, true, false, false]
}
