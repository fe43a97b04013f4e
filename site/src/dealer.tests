import json
import ./aiming { Swing }
import ./features { Kind }
import ./levels { Level }
import ./marking { Outcome, grade }
import ./puzzle { Twist }
import ./shapes { beginner_at, dealt_by, miss, part_for_slides }
import ./aiming_marking

test "each seed deals a new shape, with no kind on it more than twice" {
  var shapes = Set<List<(Int, Int)>>()
  for seed in 0..60 {
    part = next_puzzle(beginner_at(:slanted, seed)).part
    shapes.add(part.outline.corners().map(it => (Int(it.x), Int(it.y))))
    expect Kind.all.all(kind => part.features.count(it => it.kind == kind) <= 2)
  }

  expect shapes.size == 60
}

test "after any direction, the next part has a kind that caught, turned from the way it faced" (
  seed: u32,
  swing: Swing,
) {
  var progress = beginner_at(:direction, seed)
  caught = aiming_marking.caught_at(next_puzzle(progress), swing)
  progress.record(:aim, false, caught, free_marks: 0, next_seed: Int(seed) + 1)
  next = next_puzzle(progress)
  expect next.returns.is_empty() == caught.is_empty() and (next.task == :aim) == caught.is_empty()
  for back in next.returns {
    kind = next.part.features[back.feature].kind
    miss = caught.first_where(it => it.kind == kind) else panic("that kind didn't catch")
    expect 60 <= (next.heading_of(back.feature) - miss.heading).floor_mod(360) <= 300
  }
}

// A number that changes if anything about one of these parts does.
fn fingerprint(puzzles: [Puzzle]) -> Int {
  var numbers = List<Int>()
  for puzzle in puzzles {
    numbers.extend([Int(puzzle.task), puzzle.tilt, puzzle.turn])
    for corner in puzzle.part.outline.corners() { numbers.extend([Int(corner.x), Int(corner.y)]) }
    for back in puzzle.returns { numbers.extend([Int(back.feature), Int(back.twist)]) }
  }

  var sum = 0
  for number in numbers { sum = (sum * 31 + number).floor_mod(1_000_000_007) }
  sum
}

// The numbers come from the version of the page that had no practice.
test "progress that was saved before there was practice deals the same parts" {
  set_time_limit(120s)
  var found = List<Int>()
  for level in Level.all {
    found.push(fingerprint(List.filled_by(24, seed => {
      due = List.filled_by(seed % 4, i => {
        (kind, twist) = (Kind.all[(seed + 3 * i) % 10], Twist.all[(seed + i) % 3])
        "\{\"kind\":\"{kind.name}\",\"due\":\"{twist.name}\",\"heading\":{45 * i}}"
      })

      saved = """
        \{"seed":{seed},"level":{json.encode(level)},"standings":[{due.join(",")}],
        "has_just_aimed":{seed % 3 == 0},"has_answered_slides":true}
        """
      dealt_by(saved)
    })))
  }

  expect found == [282735028, 764533240, 105889044, 927678078, 69384216]
}

// The number comes from the version of the page that let slides cross, as they did with these
// seeds.
test "progress that dealt a part whose slides don't cross still deals it" {
  set_time_limit(240s)
  crossed = [
    9, 33, 34, 64, 72, 95, 103, 110, 120, 147, 153, 164, 176, 185, 202, 206, 209, 223, 239, 247,
    251, 262, 265, 268, 312, 317, 322, 331, 357, 365, 371, 376, 383, 384, 386, 396,
  ]

  seeds = List.filled_by(400, seed => seed).filter(seed => not crossed.has(seed))
  expect fingerprint(seeds.map(part_for_slides)) == 595720489
}

// With no seed to grow one from, this is what practice deals.
fn stock_part(kind: Kind) -> Puzzle { dealt_by("\{\"practice\":\"{kind.name}\"}") }

// The number comes from the version of the page in which each grower had its own loop.
test "progress that was saved during practice deals the same parts" {
  set_time_limit(120s)
  puzzles = List.filled_by(90, seed => {
    (level, kind) = (Level.all[seed % 3], Kind.all[seed % 10])
    var progress = beginner_at(level, 0)
    progress.start_practice(kind, 0)
    misses = List.filled_by(seed / 30, i => miss(Kind.all[(seed / 3 + 4 * i) % 10]))
    progress.record(:mark, false, misses, free_marks: 0, next_seed: seed)
    next_puzzle(progress)
  })

  stock = Kind.all.map(stock_part)
  expect fingerprint(puzzles + stock) == 514630496
}

// The rows of the verdict on a part, if he marks nothing.
fn traps_of(puzzle: Puzzle) -> List<Outcome> {
  grade(puzzle, puzzle.surfaces(), Set<Size>()).outcomes
}

// He has no star left to earn at these levels, so he isn't moved up from them.
const has_passed_marking = `{"stars":[["straight",3],["hidden",3],["slanted",3]]}`

test "each feature can be practiced at each of the first three levels, for five parts in a row" {
  set_time_limit(120s)
  var seed = 0, shapes = Set<Int>()
  for kind in Kind.all {
    for level in [Level.straight, :hidden, :slanted] {
      var progress = json.decode<Progress>(has_passed_marking)
      progress.choose_level(level, 0)
      seed += 1
      progress.start_practice(kind, seed)
      for _ in 0..5 {
        puzzle = next_puzzle(progress)
        expect puzzle.task == :mark and puzzle.part != first_puzzle().part
        expect traps_of(puzzle).any(it => it.kind == kind) and progress.level == level
        shapes.add(fingerprint([puzzle]))

        seed += 1
        found = traps_of(puzzle).map(it => Outcome { ..it, missed: 0 })
        progress.record(:mark, true, found, free_marks: 0, next_seed: seed)
      }
    }
  }

  expect shapes.size == 150
}

test "the stock part for each kind has it as a trap" {
  for kind in Kind.all { expect traps_of(stock_part(kind)).any(it => it.kind == kind) }
}

test "missed features come back while he practices, even the one that he's practicing" (
  seed: u32,
  kind: Kind,
  missed: Kind,
) {
  var progress = Progress()
  progress.start_practice(kind, 0)
  progress.record(:mark, false, [miss(missed)], free_marks: 0, next_seed: seed)
  for twist in Twist.all {
    found = traps_of(next_puzzle(progress)).map(it => Outcome { ..it, missed: 0 })
    expect found.any(it => it.kind == kind)
    expect found.any(it => it.kind == missed and it.twist == twist)
    progress.record(:mark, true, found, free_marks: 0, next_seed: Int(seed) + progress.answered)
  }

  expect progress.due().is_empty()
}
