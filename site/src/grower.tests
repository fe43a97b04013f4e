import ./features { Kind, profile }
import ./frame { Frame, extent }
import ./model { holds_steel }
import ./puzzle { first_puzzle }
import ./shapes { puzzle_of }
import ./survey { first_hit }
import ./vector { Line, Vector }

fn grown(level: Level, seed: Int, due: List<Standing> = [], practice: Kind? = none) -> Puzzle {
  var rng = random.new(seed)
  grow_for_marking(level, due, edit rng, practice: practice) else panic("no part was grown")
}

test "each level's parts have its number and kinds of features" (level: Level, seed: u32) {
  features = grown(level, seed).part.features
  expect features.size == level.feature_count
  expect features.all(feature => level.kinds().has(feature.kind))
}

test "every face of a grown part agrees with the model, near its ends and in its middle" {
  set_time_limit(120s)
  for seed in 0..45 {
    puzzle = grown(Level.all[seed % Level.all.size], seed)
    corners = puzzle.part.outline.corners().map(Vector.of)
    for surface in puzzle.surfaces() {
      for fraction in [0.2, 0.5, 0.8] {
        expect holds_steel(corners, surface.line, fraction, F64(puzzle.tilt))
          == surface.is_trapped()
      }
    }
  }
}

test "no face is drawn too short to tap" (level: Level, seed: u32, kind: Kind, twist: Twist) {
  puzzle = grown(level, seed, due: [Standing { kind, due: twist }])
  frame = Frame.around(puzzle)
  expect puzzle.surfaces().all(it => frame.place_line(it.line).length() >= 10.0)
}

test "a part isn't fair if a tip is nearly in line with a wall" {
  for (wall, expected) in [(4, false), (6, true)] {
    expect is_fair(puzzle_of([(0, 100), (wall, 80), (wall, 0), (100, 0), (100, 200)])) == expected
  }
}

test "the first part, which is also dealt if growing fails, is as fair as a grown one" {
  expect is_fair(first_puzzle()) and is_roomy(first_puzzle().part.outline)
}

test "on the slant, the pull comes at every angle to the body, and at many on the screen" {
  puzzles = List.filled_by(60, seed => grown(:slanted, seed))
  expect Set.of(puzzles.map(it => it.tilt)) == Set.of([0, 30, 45, 90, 135, 150])
  expect Set.of(puzzles.map(it => (it.tilt + it.turn) % 180)).size >= 10
}

test "every corner of a grown part is drawn inside the dial" (level: Level, seed: u32) {
  puzzle = grown(level, seed, due: [Standing { kind: :hook, due: :tucked }])
  frame = Frame.around(puzzle)
  expect puzzle.part.outline.corners().all(it => frame.place(Vector.of(it)).length() < 250.0)
}

test "past the first level, a few parts have no trap, and most have one" {
  free = List
    .filled_by(60, seed => grown(:hidden, seed))
    .count(it => leaves_mold(it.part.outline, it.pull()))
  expect 2 <= free <= 15
}

fn lines_of(puzzle: Puzzle, feature: Size) -> List<Line> {
  owned =
    List.filled_by(puzzle.part.owners.size, i => i).filter(i => puzzle.part.owners[i] == feature)
  owned.map(i => Line.of(puzzle.part.outline.edges[i]))
}

// Measures a returned feature on the outline itself, from the gap that it makes in its surface.
fn expect_twist(puzzle: Puzzle, back: Return, missed: Standing) {
  expect puzzle.part.features[back.feature].kind == missed.kind and back.twist == missed.due
  expect puzzle.surfaces().any(it => it.is_trapped() and it.blame == back.feature)

  (lines, corners) = (lines_of(puzzle, back.feature), profile(missed.kind))
  base = Line { from: lines[0].from, to: lines[lines.size - 1].to }
  step = base.length() / F64(corners[corners.size - 1].along - corners[0].along)
  expect if back.twist == :shrunk { step < 7.1 } else { step > 9.8 }

  if back.twist == :turned {
    expect base.outward().turned(puzzle.turn).dot(Vector.heading(missed.heading)) < 0.501
  }

  if back.twist == :tucked {
    // Looking in from far outside, something else is in front of it.
    far = base.at(0.51) + base.outward() * 105.0
    hit = first_hit(puzzle.part.outline, far, base.outward() * -1.0) else panic("nothing is there")
    expect puzzle.part.owners[hit.edge] != back.feature
  }
}

test "every kind comes back as a trap, with every twist and at every level" {
  set_time_limit(120s)
  var seed = 0
  for level in Level.all {
    for kind in Kind.all {
      for twist in Twist.all {
        seed += 1
        missed = Standing { kind, due: twist, heading: seed % 8 * 45 }
        puzzle = grown(level, seed, due: [missed])
        expect puzzle.returns.size == 1
        expect_twist(puzzle, puzzle.returns[0], missed)
      }
    }
  }
}

test "the most urgent feature always comes back, and at most the next one with it" (
  level: Level,
  seed: u32,
  first: Standing,
  second: Standing,
  third: Standing,
  twist: Twist,
) {
  due = [first, second, third].map(it => Standing { ..it, due: it.due else twist })
  puzzle = grown(level, seed, due: due)
  expect 1 <= puzzle.returns.size <= 2
  for i, back in puzzle.returns { expect_twist(puzzle, back, due[i]) }
}

test "any two kinds that are due usually come back together, and the first always does" {
  set_time_limit(120s)
  var together = 0, seed = 0
  for first in Kind.all {
    for second in Kind.all.filter(it => it != first) {
      seed += 1
      due: List<Standing> = [
        Standing { kind: first, due: :tucked },
        Standing { kind: second, due: Twist.all[seed % 3] },
      ]
      puzzle = grown(Level.all[seed % 4], seed, due: due)
      for i, back in puzzle.returns { expect_twist(puzzle, back, due[i]) }
      expect not puzzle.returns.is_empty()
      if puzzle.returns.size == 2 { together += 1 }
    }
  }

  expect together >= 80
}

test "if the second feature can never be fitted, the first comes back alone" {
  // No real pair is known to fail every time, but one that isn't due does.
  due: List<Standing> = [Standing { kind: :hook, due: :shrunk }, Standing { kind: :rib }]
  puzzle = grown(:hidden, 1, due: due)
  expect puzzle.returns.size == 1
  expect_twist(puzzle, puzzle.returns[0], due[0])
}

// How long one step of a feature's profile is on the stage.
fn drawn_step(puzzle: Puzzle, feature: Size) -> F64 {
  (lines, corners) = (lines_of(puzzle, feature), profile(puzzle.part.features[feature].kind))
  base = Frame.around(puzzle).place_line(Line { from: lines[0].from, to: lines[lines.size - 1].to })
  base.length() / F64(corners[corners.size - 1].along - corners[0].along)
}

test "a hook that's missed on a large part is drawn smaller when it comes back on a small one" {
  missed_on = grown(:straight, 117)
  hook = missed_on.part.features.find_where(it => it.kind == :hook) else panic("it has a hook")
  puzzle = grown(:straight, 166, due: [Standing { kind: :hook, due: :shrunk }])
  expect drawn_step(puzzle, puzzle.returns[0].feature) < drawn_step(missed_on, hook)
}

test "on the stage, every shrunk feature is smaller than every full one, whatever parts they're on" {
  set_time_limit(120s)
  var shrunk = List<F64>(), full = List<F64>()
  for seed in 0..120 {
    // Tall features under lips make the largest parts, on which everything is drawn smallest.
    due: List<Standing> = if seed % 2 == 0 {
      [Standing { kind: Kind.all[seed / 2 % Kind.all.size], due: :shrunk }]
    } else {
      [Standing { kind: :hook, due: :tucked }, Standing { kind: :stud, due: :tucked }]
    }

    puzzle = grown(Level.all[seed % 3], seed, due: due)
    for index, feature in puzzle.part.features {
      step = drawn_step(puzzle, index)
      if feature.scale == :small { shrunk.push(step) } else { full.push(step) }
    }
  }

  expect shrunk.size == 60 and extent(shrunk).1 < extent(full).0
}

test "the first two levels pull along the body, or square to it, and are drawn that way too" {
  for (level, tilts) in [(Level.straight, Set.of([0])), (Level.hidden, Set.of([0, 90]))] {
    puzzles = List.filled_by(30, seed => grown(level, seed))
    expect Set.of(puzzles.map(it => it.tilt)) == tilts
    expect Set.of(puzzles.map(it => (it.tilt + it.turn) % 180)) == tilts
  }
}

const marking_levels: List<Level> = [:straight, :hidden, :slanted]

// A feature of this kind is to blame for a face that the model finds trapped.
fn expect_trap(puzzle: Puzzle, kind: Kind) {
  corners = puzzle.part.outline.corners().map(Vector.of)
  expect puzzle.surfaces().any(it => {
    it.blame.map(feature => puzzle.part.features[feature].kind) == kind
      and holds_steel(corners, it.line, 0.47, F64(puzzle.tilt))
  })
}

test "a part for practice has that kind as a trap, and is otherwise one of its level's" (
  level: Level,
  seed: u32,
  kind: Kind,
) {
  puzzle = grown(level, seed, practice: kind)
  expect_trap(puzzle, kind)

  features = puzzle.part.features
  expect features.size == level.feature_count and puzzle.returns.is_empty()
  expect features.all(it => it.kind == kind or level.kinds().has(it.kind))
  expect Kind.all.all(each => features.count(it => it.kind == each) <= 2)
}

test "whatever he practices, every kind still comes back, with every twist" {
  set_time_limit(120s)
  var seed = 0
  for kind in Kind.all {
    for due in Kind.all {
      for twist in Twist.all {
        seed += 1
        missed = Standing { kind: due, due: twist, heading: seed % 8 * 45 }
        level = marking_levels[(Int(kind) + Int(due) + Int(twist)) % 3]
        puzzle = grown(level, seed, due: [missed], practice: kind)
        expect_trap(puzzle, kind)
        expect_twist(puzzle, puzzle.returns[0], missed)
      }
    }
  }
}

test "two kinds usually come back beside the one that he practices, and it can all be read" {
  set_time_limit(120s)
  var together = 0
  for seed in 0..90 {
    kind = Kind.all[seed % 10]
    due: List<Standing> = [
      Standing { kind: Kind.all[seed / 9], due: :tucked },
      Standing { kind: Kind.all[(seed / 9 + 1 + seed % 9) % 10], due: Twist.all[seed / 3 % 3] },
    ]
    puzzle = grown(marking_levels[seed % 3], seed, due: due, practice: kind)
    expect_trap(puzzle, kind)
    for i, back in puzzle.returns { expect_twist(puzzle, back, due[i]) }
    if puzzle.returns.size == 2 { together += 1 }

    frame = Frame.around(puzzle)
    expect puzzle.surfaces().all(it => frame.place_line(it.line).length() >= 10.0)
  }

  expect together >= 80
}

// Bodies can be told apart by the ways that their edges face, in order.
fn body_of(puzzle: Puzzle) -> Text {
  var ways = List<Int>()
  for i, edge in puzzle.part.outline.edges {
    way = Line.of(edge).outward().degrees().round().to_int_clamped()
    if puzzle.part.owners[i] is none and ways.last() != way { ways.push(way) }
  }

  ways.map(way => "{way}").join(" ")
}

test "parts for practice vary in their bodies, their pulls and the way that the feature faces" {
  set_time_limit(120s)
  for level in marking_levels {
    for kind in Kind.all {
      puzzles = List.filled_by(40, seed => grown(level, seed, practice: kind))
      headings = puzzles.filter_map(puzzle => {
        puzzle.part.features.find_where(it => it.kind == kind).map(it => puzzle.heading_of(it))
      })

      expect Set.of(puzzles.map(it => it.part.outline.corners())).size == 40
      expect Set.of(puzzles.map(body_of)).size >= 6
      expect Set.of(puzzles.map(it => it.tilt)).size >= min(Set.of(level.tilts()).size, 4)
      expect Set.of(headings).size >= if level == :slanted { 12 } else { 2 }
    }
  }
}
