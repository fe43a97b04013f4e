import ./frame { Frame }
import ./model { holds_steel }
import ./vector { Vector }

fn grown(level: Level, seed: Int) -> Puzzle {
  var rng = random.new(seed)
  grow_for_marking(level, edit rng) else panic("no part was grown")
}

test "each level's parts have its number and kinds of features" (level: Level, seed: u32) {
  features = grown(level, seed).part.features
  expect features.size == level.feature_count
  expect features.all(feature => level.kinds().has(feature.kind))
}

test "every face of a grown part agrees with the model, near its ends and in its middle" {
  set_time_limit(120s)
  for seed in 0..45 {
    puzzle = grown(Level.all[seed % Level.all.size], seed)
    corners = puzzle.part.outline.corners().map(Vector.of)
    for surface in survey(puzzle.part, puzzle.pull()) {
      for fraction in [0.2, 0.5, 0.8] {
        expect holds_steel(corners, surface.line, fraction, F64(puzzle.tilt))
          == surface.is_trapped()
      }
    }
  }
}

test "no face is drawn too short to tap" (level: Level, seed: u32) {
  puzzle = grown(level, seed)
  frame = Frame.around(puzzle)
  expect survey(puzzle.part, puzzle.pull()).all(it => frame.place_line(it.line).length() >= 10.0)
}

test "past the first level, a few parts have no trap, and most have one" {
  free = List
    .filled_by(60, seed => grown(:hidden, seed))
    .count(it => leaves_mold(it.part.outline, it.pull()))
  expect 2 <= free <= 15
}
