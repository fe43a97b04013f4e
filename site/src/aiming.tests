import ./model { frees_part }
import ./vector { Vector }

fn grown(seed: Int) -> Puzzle {
  var rng = random.new(seed)
  grow_for_aiming(edit rng) else panic("no part was grown")
}

test "a part to aim is drawn with its pull upright, and has a narrow spread of answers" (
  seed: u32,
) {
  puzzle = grown(seed)
  swings = workable_swings(puzzle)
  expect puzzle.task == :aim and puzzle.tilt + puzzle.turn == 0
  expect 7 <= swings.size <= 24 and not swings.has(0)
}

test "the directions that are accepted are the ones that the model frees" {
  set_time_limit(120s)
  for seed in 0..12 {
    puzzle = grown(seed)
    corners = puzzle.part.outline.corners().map(it => Vector.of(it).turned(puzzle.turn))
    for swing in -90..=90 {
      expect works(puzzle, swing) == frees_part(corners, F64(swing))
    }
  }
}

test "either arrow can be pointed" {
  expect [20.4, -159.6, -20.0, 160.0, 180.0].map(swing_toward) == [20, 20, -20, -20, 0]
}

test "a spread with a gap, or one that's too narrow or too wide, isn't asked for" {
  expect [6, 7, 24, 25].map(size => is_one_narrow_spread(List.filled_by(size, n => Swing(n + 20))))
    == [false, true, true, false]
  expect not is_one_narrow_spread([20, 21, 22, 23, 25, 26, 27, 28]) and not is_one_narrow_spread([])
}
