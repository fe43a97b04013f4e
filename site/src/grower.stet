// Grows parts to be marked. It works by trial: a graft that spoils the part is thrown away.
import random { Rng }
import ./bodies { Body }
import ./faces { leaves_mold }
import ./fairness { is_readable }
import ./grafting { grown_somewhere, pick }
import ./levels { Level }
import ./parts { Graft }
import ./puzzle { Puzzle }
import ./survey { survey }

const attempts = 200

// Now and then a part has no trap at all, so that he can't count on there being one.
const chance_of_no_trap = 0.12

// Returns none if every attempt fails, which the tests have never seen.
pub fn grow_for_marking(level: Level, edit rng: Rng) -> Puzzle? {
  is_free = level != :straight and rng.chance(chance_of_no_trap)
  for _ in 0..attempts {
    bare = bare_puzzle(level, edit rng) else continue
    puzzle = filled(bare, level, is_free, edit rng)
    is_full = puzzle.part.features.size >= level.feature_count
    if is_full and leaves_mold(puzzle.part.outline, puzzle.pull()) == is_free { return puzzle }
  }

  none
}

// A body with no features, which leaves the mold as it is.
fn bare_puzzle(level: Level, edit rng: Rng) -> Puzzle? {
  body = pick(Body.all, edit rng)
  tilt = pick(level.tilts(), edit rng)
  turn = level.turn_step * rng.below(360 / level.turn_step)
  puzzle = Puzzle { part: body.made(edit rng), tilt, turn }
  if leaves_mold(puzzle.part.outline, puzzle.pull()) and is_fair(puzzle) { puzzle } else { none }
}

fn filled(take start: Puzzle, level: Level, is_free: Bool, edit rng: Rng) -> Puzzle {
  var puzzle = start
  for _ in 0..3 * level.feature_count {
    if puzzle.part.features.size >= level.feature_count { break }
    kind = pick(level.kinds(), edit rng)
    if puzzle.part.features.count(feature => feature.kind == kind) >= 2 { continue }

    grown = grown_somewhere(puzzle, Graft { kind }, edit rng, candidate => {
      (not is_free or leaves_mold(candidate.part.outline, candidate.pull())) and is_fair(candidate)
    })

    puzzle = grown else continue
  }

  puzzle
}

fn is_fair(puzzle: Puzzle) -> Bool {
  is_readable(survey(puzzle.part, puzzle.pull()), puzzle.pull())
}
