// Advanced rounds, in which a part is trapped as it's drawn, and he has to find a direction that
// frees it. No answer is stored: whatever he offers is judged on the part itself.
import random { Rng }
import ./bodies { Body }
import ./faces { has_trap, leaves_mold }
import ./features { Kind }
import ./grafting { filled, pick }
import ./parts { Graft }
import ./pull { Pull }
import ./puzzle { Puzzle }

// Degrees clockwise from the direction that was given. A mold opens both ways, so a quarter turn to
// each side reaches every direction.
pub type Swing = Int where -90 <= it <= 90

const attempts = 400
const feature_count = 5

// The kinds that some spread of directions can free. Ribs are listed twice, to be chosen more
// often.
const kinds: List<Kind> = [:rib, :rib, :fin, :barbs, :notch]

// There are at least 7 whole degrees that work, and few enough that a guess is unlikely to.
const leeway = 3
const widest_answer = 24

pub fn works(puzzle: Puzzle, swing: Swing) -> Bool {
  // No direction is refused for any reason but a trap, and none that has a trap is accepted.
  claim result != any edge in 0..puzzle.part.outline.edges.size {
    has_trap(puzzle.part.outline, Pull.at(puzzle.tilt + swing), edge)
  }

  leaves_mold(puzzle.part.outline, Pull.at(puzzle.tilt + swing))
}

pub fn workable_swings(puzzle: Puzzle) -> List<Swing> {
  claim every swing: Swing { result.has(swing) == works(puzzle, swing) }
  claim every i in 1..result.size { result[i - 1] < result[i] }

  var swings = List<Swing>()
  for swing in -90..=90 {
    if works(puzzle, swing) { swings.push(swing) }
  }

  swings
}

// The swing that points an arrow at this many degrees from the given direction.
pub fn swing_toward(degrees: F64) -> Swing {
  (degrees.round().to_int_clamped(-720, 720) + 90).floor_mod(180) - 90
}

// He's never asked for a better direction when there's none, or when the given one would do.
pub spec fn asks_for_better(puzzle: Puzzle) -> Bool {
  puzzle.task == :aim and not works(puzzle, 0) and any swing: Swing { works(puzzle, swing) }
}

// The page names the first and the last direction that work, and says that all between them do.
pub spec fn has_one_spread(puzzle: Puzzle) -> Bool {
  [first, .., last] = workable_swings(puzzle) else return false
  every swing: Swing { works(puzzle, swing) == (first <= swing <= last) }
}

// Returns none if every attempt fails, which the tests have never seen.
pub fn grow_for_aiming(edit rng: Rng) -> Puzzle? {
  claim if result is some(puzzle) { asks_for_better(puzzle) }
  claim if result is some(puzzle) { has_one_spread(puzzle) }

  for _ in 0..attempts {
    secret = rng.between(15, 75) * pick([-1, 1], edit rng)
    puzzle = grown_toward(secret, edit rng) else continue
    if not works(puzzle, 0)
        and works(puzzle, secret)
        and is_one_narrow_spread(workable_swings(puzzle)) {
      return puzzle
    }
  }

  none
}

// Grows features at random slants, and keeps those that leave the secret direction working.
fn grown_toward(secret: Int, edit rng: Rng) -> Puzzle? {
  body = pick(Body.all, edit rng)
  turn = 90 * rng.below(4)
  bare = Puzzle { part: body.made(edit rng), task: :aim, tilt: -turn, turn }
  if not has_leeway(bare, secret) { return none }

  filled(bare, feature_count, 8 * feature_count, edit rng, leaning_graft, it => {
    has_leeway(it, secret)
  })
}

fn leaning_graft(edit rng: Rng) -> Graft {
  Graft { kind: pick(kinds, edit rng), lean: rng.between(-7, 7) }
}

fn has_leeway(puzzle: Puzzle, secret: Int) -> Bool {
  works(puzzle, secret - leeway) and works(puzzle, secret + leeway)
}

fn is_one_narrow_spread(swings: [Swing]) -> Bool {
  proved require every i in 1..swings.size { swings[i - 1] < swings[i] }
  claim if result {
    swings is [first, .., last]
      and every swing: Swing { swings.has(swing) == (first <= swing <= last) }
  }

  [first, .., last] = swings else return false
  last - first + 1 == swings.size and 2 * leeway < swings.size <= widest_answer
}
