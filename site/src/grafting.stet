// Finds somewhere on a part to grow a feature.
import random { Rng }
import ./fairness { is_roomy }
import ./parts { Graft, margin }
import ./puzzle { Puzzle }

const tries = 16

// Tries the feature in a few places that are chosen at random, and returns the first result that's
// roomy and that `suits`. The graft's own edge, offset and mirroring are ignored.
pub fn grown_somewhere(
  puzzle: Puzzle,
  graft: Graft,
  edit rng: Rng,
  suits: fn(Puzzle) -> Bool,
) -> Puzzle? {
  claim if result is some(grown) {
    suits(grown)
      and grown.part.adds(graft, puzzle.part)
      and is_roomy(grown.part.outline)
      and identical(grown, Puzzle { ..puzzle, part: grown.part })
  }

  spare = List.filled_by(puzzle.part.owners.size, edge => {
    puzzle.part.room(edge, graft.scale) - graft.width() - 2 * margin
  })

  for _ in 0..tries {
    edge = try rng.weighted(spare.map(steps => if steps < 0 { 0.0 } else { F64(steps + 8) }))
    offset = margin + rng.between(0, spare[edge])
    placed = Graft { ..graft, edge, offset, is_mirrored: rng.chance(0.5) }
    part = puzzle.part.grafted(placed) else continue
    candidate = Puzzle { ..copy puzzle, part }
    if is_roomy(part.outline) and suits(candidate) { return candidate }
  }

  none
}

pub fn pick<T: Copy>(choices: [T], edit rng: Rng) -> T { choices[rng.below(choices.size)] }
