// Finds places on a part to grow features.
import random { Rng }
import ./fairness { is_roomy }
import ./parts { Graft, margin }
import ./puzzle { Puzzle }

const tries = 16

// A part isn't given another feature of a kind that it already has this many of.
const most_of_a_kind = 2

// Grows features until the part has `count` of them, and keeps only grafts whose result `suits`.
// Returns none if it's still short after this many `proposals`.
pub fn filled(
  start: Puzzle,
  count: Int,
  proposals: Int,
  edit rng: Rng,
  propose: fn(edit Rng) -> Graft,
  suits: fn(Puzzle) -> Bool,
) -> Puzzle? {
  claim if result is some(full) {
    full.part.features.size >= count
      and only_adds_features(full, start)
      and (identical(full, start) or (suits(full) and is_roomy(full.part.outline)))
  }

  var puzzle = copy start
  for _ in 0..proposals {
    if puzzle.part.features.size >= count { break }
    graft = propose(edit rng)
    if puzzle.part.features.count(it => it.kind == graft.kind) >= most_of_a_kind { continue }
    puzzle = grown_somewhere(puzzle, graft, edit rng, suits) else continue
  }

  if puzzle.part.features.size >= count { puzzle } else { none }
}

spec fn only_adds_features(later: Puzzle, earlier: Puzzle) -> Bool {
  identical(later, Puzzle { ..earlier, part: later.part })
    and later.part.features.size >= earlier.part.features.size
    and every i, feature in earlier.part.features { later.part.features[i] == feature }
}

// Tries the feature in a few places that are chosen at random, and returns the first result that's
// roomy and that `suits`. The graft's own edge, offset and mirroring are ignored.
pub fn grown_somewhere(
  puzzle: Puzzle,
  graft: Graft,
  edit rng: Rng,
  suits: fn(Puzzle) -> Bool,
) -> Puzzle? {
  claim if result is some(grown) {
    suits(grown)
      and grown.part.adds(graft, puzzle.part)
      and is_roomy(grown.part.outline)
      and identical(grown, Puzzle { ..puzzle, part: grown.part })
  }

  spare = List.filled_by(puzzle.part.owners.size, edge => {
    puzzle.part.room(edge, graft.scale) - graft.width() - 2 * margin
  })

  for _ in 0..tries {
    edge = try rng.weighted(spare.map(steps => if steps < 0 { 0.0 } else { F64(steps + 8) }))
    offset = margin + rng.between(0, spare[edge])
    placed = Graft { ..graft, edge, offset, is_mirrored: rng.chance(0.5) }
    part = puzzle.part.grafted(placed) else continue
    candidate = Puzzle { ..copy puzzle, part }
    if is_roomy(part.outline) and suits(candidate) { return candidate }
  }

  none
}

pub fn pick<T: Copy>(choices: [T], edit rng: Rng) -> T { choices[rng.below(choices.size)] }
