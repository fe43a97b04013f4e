part of grower

// What holds at every step of growing a part.
spec fn is_sound(puzzle: Puzzle) -> Bool {
  puzzle.task == :mark
    and is_fair(puzzle)
    and (puzzle.part.features.is_empty() or is_roomy(puzzle.part.outline))
}

// All that was on the earlier puzzle is still there, and faces the same way.
spec fn builds_on(later: Puzzle, earlier: Puzzle) -> Bool {
  later.turn == earlier.turn
    and later.part.features.size >= earlier.part.features.size
    and every i, feature in earlier.part.features { later.part.features[i] == feature }
}

proof fn returns_are_kept(puzzle: Puzzle, seeded: Puzzle, due: [Standing], count: Size) {
  require min(due.size, 1) <= count <= min(due.size, 2)
  require seeded.returns.size == count and are_disguised(seeded, due[..count])
  require is_sound(puzzle) and builds_on(puzzle, seeded) and puzzle.returns == seeded.returns
  claim brings_back(puzzle, due)
}
