import ./puzzle { first_puzzle }

test "what catches goes by the direction that he chose, but faces the way that it's drawn" {
  // Sideways, the first part's side groove is free, and its bottom groove, rib and hook are traps.
  puzzle = Puzzle { ..first_puzzle(), task: :aim, tilt: 60, turn: -60 }
  expect caught_at(puzzle, 30).map(it => (it.feature, it.kind, it.heading))
    == [(0, :groove, 120), (2, :rib, 300), (3, :hook, 300)]
}
