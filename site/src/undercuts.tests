import ./pull { Pull }
import ./puzzle { Puzzle, first_puzzle }
import ./shapes { puzzle_of }
import ./survey { survey }

// The corners of each undercut, from one end to the other.
fn runs(puzzle: Puzzle) -> List<List<(Int, Int)>> {
  surfaces = puzzle.surfaces()
  undercuts_of(surfaces).map(undercut => {
    corners = undercut.corners(surfaces)
    corners.map(it => (it.x.round().to_int_clamped(), it.y.round().to_int_clamped()))
  })
}

test "the first part has an undercut of three faces under its hook, and another in its groove" {
  expect runs(first_puzzle())
    == [[(110, -40), (80, -40), (80, 0), (110, 0)], [(320, 50), (280, 50), (280, 80), (320, 80)]]
}

test "a part that leaves the mold has no undercut" {
  expect runs(puzzle_of([(0, 0), (320, 0), (320, 130), (0, 130)])).is_empty()
}

test "an undercut is whole wherever the outline begins" {
  corners: List<(Int, Int)> = [
    (0, 0), (320, 0), (320, 30), (280, 60), (320, 90), (320, 130), (0, 130),
  ]
  for start in 0..corners.size {
    expect runs(puzzle_of(corners[start..] + corners[..start]))
      == [[(320, 30), (280, 60), (320, 90)]]
  }
}

test "two notches that meet at a tip are one undercut, and with a land between them they're two" {
  expect runs(puzzle_of([(0, 0), (100, 0), (80, 20), (100, 40), (80, 60), (100, 80), (0, 80)])).size
    == 1
  expect runs(puzzle_of([
    (0, 0), (100, 0), (80, 20), (100, 35), (100, 45), (80, 60), (100, 80), (0, 80),
  ])).size == 2
}

test "under any pull, an undercut's faces meet end to end, and each trapped one is listed once" (
  degrees: u8,
) {
  surfaces = survey(first_puzzle().part, Pull.at(degrees))
  listed = undercuts_of(surfaces).map(it => it.among(surfaces))
  for own in listed {
    for i in 1..own.size {
      expect (own[i - 1].line.to - own[i].line.from).length() < 1e-6
    }
  }

  for surface in surfaces {
    expect listed.sum(own => own.count(it => it.face == surface.face))
      == if surface.is_trapped() { 1 } else { 0 }
  }
}
