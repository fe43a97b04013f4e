import ./puzzle { first_puzzle }

fn ends(line: Line) -> (F64, F64, F64, F64) {
  (line.from.x.round(), line.from.y.round(), line.to.x.round(), line.to.y.round())
}

test "the first part is trapped under its hook and in its side groove" {
  puzzle = first_puzzle()
  trapped = survey(puzzle.part, puzzle.pull()).filter(surface => surface.is_trapped())
  expect trapped.map(surface => ends(surface.line)) == [
    (110.0, -40.0, 80.0, -40.0),
    (80.0, -40.0, 80.0, 0.0),
    (80.0, 0.0, 110.0, 0.0),
    (320.0, 50.0, 280.0, 50.0),
    (280.0, 50.0, 280.0, 80.0),
    (280.0, 80.0, 320.0, 80.0),
  ]

  // The floor under the hook belongs to the body, but it's the hook that traps it.
  blamed = trapped.filter_map(surface => surface.blame).map(i => puzzle.part.features[i].kind)
  expect blamed == [:hook, :hook, :hook, :groove, :groove, :groove]
}

test "under any pull, the surfaces follow one another all the way round" (degrees: u8) {
  surfaces = survey(first_puzzle().part, Pull.at(degrees))
  for i, surface in surfaces {
    next = surfaces[(i + 1) % surfaces.size]
    expect (surface.line.to - next.line.from).length() < 1e-6
  }
}

test "steel runs into the part just where its face is blocked" (degrees: u8) {
  (part, pull) = (first_puzzle().part, Pull.at(degrees))
  for surface in survey(part, pull) {
    start = steel_beside(surface.line)
    forward = first_hit(part.outline, start, heading(pull, :forward))
    backward = first_hit(part.outline, start, heading(pull, :backward))
    expect (forward is not none) == surface.face.blocked.forward
    expect (backward is not none) == surface.face.blocked.backward
  }
}
