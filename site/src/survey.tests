import ./features { Kind }
import ./model { first_edge_met }
import ./parts { Graft }
import ./puzzle { first_puzzle }
import ./shapes { part_of, rectangle }

fn ends(line: Line) -> (F64, F64, F64, F64) {
  (line.from.x.round(), line.from.y.round(), line.to.x.round(), line.to.y.round())
}

test "the first part is trapped under its hook and in its side groove" {
  puzzle = first_puzzle()
  trapped = puzzle.surfaces().filter(surface => surface.is_trapped())
  expect trapped.map(surface => ends(surface.line)) == [
    (110.0, -40.0, 80.0, -40.0),
    (80.0, -40.0, 80.0, 0.0),
    (80.0, 0.0, 110.0, 0.0),
    (320.0, 50.0, 280.0, 50.0),
    (280.0, 50.0, 280.0, 80.0),
    (280.0, 80.0, 320.0, 80.0),
  ]

  // The floor under the hook belongs to the body, but it's the hook that traps it.
  blamed = trapped.filter_map(surface => surface.blame).map(i => puzzle.part.features[i].kind)
  expect blamed == [:hook, :hook, :hook, :groove, :groove, :groove]
}

// What's to blame, under an upright pull, for the body's trapped wall at x = 100 and this height.
fn blame_on_wall(corners: [(Int, Int)], grafts: [Graft], y: F64) -> Size? {
  part = part_of(corners, grafts: grafts)
  wall = survey(part, Pull.at(0)).first_where(it => {
    it.line.from.x == 100.0 and it.line.to.x == 100.0 and it.line.from.y < y < it.line.to.y
  }) else panic("there's no wall there")

  expect wall.is_trapped() and part.owners[wall.face.edge] is none
  wall.blame
}

test "a wall between two ribs is put down to the nearer, whether that's above it or below" {
  // The groove parts the wall in two. Features are numbered in the order that they're grafted.
  slab = rectangle(100, 400)
  (lower, upper) =
    (Graft { kind: :rib, edge: 1, offset: 34 }, Graft { kind: :rib, edge: 1, offset: 2 })
  grafts = [lower, Graft { kind: :groove, edge: 1, offset: 18 }, upper]
  expect blame_on_wall(slab, grafts, 100.0) == 2
  expect blame_on_wall(slab, grafts, 300.0) == 0
}

test "a wall is put down to a far rib if what's nearer is the body, and to nothing if all of it is" {
  ledge: List<(Int, Int)> = [(0, 0), (100, 0), (100, 400), (160, 400), (160, 450), (0, 450)]
  grafts = [Graft { kind: :groove, edge: 1, offset: 30 }, Graft { kind: :rib, edge: 1, offset: 2 }]
  expect blame_on_wall(ledge, grafts, 360.0) == 1

  channel: List<(Int, Int)> = [
    (0, 0), (160, 0), (160, 50), (100, 50), (100, 150), (160, 150), (160, 200), (0, 200),
  ]
  expect blame_on_wall(channel, [], 100.0) is none
}

// Checks the blame for each trapped face of the body, and counts those that two features shade.
fn expect_nearest_blame(part: Part, degrees: Int) -> Int {
  corners = part.outline.corners().map(Vector.of)
  var contested = 0
  for surface in survey(part, Pull.at(degrees)) {
    if not surface.is_trapped() or part.owners[surface.face.edge] is not none { continue }
    speck = surface.line.at(0.5001) + surface.line.outward() * 0.001
    shading = [degrees, degrees + 180]
      .filter_map(way => first_edge_met(corners, speck, Vector.heading(way)))
      .filter(((edge, _)) => part.owners[edge] is not none)
    (_, nearest) = shading.min_by(((_, gap)) => gap) else panic("no feature shades the face")

    // A wall that's midway between two features may be put down to either.
    expect shading.any(((edge, gap)) => part.owners[edge] == surface.blame and gap < nearest + 0.1)
    if shading.any(((_, gap)) => gap > nearest + 1.0) { contested += 1 }
  }

  contested
}

// Grown parts seldom have a wall between two features, so these have three in a row.
test "a face of the body is put down to the nearest feature that the model runs into" {
  set_time_limit(120s)
  var contested = 0
  for upper in Kind.all {
    for lower in Kind.all {
      places = [(lower, 36), (Kind.notch, 20), (upper, 2)]
      grafts = places.map(((kind, offset)) => Graft { kind, edge: 1, offset })
      part = part_of(rectangle(100, 500), grafts: grafts)
      for degrees in [0, 10, 90, 150] { contested += expect_nearest_blame(part, degrees) }
    }
  }

  expect contested >= 50
}

test "under any pull, the surfaces follow one another all the way round" (degrees: u8) {
  surfaces = survey(first_puzzle().part, Pull.at(degrees))
  for i, surface in surfaces {
    next = surfaces[(i + 1) % surfaces.size]
    expect (surface.line.to - next.line.from).length() < 1e-6
  }
}

test "steel runs into the part just where its face is blocked" (degrees: u8) {
  (part, pull) = (first_puzzle().part, Pull.at(degrees))
  for surface in survey(part, pull) {
    start = steel_beside(surface.line)
    forward = first_hit(part.outline, start, Vector.along(pull, :forward))
    backward = first_hit(part.outline, start, Vector.along(pull, :backward))
    expect (forward is not none) == surface.face.blocked.forward
    expect (backward is not none) == surface.face.blocked.backward
  }
}
