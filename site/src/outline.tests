import ./geometry { points }

fn is_accepted(corners: [(Int, Int)]) -> Bool { Outline.through(points(corners)) is not none }

test "an outline joins its corners in order, and the last to the first" {
  corners = points([(0, 0), (4, 0), (0, 3)])
  outline = Outline.through(corners) else panic("a triangle is an outline")
  expect outline.corners() == corners
  expect outline.edges.map(edge => edge.to) == points([(4, 0), (0, 3), (0, 0)])
}

test "a channel is accepted, though the tops of its walls are in line" {
  expect is_accepted([(0, 0), (1, 0), (1, 2), (3, 2), (3, 0), (4, 0), (4, 3), (0, 3)])
}

test "a bow tie is refused" { expect not is_accepted([(0, 0), (4, 4), (4, 0), (0, 4)]) }

test "a notch that just touches the far side is refused, and one that stops short isn't" {
  expect not is_accepted([(0, 0), (2, 4), (4, 0), (5, 4), (-1, 4)])
  expect is_accepted([(0, 0), (2, 3), (4, 0), (5, 4), (-1, 4)])
}

test "an outline needs three real corners" {
  expect not is_accepted([])
  expect not is_accepted([(0, 0), (4, 0)])
  expect not is_accepted([(0, 0), (4, 0), (2, 0)])
  expect not is_accepted([(0, 0), (4, 0), (4, 0), (0, 3)])
}

// On a grid of 3 by 3, edges can only meet at sixtieths of their length, or at eighths, and a walk
// in steps of 1/120 visits all of those.
fn walk(edge: Edge) -> Set<(Int, Int)> {
  (from, to) = (edge.from, edge.to)
  Set.of(List.filled_by(121, n => (from.x * (120 - n) + to.x * n, from.y * (120 - n) + to.y * n)))
}

test "on a small grid, edges are apart exactly when walks along them never meet" {
  grid = List.filled_by(9, n => Point { x: n % 3, y: n / 3 })
  edges = grid.flat_map(from => grid.filter(to => to != from).map(to => Edge { from, to }))
  walks = edges.map(walk)
  for i, a in edges {
    for j, b in edges {
      var do_meet = false
      for point in walks[i] { do_meet = do_meet or walks[j].has(point) }
      expect are_apart(a, b) == not do_meet
    }
  }
}
