import ./geometry { points }
import ./model { is_in_plastic }
import ./vector { Line, Vector }

fn is_accepted(corners: [(Int, Int)]) -> Bool { Outline.through(points(corners)) is not none }

test "an outline joins its corners in order, and the last to the first" {
  corners = points([(0, 0), (4, 0), (0, 3)])
  outline = Outline.through(corners) else panic("a triangle is an outline")
  expect outline.corners() == corners
  expect outline.edges.map(edge => edge.to) == points([(4, 0), (0, 3), (0, 0)])
}

test "a channel is accepted, though the tops of its walls are in line" {
  expect is_accepted([(0, 0), (1, 0), (1, 2), (3, 2), (3, 0), (4, 0), (4, 3), (0, 3)])
}

test "a bow tie is refused, even if its larger loop runs clockwise" {
  expect not is_accepted([(0, 0), (4, 4), (4, 0), (0, 4)])
  expect not is_accepted([(0, 0), (4, 4), (4, 2), (0, 8)])
}

test "an outline that runs counterclockwise is refused" {
  expect not is_accepted([(0, 0), (0, 3), (4, 0)])
  expect not is_accepted([(10, 10), (10, 13), (14, 13), (14, 10), (12, 12)])
}

// Each number is a corner on a grid of 3 by 3, which is kept away from the origin.
fn corners_numbered(number: Int, count: Size) -> List<Point> {
  List.filled_by(count, i => number / 9.pow(i) % 9).map(n => Point { x: 20 + n % 3, y: n / 3 - 7 })
}

test "on a small grid, outward from every edge is out of the plastic, and inward is into it" {
  var accepted = 0
  for number in 0..9.pow(5) {
    corners = corners_numbered(number, 5)
    outline = Outline.through(corners) else continue
    accepted += 1
    expect Outline.through(corners.reversed()) is none
    for line in outline.edges.map(Line.of) {
      step = line.outward() * 0.01
      expect not is_in_plastic(corners.map(Vector.of), line.at(0.47) + step)
      expect is_in_plastic(corners.map(Vector.of), line.at(0.47) - step)
    }
  }

  expect accepted > 500
}

test "a notch that just touches the far side is refused, and one that stops short isn't" {
  expect not is_accepted([(0, 0), (2, 4), (4, 0), (5, 4), (-1, 4)])
  expect is_accepted([(0, 0), (2, 3), (4, 0), (5, 4), (-1, 4)])
}

test "an outline needs three real corners" {
  expect not is_accepted([])
  expect not is_accepted([(0, 0), (4, 0)])
  expect not is_accepted([(0, 0), (4, 0), (2, 0)])
  expect not is_accepted([(0, 0), (4, 0), (4, 0), (0, 3)])
}

// On a grid of 3 by 3, edges can only meet at sixtieths of their length, or at eighths, and a walk
// in steps of 1/120 visits all of those.
fn walk(edge: Edge) -> Set<(Int, Int)> {
  (from, to) = (edge.from, edge.to)
  Set.of(List.filled_by(121, n => (from.x * (120 - n) + to.x * n, from.y * (120 - n) + to.y * n)))
}

test "on a small grid, edges are apart exactly when walks along them never meet" {
  grid = List.filled_by(9, n => Point { x: n % 3, y: n / 3 })
  edges = grid.flat_map(from => grid.filter(to => to != from).map(to => Edge { from, to }))
  walks = edges.map(walk)
  for i, a in edges {
    for j, b in edges {
      var do_meet = false
      for point in walks[i] { do_meet = do_meet or walks[j].has(point) }
      expect are_apart(a, b) == not do_meet
    }
  }
}
