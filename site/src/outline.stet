// The outline of a part's cross section. The only way to get an Outline is to pass the check in
// `Outline.through`, so every one that the page holds is closed, runs clockwise and never crosses
// itself.
import ./geometry { Edge, Point, are_apart }

part proofs/outline

pub type Outline { pub readonly edges: List<Edge> }
  claim is_closed(@edges)
  claim is_simple(@edges)
  claim is_clockwise(@edges)

// Each edge ends where the next begins, and the last ends where the first begins.
pub spec fn is_closed(edges: [Edge]) -> Bool {
  edges.size >= 3 and every i in 0..edges.size {
    every j in 0..edges.size {
      if follows(i, j, edges.size) { edges[i].to == edges[j].from }
    }
  }
}

pub spec fn is_simple(edges: [Edge]) -> Bool {
  every j in 0..edges.size {
    every i in 0..j { keep_clear(edges, i, j) }
  }
}

// The area inside the outline, by the shoelace formula, comes out positive. With y pointing down,
// that puts the plastic to the right of every edge.
pub spec fn is_clockwise(edges: [Edge]) -> Bool {
  edges.sum(edge => edge.from.x * edge.to.y - edge.from.y * edge.to.x) > 0
}

// Whether edge `j` comes straight after edge `i`, in a ring of `count`.
pub fn follows(i: Size, j: Size, count: Size) -> Bool { j == i + 1 or (j == 0 and i + 1 == count) }

// Neighbors have to turn at their corner, so that neither runs back along the other. Any other two
// edges mustn't touch at all.
fn keep_clear(edges: [Edge], i: Size, j: Size) -> Bool {
  require i < j < edges.size

  if follows(i, j, edges.size) { return edges[i].side(edges[j].to) != 0 }
  if follows(j, i, edges.size) { return edges[j].side(edges[i].to) != 0 }
  are_apart(edges[i], edges[j])
}

// Joins the corners in order, and the last to the first. Returns none if that outline would touch
// itself, if it doesn't turn at every corner, or if it runs counterclockwise.
pub fn Outline.through(corners: [Point]) -> Outline? {
  claim if result is some(outline) { outline.edges.map(edge => edge.from) == corners }

  if corners.size < 3 { return none }
  edges = List.filled_by(corners.size, i => {
    Edge { from: corners[i], to: corners[if i + 1 == corners.size { 0 } else { i + 1 }] }
  })

  for j in 0..edges.size {
    for i in 0..j {
      if not keep_clear(edges, i, j) { return none }
    }
  }

  origin = Point { x: 0, y: 0 }
  if edges.sum(edge => edge.side(origin)) <= 0 { return none }
  Outline { edges }
}

pub fn Outline.corners(self) -> List<Point> { @edges.map(edge => edge.from) }

// A point of an edge, given as the balance of a weight at each of its ends. Equal weights give the
// middle. Weights have no limit, so this names every point whose coordinates are fractions.
pub spec data Spot { edge: Edge, at_start: Int, at_end: Int }

pub spec fn Spot.is_on_edge(self) -> Bool { @at_start >= 0 and @at_end >= 0 and @weight() > 0 }
pub spec fn Spot.weight(self) -> Int { @at_start + @at_end }

// The spot's coordinates, multiplied by its weight so that they stay whole.
pub spec fn Spot.x(self) -> Int { @at_start * @edge.from.x + @at_end * @edge.to.x }
pub spec fn Spot.y(self) -> Int { @at_start * @edge.from.y + @at_end * @edge.to.y }

// What `Edge.side` gives for the spot, multiplied by its weight.
pub spec fn Spot.side_of(self, other: Edge) -> Int {
  (other.to.x - other.from.x) * (@y() - other.from.y * @weight())
    - (other.to.y - other.from.y) * (@x() - other.from.x * @weight())
}

// The rule in plain terms, which doesn't depend on how it's checked: if two edges have a point in
// common, then they're neighbors, and that point is the corner between them. Any two fractions can
// be given one denominator, so asking for equal weights leaves nothing out.
pub proof fn never_crosses_itself(outline: Outline, i: Size, j: Size, a: Spot, b: Spot) {
  require i < j < outline.edges.size
  require a.edge == outline.edges[i] and a.is_on_edge()
  require b.edge == outline.edges[j] and b.is_on_edge()
  require a.weight() == b.weight() and a.x() == b.x() and a.y() == b.y()

  spec count = outline.edges.size
  claim (follows(i, j, count) and a.at_start == 0 and b.at_end == 0)
    or (follows(j, i, count) and b.at_start == 0 and a.at_end == 0)

  if follows(i, j, count) {
    neighbors_meet_at_their_corner(a, b)
  } else if follows(j, i, count) {
    neighbors_meet_at_their_corner(b, a)
  } else {
    edges_that_meet_are_not_apart(a, b)
  }
}
