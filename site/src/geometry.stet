// Points and edges on a grid of whole numbers, with y pointing down. Nothing here rounds, so a
// corner that is exactly in line with an edge is always found to be.

// Far more than any part needs. It keeps every product of coordinates from overflowing.
pub type Coordinate = Int where -10_000 <= it <= 10_000

pub data Point { x: Coordinate, y: Coordinate }
pub data Edge { from: Point, to: Point }

pub fn points(pairs: [(Int, Int)]) -> List<Point> { pairs.map(((x, y)) => Point { x, y }) }

// Positive if the point is to the right of someone walking along the edge, negative if it's to the
// left, and 0 if it's in line. Its size is in proportion to the point's distance from that line.
pub fn Edge.side(self, point: Point) -> Int {
  (@to.x - @from.x) * (point.y - @from.y) - (@to.y - @from.y) * (point.x - @from.x)
}

// Whether all of the other edge is on one side of this one's line, without touching it.
pub fn Edge.has_to_one_side(self, other: Edge) -> Bool {
  (@side(other.from) > 0 and @side(other.to) > 0) or (@side(other.from) < 0 and @side(other.to) < 0)
}

pub fn Edge.is_in_line_with(self, other: Edge) -> Bool {
  @side(other.from) == 0 and @side(other.to) == 0
}

// Whether two edges have no point in common.
pub fn are_apart(a: Edge, b: Edge) -> Bool {
  if a.has_to_one_side(b) or b.has_to_one_side(a) { return true }
  a.is_in_line_with(b) and b.is_in_line_with(a) and (is_beyond(a, b) or is_beyond(b, a))
}

// Whether all of `a` is to the right of `b`, or all of it is below.
fn is_beyond(a: Edge, b: Edge) -> Bool {
  min(a.from.x, a.to.x) > max(b.from.x, b.to.x) or min(a.from.y, a.to.y) > max(b.from.y, b.to.y)
}
