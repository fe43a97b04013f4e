part of outline

spec fn are_one_point(a: Spot, b: Spot) -> Bool {
  a.is_on_edge()
    and b.is_on_edge()
    and a.weight() == b.weight()
    and a.x() == b.x()
    and a.y() == b.y()
}

// A point that two edges share is in line with the second.
proof fn blend_is_zero(a: Spot, b: Spot) {
  require are_one_point(a, b)
  claim a.at_start * b.edge.side(a.edge.from) + a.at_end * b.edge.side(a.edge.to) == 0
}

proof fn neighbors_meet_at_their_corner(a: Spot, b: Spot) {
  require are_one_point(a, b)
  require a.edge.to == b.edge.from and a.edge.side(b.edge.to) != 0
  claim a.at_start == 0 and b.at_end == 0

  blend_is_zero(a, b)
  blend_is_zero(b, a)
}

proof fn blend_is_between(spot: Spot, start: Int, end: Int) {
  require spot.is_on_edge()

  spec blend = spot.at_start * start + spot.at_end * end
  claim min(start, end) * spot.weight() <= blend <= max(start, end) * spot.weight()
}

proof fn edges_that_meet_are_not_apart(a: Spot, b: Spot) {
  require are_one_point(a, b)
  claim not are_apart(a.edge, b.edge)

  blend_is_zero(a, b)
  blend_is_zero(b, a)
  blend_is_between(a, a.edge.from.x, a.edge.to.x)
  blend_is_between(a, a.edge.from.y, a.edge.to.y)
  blend_is_between(b, b.edge.from.x, b.edge.to.x)
  blend_is_between(b, b.edge.from.y, b.edge.to.y)
}
