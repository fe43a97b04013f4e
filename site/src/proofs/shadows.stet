part of shadows

// A spot's distance from a line is the same blend of its ends' distances.
proof fn side_is_a_blend(spot: Spot, other: Edge) {
  claim spot.side_of(other)
    == spot.at_start * other.side(spot.edge.from) + spot.at_end * other.side(spot.edge.to)
}

// No edge passes through the inside of another.
proof fn edges_do_not_pierce(outline: Outline, i: Size, j: Size) {
  require i < outline.edges.size and j < outline.edges.size
  claim does_not_pierce(outline.edges[j], outline.edges[i])
}

spec fn straddles(edge: Edge, other: Edge) -> Bool {
  (start, end) = (other.side(edge.from), other.side(edge.to))
  (start < 0 and end > 0) or (start > 0 and end < 0)
}

spec fn does_not_pierce(other: Edge, edge: Edge) -> Bool {
  not straddles(edge, other) or edge.has_to_one_side(other)
}

// Where a path meets another edge, the gap can be measured from either of its ends.
proof fn gap_is_mutual(pull: Pull, spot: Spot, other: Edge) {
  spec to_end = pull.across(other.to) * spot.weight() - across(pull, spot)
  spec from_start = across(pull, spot) - pull.across(other.from) * spot.weight()
  claim to_end * spot.edge.side(other.from) + from_start * spot.edge.side(other.to)
    == -spot.side_of(other) * pull.run(spot.edge)
}

spec fn sign(n: Int) -> Int {
  if n > 0 { 1 } else if n < 0 { -1 } else { 0 }
}

proof fn sign_of_product(a: Int, b: Int) {
  claim sign(a * b) == if b > 0 { sign(a) } else if b < 0 { -sign(a) } else { 0 }
}

// `way_to` is right for every spot of the edge that's in line with the other.
proof fn way_is_right(pull: Pull, spot: Spot, other: Edge, way: Way) {
  require is_inside(spot, spot.edge) and does_not_pierce(other, spot.edge)
  require pull.run(other) != 0
  require pull.low(other) * spot.weight() <= across(pull, spot) <= pull.high(other) * spot.weight()
  claim heads_for(pull, spot, way, other) == (way_to(other, spot.edge, pull) == way)

  sign_of_product(spot.side_of(other), pull.run(other))
  if straddles(spot.edge, other) {
    spec to_end = pull.across(other.to) * spot.weight() - across(pull, spot)
    spec from_start = across(pull, spot) - pull.across(other.from) * spot.weight()
    gap_is_mutual(pull, spot, other)
    sign_of_product(spot.weight(), pull.run(other))
    sign_of_product(to_end, spot.edge.side(other.from))
    sign_of_product(from_start, spot.edge.side(other.to))
    sign_of_product(spot.side_of(other), pull.run(spot.edge))
  } else {
    side_is_a_blend(spot, other)
  }
}

// The shadows in the lanes on each side of a spot's path say just how the rule blocks that spot.
pub proof fn lanes_decide(
  outline: Outline,
  pull: Pull,
  i: Size,
  spot: Spot,
  left: Int,
  right: Int,
) {
  require i < outline.edges.size and is_inside(spot, outline.edges[i])
  require left * spot.weight() < across(pull, spot) <= (left + 1) * spot.weight()
  require right * spot.weight() <= across(pull, spot) < (right + 1) * spot.weight()

  spec blocked = blocked_in(shadows_on(spot.edge, outline, pull), left, right)
  claim blocked.forward == is_blocked_at(outline, pull, spot, :forward)
  claim blocked.backward == is_blocked_at(outline, pull, spot, :backward)

  spec shadows = shadows_on(spot.edge, outline, pull)
  prove every j in 0..outline.edges.size {
    agrees(shadows[j], outline.edges[j], pull, spot, left, right)
  } by {
    edges_do_not_pierce(outline, i, j)
    shadow_agrees(shadows[j], outline.edges[j], pull, spot, left, right)
  }
}

// What one shadow says about the two lanes is what the rule says about the edge that casts it.
spec fn agrees(shadow: Shadow, other: Edge, pull: Pull, spot: Spot, left: Int, right: Int) -> Bool {
  (path, weight) = (across(pull, spot), spot.weight())
  covers_left = pull.low(other) * weight < path <= pull.high(other) * weight
  covers_right = pull.low(other) * weight <= path < pull.high(other) * weight
  covers_left == (shadow.low <= left < shadow.high)
    and covers_right == (shadow.low <= right < shadow.high)
    and if covers_left or covers_right {
      heads_for(pull, spot, :forward, other) == (shadow.way == Way.forward)
        and heads_for(pull, spot, :backward, other) == (shadow.way == Way.backward)
    }
}

proof fn shadow_agrees(shadow: Shadow, other: Edge, pull: Pull, spot: Spot, left: Int, right: Int) {
  require is_inside(spot, spot.edge) and does_not_pierce(other, spot.edge)
  require left * spot.weight() < across(pull, spot) <= (left + 1) * spot.weight()
  require right * spot.weight() <= across(pull, spot) < (right + 1) * spot.weight()
  require shadow.low == pull.low(other) and shadow.high == pull.high(other)
  require shadow.way == way_to(other, spot.edge, pull)
  claim agrees(shadow, other, pull, spot, left, right)

  spec (path, weight) = (across(pull, spot), spot.weight())
  if shadow.low < shadow.high and shadow.low * weight <= path <= shadow.high * weight {
    // The same argument covers each half of the mold.
    way_is_right(pull, spot, other, :forward)
    way_is_right(pull, spot, other, :backward)
  }
}

pub proof fn lanes_compare(bound: Int, path: Int, weight: Int, left: Int, right: Int) {
  require weight > 0
  require left * weight < path <= (left + 1) * weight
  require right * weight <= path < (right + 1) * weight
  claim (bound * weight < path) == (bound <= left)
  claim (bound * weight <= path) == (bound <= right)
}
