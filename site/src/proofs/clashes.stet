part of clashes

import ../shadows { lanes_decide }
import ../trap_rule { across }

// The shadow blocks the way forward in one of the lanes from `low` up to `high`.
spec fn shuts(shadow: Shadow, low: Int, high: Int) -> Bool {
  shadow.way == Way.forward and max(low, shadow.low) < min(high, shadow.high)
}

spec fn Stretch.holds(self, spot: Spot) -> Bool {
  @near * spot.weight() < spot.at_end * @whole < @far * spot.weight()
}

proof fn across_is_a_blend(pull: Pull, spot: Spot) {
  claim across(pull, spot)
    == pull.across(spot.edge.from) * spot.weight() + pull.run(spot.edge) * spot.at_end
}

proof fn scaling_keeps_order(a: Int, b: Int, scale: Int) {
  require scale > 0
  claim (a < b) == (a * scale < b * scale)
}

// A face and its stretch have the same spots.
proof fn stretch_is_the_face(face: Face, outline: Outline, pull: Pull, spot: Spot) {
  require face.lies_on(outline, pull) and spot.edge == outline.edges[face.edge]
  require spot.weight() > 0

  spec stretch = stretch_of(face, spot.edge, pull)
  claim stretch.holds(spot) == (is_inside(spot, spot.edge) and face.surrounds(pull, spot))

  across_is_a_blend(pull, spot)

  // A stretch stays within its edge, so its spots are clear of both corners.
  prove 0 <= stretch.near * spot.weight()
  prove stretch.far * spot.weight() <= stretch.whole * spot.weight()
  scaling_keeps_order(0, spot.at_end, stretch.whole)
  scaling_keeps_order(spot.at_end, spot.weight(), stretch.whole)
}

// So do a stretch and the band between its ends, seen along another direction.
proof fn ends_bound_the_stretch(stretch: Stretch, toward: Pull, spot: Spot) {
  require toward.run(spot.edge) != 0

  spec ends = stretch.ends(spot.edge, toward)
  claim stretch.holds(spot)
    == (ends.0 * spot.weight() < across(toward, spot) * stretch.whole < ends.1 * spot.weight())

  spec (run, place) = (toward.run(spot.edge), spot.at_end * stretch.whole)
  scaling_keeps_order(stretch.near * spot.weight(), place, run.abs())
  scaling_keeps_order(place, stretch.far * spot.weight(), run.abs())
}

// If one fraction is less than another, the first rounds down to less than the second rounds up to.
proof fn rounding_keeps_order(a: Int, a_over: Int, b: Int, b_over: Int, down: Int, up: Int) {
  require a_over > 0 and b_over > 0 and a * b_over < b * a_over
  require down * a_over <= a and b <= up * b_over
  claim down < up
}

// What `clash` looks for.
spec fn has_shut_lane(face: Face, outline: Outline, pull: Pull, toward: Pull) -> Bool {
  if face.edge >= outline.edges.size { return false }
  edge = outline.edges[face.edge]
  shadows = shadows_on(edge, outline, toward)
  if toward.run(edge) == 0 {
    return blocked_in(shadows, toward.low(edge) - 1, toward.low(edge)).forward
  }

  (low, high) = stretch_of(face, edge, pull).lanes(edge, toward)
  any it in shadows { shuts(it, low, high) }
}

proof fn blocked_spot_shuts_a_lane(
  face: Face,
  outline: Outline,
  pull: Pull,
  toward: Pull,
  spot: Spot,
) {
  require face.lies_on(outline, pull) and is_inside(spot, outline.edges[face.edge])
  require face.surrounds(pull, spot) and is_blocked_at(outline, toward, spot, :forward)
  claim has_shut_lane(face, outline, pull, toward)

  spec (path, weight) = (across(toward, spot), spot.weight())
  if toward.run(spot.edge) == 0 {
    lanes_decide(outline, toward, face.edge, spot, toward.low(spot.edge) - 1, toward.low(spot.edge))
  } else {
    spec stretch = stretch_of(face, spot.edge, pull)
    spec (first, last) = stretch.ends(spot.edge, toward)
    spec (low, high) = stretch.lanes(spot.edge, toward)
    spec lane = path.floor_div(weight)
    stretch_is_the_face(face, outline, pull, spot)
    ends_bound_the_stretch(stretch, toward, spot)
    rounding_keeps_order(first, stretch.whole, path, weight, low, lane + 1)
    rounding_keeps_order(path, weight, last, stretch.whole, lane, high)

    spec left = (path - 1).floor_div(weight)
    prove lane - 1 <= left <= lane
    lanes_decide(outline, toward, face.edge, spot, left, lane)
  }
}

// All of a wall is blocked alike, so the middle of the face shows it.
proof fn shut_wall_is_obstructed(face: Face, outline: Outline, pull: Pull, toward: Pull) {
  require face.lies_on(outline, pull) and toward.run(outline.edges[face.edge]) == 0
  require has_shut_lane(face, outline, pull, toward)
  claim is_obstructed(face, outline, pull, toward)

  spec edge = outline.edges[face.edge]
  spec stretch = stretch_of(face, edge, pull)
  spec at_end = stretch.near + stretch.far
  spec spot = Spot { edge, at_start: 2 * stretch.whole - at_end, at_end }
  prove stretch.holds(spot)
  stretch_is_the_face(face, outline, pull, spot)
  lanes_decide(outline, toward, face.edge, spot, toward.low(edge) - 1, toward.low(edge))
}

// The spot whose `toward.across` is `twice` divided by `2 * whole`.
spec fn spot_at(edge: Edge, toward: Pull, twice: Int, whole: Int) -> Spot {
  gone = twice - 2 * whole * toward.across(edge.from)
  at_end = if toward.run(edge) > 0 { gone } else { -gone }
  Spot { edge, at_start: 2 * whole * toward.run(edge).abs() - at_end, at_end }
}

proof fn spot_is_between(edge: Edge, toward: Pull, twice: Int, whole: Int, low: Int, high: Int) {
  require toward.run(edge) != 0 and whole > 0 and 2 * low < twice < 2 * high

  spec spot = spot_at(edge, toward, twice, whole)
  claim spot.weight() > 0
  claim low * spot.weight() < across(toward, spot) * whole < high * spot.weight()

  spec width = toward.run(edge).abs()
  prove across(toward, spot) == twice * width

  // The same argument covers each bound.
  scaling_keeps_order(2 * low, twice, whole * width)
  scaling_keeps_order(twice, 2 * high, whole * width)
}

// The middle of what the face has of a lane is blocked if the lane is.
proof fn shut_lane_is_obstructed(
  face: Face,
  outline: Outline,
  pull: Pull,
  toward: Pull,
  lane: Int,
) {
  require face.lies_on(outline, pull)

  spec edge = outline.edges[face.edge]
  spec stretch = stretch_of(face, edge, pull)

  require toward.run(edge) != 0
  require stretch.lanes(edge, toward).0 <= lane < stretch.lanes(edge, toward).1
  require blocked_in(shadows_on(edge, outline, toward), lane, lane).forward

  claim is_obstructed(face, outline, pull, toward)

  spec ((first, last), whole) = (stretch.ends(edge, toward), stretch.whole)
  prove first < last and first < (lane + 1) * whole and lane * whole < last

  spec twice = max(first, lane * whole) + min(last, (lane + 1) * whole)
  spec spot = spot_at(edge, toward, twice, whole)
  spot_is_between(edge, toward, twice, whole, first, last)
  ends_bound_the_stretch(stretch, toward, spot)
  stretch_is_the_face(face, outline, pull, spot)

  spot_is_between(edge, toward, twice, whole, lane * whole, (lane + 1) * whole)
  lanes_decide(outline, toward, face.edge, spot, lane, lane)
}

proof fn lanes_give_the_rule(face: Face, outline: Outline, pull: Pull, toward: Pull) {
  require face.lies_on(outline, pull)
  claim has_shut_lane(face, outline, pull, toward) == is_obstructed(face, outline, pull, toward)

  spec edge = outline.edges[face.edge]
  prove every spot: Spot {
    if is_inside(spot, edge)
        and face.surrounds(pull, spot)
        and is_blocked_at(outline, toward, spot, :forward) {
      has_shut_lane(face, outline, pull, toward)
    }
  } by {
    blocked_spot_shuts_a_lane(face, outline, pull, toward, spot)
  }

  if toward.run(edge) != 0 {
    spec (low, high) = stretch_of(face, edge, pull).lanes(edge, toward)
    prove every it in shadows_on(edge, outline, toward) {
      if shuts(it, low, high) { is_obstructed(face, outline, pull, toward) }
    } by {
      shut_lane_is_obstructed(face, outline, pull, toward, max(low, it.low))
    }
  } else if has_shut_lane(face, outline, pull, toward) {
    shut_wall_is_obstructed(face, outline, pull, toward)
  }
}
