// What it means for a point of a part to be trapped. None of this runs on the page. It's the rule
// that faces.stet is proved to follow, so it's written a point at a time, as plainly as it can be.
import ./geometry { Edge }
import ./outline { Outline, Spot }
import ./pull { Pull, Way }

pub spec fn is_trapped_at(outline: Outline, pull: Pull, spot: Spot) -> Bool {
  is_blocked_at(outline, pull, spot, :forward) and is_blocked_at(outline, pull, spot, :backward)
}

// The part blocks a spot if its outline stands in the way both just to the left of the spot's path
// and just to the right. So steel that only brushes past a corner, or slides along a wall, is free.
pub spec fn is_blocked_at(outline: Outline, pull: Pull, spot: Spot, way: Way) -> Bool {
  (path, weight) = (across(pull, spot), spot.weight())
  is_left_blocked = any other in outline.edges {
    pull.low(other) * weight < path <= pull.high(other) * weight
      and heads_for(pull, spot, way, other)
  }

  is_right_blocked = any other in outline.edges {
    pull.low(other) * weight <= path < pull.high(other) * weight
      and heads_for(pull, spot, way, other)
  }

  is_left_blocked and is_right_blocked
}

// Whether a path from the spot reaches the line of another edge. Each step forward takes the edge's
// run off the spot's distance from that line, so it gets there if the two have the same sign.
pub spec fn heads_for(pull: Pull, spot: Spot, way: Way, other: Edge) -> Bool {
  match way {
    :forward => spot.side_of(other) * pull.run(other) > 0
    :backward => spot.side_of(other) * pull.run(other) < 0
  }
}

// What `Pull.across` gives for the spot, multiplied by its weight.
pub spec fn across(pull: Pull, spot: Spot) -> Int { pull.x * spot.y() - pull.y * spot.x() }

// Whether a spot is on this edge, and isn't one of its corners.
pub spec fn is_inside(spot: Spot, edge: Edge) -> Bool {
  spot.edge == edge and spot.at_start > 0 and spot.at_end > 0
}
