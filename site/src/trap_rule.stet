// What it means for a point of a part to be trapped. None of this runs on the page. It's the rule
// that faces.stet is proved to follow, so it's written a point at a time, as plainly as it can be.
import ./geometry { Edge }
import ./outline { Outline, Spot }
import ./pull { Pull, Way }

part proofs/trap_rule

pub spec fn is_trapped_at(outline: Outline, pull: Pull, spot: Spot) -> Bool {
  is_blocked_at(outline, pull, spot, :forward) and is_blocked_at(outline, pull, spot, :backward)
}

// The part blocks a spot if its outline stands in the way both just to the left of the spot's path
// and just to the right. So steel that only brushes past a corner, or slides along a wall, is free.
pub spec fn is_blocked_at(outline: Outline, pull: Pull, spot: Spot, way: Way) -> Bool {
  (path, weight) = (across(pull, spot), spot.weight())
  is_left_blocked = any other in outline.edges {
    pull.low(other) * weight < path <= pull.high(other) * weight
      and heads_for(pull, spot, way, other)
  }

  is_right_blocked = any other in outline.edges {
    pull.low(other) * weight <= path < pull.high(other) * weight
      and heads_for(pull, spot, way, other)
  }

  is_left_blocked and is_right_blocked
}

// Whether a path from the spot reaches the line of another edge. Each step forward takes the edge's
// run off the spot's distance from that line, so it gets there if the two have the same sign.
pub spec fn heads_for(pull: Pull, spot: Spot, way: Way, other: Edge) -> Bool {
  match way {
    :forward => spot.side_of(other) * pull.run(other) > 0
    :backward => spot.side_of(other) * pull.run(other) < 0
  }
}

// What `Pull.across` gives for the spot, multiplied by its weight.
pub spec fn across(pull: Pull, spot: Spot) -> Int { pull.x * spot.y() - pull.y * spot.x() }

// Whether a spot is on this edge, and isn't one of its corners.
pub spec fn is_inside(spot: Spot, edge: Edge) -> Bool {
  spot.edge == edge and spot.at_start > 0 and spot.at_end > 0
}

// The rule above shares `Pull.across` and its kin with the code. The rest of this file pins it down
// from both sides, with nothing but coordinates, so that a slip in those can't hide in both.

// Whether steel that leaves the spot this way passes through `hit`.
pub spec fn slides_to(spot: Spot, pull: Pull, way: Way, hit: Spot) -> Bool {
  dx = hit.x() * spot.weight() - spot.x() * hit.weight()
  dy = hit.y() * spot.weight() - spot.y() * hit.weight()
  ahead = dx * pull.x + dy * pull.y
  dx * pull.y == dy * pull.x and if way == :forward { ahead > 0 } else { ahead < 0 }
}

// Steel is never let through an edge. If its path cuts across one, it's blocked.
pub proof fn never_lets_steel_through(
  outline: Outline,
  pull: Pull,
  spot: Spot,
  way: Way,
  hit: Spot,
) {
  require spot.is_on_edge() and outline.edges.has(hit.edge) and is_inside(hit, hit.edge)
  require (hit.edge.to.x - hit.edge.from.x) * pull.y != (hit.edge.to.y - hit.edge.from.y) * pull.x
  require slides_to(spot, pull, way, hit)
  claim is_blocked_at(outline, pull, spot, way)

  path_is_within(pull, spot, hit)
  heads_for_what_it_hits(pull, spot, way, hit)
}

// Steel is never stopped by thin air. If it's blocked, its path meets the outline.
pub proof fn never_stops_free_steel(outline: Outline, pull: Pull, spot: Spot, way: Way) {
  require spot.is_on_edge() and is_blocked_at(outline, pull, spot, way)
  claim meets_outline(outline, pull, spot, way)

  prove every other in outline.edges {
    if pull.low(other) * spot.weight() < across(pull, spot) <= pull.high(other) * spot.weight()
        and heads_for(pull, spot, way, other) {
      meets_outline(outline, pull, spot, way)
    }
  } by {
    hits_what_it_heads_for(outline, pull, spot, way, other)
  }
}

pub spec fn meets_outline(outline: Outline, pull: Pull, spot: Spot, way: Way) -> Bool {
  any hit: Spot {
    outline.edges.has(hit.edge) and hit.is_on_edge() and slides_to(spot, pull, way, hit)
  }
}
