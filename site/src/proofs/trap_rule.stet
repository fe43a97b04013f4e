part of trap_rule

spec fn are_in_line(pull: Pull, spot: Spot, hit: Spot) -> Bool {
  across(pull, hit) * spot.weight() == across(pull, spot) * hit.weight()
}

spec fn lead(pull: Pull, spot: Spot, hit: Spot) -> Int {
  (hit.x() * spot.weight() - spot.x() * hit.weight()) * pull.x
    + (hit.y() * spot.weight() - spot.y() * hit.weight()) * pull.y
}

proof fn blend_is_strictly_between(low: Int, high: Int, a: Int, b: Int, path: Int, weight: Int) {
  require low < high and a > 0 and b > 0 and weight > 0
  require (a * low + b * high) * weight == path * (a + b)
  claim low * weight < path < high * weight
}

proof fn path_is_within(pull: Pull, spot: Spot, hit: Spot) {
  require spot.is_on_edge() and is_inside(hit, hit.edge)
  require pull.run(hit.edge) != 0 and are_in_line(pull, spot, hit)

  spec (path, weight) = (across(pull, spot), spot.weight())
  claim pull.low(hit.edge) * weight < path < pull.high(hit.edge) * weight

  spec (from, to) = (pull.across(hit.edge.from), pull.across(hit.edge.to))
  if from < to {
    blend_is_strictly_between(from, to, hit.at_start, hit.at_end, path, weight)
  } else {
    blend_is_strictly_between(to, from, hit.at_end, hit.at_start, path, weight)
  }
}

// The gap to an edge's line is in proportion to how far ahead the path meets it.
proof fn side_follows_lead(pull: Pull, spot: Spot, hit: Spot) {
  require are_in_line(pull, spot, hit)
  claim spot.side_of(hit.edge) * (hit.weight() * (pull.x * pull.x + pull.y * pull.y))
    == lead(pull, spot, hit) * pull.run(hit.edge)
}

proof fn signs_agree(side: Int, scale: Int, ahead: Int, run: Int) {
  require scale > 0 and run != 0 and side * scale == ahead * run
  claim (side * run > 0) == (ahead > 0) and (side * run < 0) == (ahead < 0)
}

proof fn heads_for_what_it_hits(pull: Pull, spot: Spot, way: Way, hit: Spot) {
  require hit.is_on_edge() and pull.run(hit.edge) != 0 and are_in_line(pull, spot, hit)
  claim heads_for(pull, spot, way, hit.edge) == slides_to(spot, pull, way, hit)

  spec scale = hit.weight() * (pull.x * pull.x + pull.y * pull.y)
  side_follows_lead(pull, spot, hit)
  signs_agree(spot.side_of(hit.edge), scale, lead(pull, spot, hit), pull.run(hit.edge))
}

proof fn hits_what_it_heads_for(outline: Outline, pull: Pull, spot: Spot, way: Way, other: Edge) {
  require spot.is_on_edge() and outline.edges.has(other) and heads_for(pull, spot, way, other)
  require pull.low(other) * spot.weight() < across(pull, spot) <= pull.high(other) * spot.weight()
  claim meets_outline(outline, pull, spot, way)

  spec hit = Spot {
    edge: other,
    at_start: (pull.across(other.to) * spot.weight() - across(pull, spot)).abs(),
    at_end: (pull.across(other.from) * spot.weight() - across(pull, spot)).abs(),
  }

  heads_for_what_it_hits(pull, spot, way, hit)
}
