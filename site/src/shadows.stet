// Seen along the pull, every edge of a part casts a shadow on every other. A lane is the strip
// between one whole value of `Pull.across` and the next, and no shadow ends partway across a lane.
import ./geometry { Edge }
import ./outline { Outline, Spot }
import ./pull { Pull, Way }
import ./trap_rule { across, heads_for, is_blocked_at, is_inside }

part proofs/shadows

// It covers the lanes from `low` up to `high`, and blocks the steel that goes this way.
pub data Shadow { low: Int, high: Int, way: Way? }

pub data Blocked { forward: Bool, backward: Bool }

pub fn shadows_on(edge: Edge, outline: Outline, pull: Pull) -> List<Shadow> {
  outline.edges.map(other => {
    Shadow { low: pull.low(other), high: pull.high(other), way: way_to(other, edge, pull) }
  })
}

// Which way to go from `edge` to reach `other`, wherever the two are in line. The answer is the
// same all along them, since edges never cross. If `edge` straddles the line of `other`, then
// `other` is all on one side of `edge`, and can be judged from there.
fn way_to(other: Edge, edge: Edge, pull: Pull) -> Way? {
  (start, end) = (other.side(edge.from), other.side(edge.to))
  if (start < 0 and end > 0) or (start > 0 and end < 0) {
    way_of(-edge.side(other.from), pull.run(edge))
  } else {
    way_of(start + end, pull.run(other))
  }
}

fn way_of(side: Int, run: Int) -> Way? {
  if side == 0 or run == 0 { return none }
  if (side > 0) == (run > 0) { :forward } else { :backward }
}

fn is_in_shadow(shadows: [Shadow], lane: Int, way: Way) -> Bool {
  shadows.any(shadow => shadow.low <= lane < shadow.high and shadow.way == way)
}

// How steel is blocked that needs both of these lanes to be shut before it's stopped.
pub fn blocked_in(shadows: [Shadow], left: Int, right: Int) -> Blocked {
  Blocked {
    forward: is_in_shadow(shadows, left, :forward) and is_in_shadow(shadows, right, :forward),
    backward: is_in_shadow(shadows, left, :backward) and is_in_shadow(shadows, right, :backward),
  }
}

// The first place after `lane` where a shadow begins or ends, or `limit` if that's sooner.
pub fn next_change(shadows: [Shadow], lane: Int, limit: Int) -> Int {
  require lane < limit
  claim lane < result <= limit
  claim every shadow in shadows {
    not lane < shadow.low < result and not lane < shadow.high < result
  }

  claim every other in lane..result {
    blocked_in(shadows, other, other) == blocked_in(shadows, lane, lane)
  }

  var next = limit
  for shadow in shadows {
    if lane < shadow.low < next { next = shadow.low }
    if lane < shadow.high < next { next = shadow.high }
  }

  next
}
