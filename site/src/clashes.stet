// Whether the steel beside a face can leave in a direction of its own. The face was split for the
// mold's `pull`, and is looked at here along another direction, `toward`.
import ./faces { Face }
import ./geometry { Edge }
import ./outline { Outline, Spot }
import ./pull { Pull, Way }
import ./shadows { blocked_in, shadows_on }
import ./trap_rule { is_blocked_at, is_inside }

// The part is in the way of the steel at some point between the face's ends.
pub spec fn is_obstructed(face: Face, outline: Outline, pull: Pull, toward: Pull) -> Bool {
  face.edge < outline.edges.size and any spot: Spot {
    is_inside(spot, outline.edges[face.edge])
      and face.surrounds(pull, spot)
      and is_blocked_at(outline, toward, spot, :forward)
  }
}

// The most lanes of the face's steel that any one edge stands in, which is 0 if its way is clear.
pub fn clash(face: Face, outline: Outline, pull: Pull, toward: Pull) -> Int {
  claim result >= 0
  claim if face.lies_on(outline, pull) {
    (result > 0) == is_obstructed(face, outline, pull, toward)
  }

  edge = outline.edges[face.edge]
  shadows = shadows_on(edge, outline, toward)
  if toward.run(edge) == 0 {
    wall = toward.low(edge)
    return if blocked_in(shadows, wall - 1, wall).forward { 1 } else { 0 }
  }

  (low, high) = lanes_of(face, edge, pull, toward)
  var widest = 0
  for shadow in shadows {
    if shadow.way == Way.forward {
      widest = max(widest, min(high, shadow.high) - max(low, shadow.low))
    }
  }

  widest
}

// The lanes that the face reaches into, from the first up to just past the last. Its ends may fall
// partway across a lane, but no shadow's do, so taking whole lanes changes no verdict.
fn lanes_of(face: Face, edge: Edge, pull: Pull, toward: Pull) -> (Int, Int) {
  whole = pull.run(edge).abs()
  if whole == 0 { return (toward.low(edge), toward.high(edge)) }

  (a, b) = (seen_at(face.low, edge, pull, toward), seen_at(face.high, edge, pull, toward))
  (min(a, b).floor_div(whole), max(a, b).ceil_div(whole))
}

// What `toward.across` gives where the edge has this value of `pull.across`. It's multiplied by the
// edge's width across the pull, so that it stays whole.
fn seen_at(across: Int, edge: Edge, pull: Pull, toward: Pull) -> Int {
  toward.across(edge.from) * pull.run(edge).abs()
    + toward.run(edge) * (across - pull.across(edge.from)).abs()
}
