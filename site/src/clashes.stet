// Whether the steel beside a face can leave in a direction of its own. The face was split for the
// mold's `pull`, and is looked at here along another direction, `toward`.
import ./faces { Face }
import ./geometry { Edge }
import ./outline { Outline, Spot }
import ./pull { Pull, Way }
import ./shadows { Shadow, blocked_in, shadows_on }
import ./trap_rule { is_blocked_at, is_inside }

part proofs/clashes

// The part is in the way of the steel at some point between the face's ends.
pub spec fn is_obstructed(face: Face, outline: Outline, pull: Pull, toward: Pull) -> Bool {
  face.edge < outline.edges.size and any spot: Spot {
    is_inside(spot, outline.edges[face.edge])
      and face.surrounds(pull, spot)
      and is_blocked_at(outline, toward, spot, :forward)
  }
}

// The most lanes of the face's steel that any one edge stands in, which is 0 if its way is clear.
pub fn clash(face: Face, outline: Outline, pull: Pull, toward: Pull) -> Int {
  claim result >= 0
  claim if face.lies_on(outline, pull) {
    (result > 0) == is_obstructed(face, outline, pull, toward)
  }

  edge = outline.edges[face.edge]
  shadows = shadows_on(edge, outline, toward)
  proof if face.lies_on(outline, pull) { lanes_give_the_rule(face, outline, pull, toward) }
  if toward.run(edge) == 0 {
    wall = toward.low(edge)
    return if blocked_in(shadows, wall - 1, wall).forward { 1 } else { 0 }
  }

  (low, high) = stretch_of(face, edge, pull).lanes(edge, toward)
  widest_shadow(shadows, low, high)
}

fn widest_shadow(shadows: [Shadow], low: Int, high: Int) -> Int {
  claim result >= 0 and (result > 0) == any it in shadows { shuts(it, low, high) }

  var widest = 0
  for shadow in shadows {
    if shadow.way == Way.forward {
      widest = max(widest, min(high, shadow.high) - max(low, shadow.low))
    }
  }

  widest
}

// A face runs from `near / whole` to `far / whole` of the way along its edge. No edge on the grid
// is more than 400 million lanes wide.
data Stretch { near: Int, far: Int, whole: Int } where 0 <= near < far <= whole <= 400_000_000

fn stretch_of(face: Face, edge: Edge, pull: Pull) -> Stretch {
  (start, run) = (pull.across(edge.from), pull.run(edge))
  if run == 0 { return Stretch { near: 0, far: 1, whole: 1 } }
  if run > 0 {
    return Stretch { near: face.low - start, far: face.high - start, whole: run }
  }

  Stretch { near: start - face.high, far: start - face.low, whole: -run }
}

// The least and the greatest `toward.across` of the stretch, multiplied by `whole`.
fn Stretch.ends(self, edge: Edge, toward: Pull) -> (Int, Int) {
  claim if toward.run(edge) != 0 { result.0 < result.1 }

  (start, run) = (toward.across(edge.from) * @whole, toward.run(edge))
  (a, b) = (start + run * @near, start + run * @far)
  if run > 0 { (a, b) } else { (b, a) }
}

// The lanes that it reaches into, from the first up to just past the last. Its ends may fall
// partway across a lane, but no shadow's do, so taking whole lanes changes no verdict.
fn Stretch.lanes(self, edge: Edge, toward: Pull) -> (Int, Int) {
  claim never panics

  (low, high) = @ends(edge, toward)
  (low.floor_div(@whole), high.ceil_div(@whole))
}
