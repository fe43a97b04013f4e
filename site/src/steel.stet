// The shapes of the two halves of the mold, in a drawing that's turned so that the pull is upright.
import ./faces { Face }
import ./frame { Frame }
import ./mold_box { MoldBox }
import ./outline { Outline }
import ./pull { Pull, Way }
import ./survey { Surface }
import ./vector { Vector }

// `block` is the steel that can leave. Each pocket is steel that the part has locked in.
pub data Half { key way: Way, block: List<Vector>, pockets: List<List<Vector>> }

// The mold opens `tilt` degrees from the upright of the part's grid. Slides have already taken away
// the steel beside the `freed` faces.
pub fn halves(
  outline: Outline,
  tilt: Int,
  surfaces: [Surface],
  frame: Frame,
  freed: [Face] = [],
) -> List<Half> {
  upright = frame.with_upright_pull(tilt)
  (corners, box) = (upright.place_corners(outline), MoldBox.around(outline, tilt, frame))
  placed = surfaces
    .filter(surface => not freed.has(surface.face))
    .map(surface => Surface { ..surface, line: upright.place_line(surface.line) })
  (left, right) = parting_corners(outline, Pull.at(tilt))

  // The outline runs clockwise, so the forward half has the edges from the left round to the right.
  [
    half(:forward, left, right, placed, corners, box),
    half(:backward, right, left, placed, corners, box),
  ]
}

// The half that touches the outline from corner `first` round to corner `last`.
fn half(
  way: Way,
  first: Size,
  last: Size,
  surfaces: [Surface],
  corners: [Vector],
  box: MoldBox,
) -> Half {
  count = corners.size
  own = surfaces
    .filter(it => (it.face.edge - first).floor_mod(count) < (last - first).floor_mod(count))
    .sorted_by(it => (it.face.edge - first).floor_mod(count))
  cavity = own.filter(it => not it.is_trapped()).flat_map(it => [it.line.from, it.line.to])

  // A pocket may begin right at the parting line, where no free face would give the block a corner.
  (start, end) = (corners[first], corners[last])
  block = [start] + cavity + [end] + outside(way, end, start, box)
  Half { way, block, pockets: pockets_along(own) }
}

// The halves meet at the part's leftmost and rightmost corners, and at the lower one if there's a
// tie.
fn parting_corners(outline: Outline, pull: Pull) -> (Size, Size) {
  var places = List<(Int, Int, Size)>()
  for index, corner in outline.corners() {
    places.push((pull.across(corner), pull.x * corner.x + pull.y * corner.y, index))
  }

  left = places.min() else panic("an outline has corners")
  right = places.min_by(((across, along, _)) => (-across, along)) else left
  (left.2, right.2)
}

// The way round the outside of a half, from the parting line at one side back to the other.
fn outside(way: Way, from: Vector, to: Vector, box: MoldBox) -> List<Vector> {
  (first_side, back, last_side) = match way {
    :forward => (box.high.x, box.low.y, box.low.x)
    :backward => (box.low.x, box.high.y, box.high.x)
  }

  [
    Vector { x: first_side, y: from.y },
    Vector { x: first_side, y: back },
    Vector { x: last_side, y: back },
    Vector { x: last_side, y: to.y },
  ]
}

// A run of trapped faces begins and ends on one line along the pull, which closes it as a pocket.
fn pockets_along(surfaces: [Surface]) -> List<List<Vector>> {
  var pockets = List<List<Vector>>()
  for i, surface in surfaces {
    if not surface.is_trapped() { continue }
    if i == 0 or not surfaces[i - 1].is_trapped() { pockets.push([surface.line.from]) }
    pockets[pockets.size - 1].push(surface.line.to)
  }

  pockets
}
