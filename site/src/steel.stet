// The shapes of the two halves of the mold, in a drawing that's turned so that the pull is upright.
import ./frame { Frame, extent }
import ./outline { Outline }
import ./pull { Pull, Way }
import ./survey { Surface }
import ./vector { Line, Vector }

// The least steel that there is round the part.
const wall = 34.0

// `block` is the steel that can leave. Each pocket is steel that the part has locked in.
pub data Half { key way: Way, block: List<Vector>, pockets: List<List<Vector>> }

pub fn halves(outline: Outline, pull: Pull, surfaces: [Surface], frame: Frame) -> List<Half> {
  upright = Frame {
    ..frame,
    turn: -Vector { x: F64(pull.x), y: F64(pull.y) }.degrees().round().to_int_clamped(),
  }

  corners = outline.corners().map(corner => upright.place(Vector.of(corner)))
  (left, right) = parting_corners(outline, pull)

  // The outline runs clockwise, so the forward half has the edges from the left round to the right.
  [(Way.forward, left, right), (Way.backward, right, left)].map(((way, first, last)) => {
    var own = List<(Line, Bool)>()
    for step in 0..(last - first).floor_mod(corners.size) {
      for surface in surfaces {
        if surface.face.edge != (first + step) % corners.size { continue }
        own.push((upright.place_line(surface.line), surface.is_trapped()))
      }
    }

    cavity =
      own.filter(((_, is_trapped)) => not is_trapped).flat_map(((line, _)) => [line.from, line.to])
    Half {
      way,
      block: cavity + outside(way, corners[last], corners[first], corners),
      pockets: pockets_along(own),
    }
  })
}

// The halves meet at the part's leftmost and rightmost corners, and at the lower one if there's a
// tie.
fn parting_corners(outline: Outline, pull: Pull) -> (Size, Size) {
  var places = List<(Int, Int, Size)>()
  for index, corner in outline.corners() {
    places.push((pull.across(corner), pull.x * corner.x + pull.y * corner.y, index))
  }

  left = places.min() else panic("an outline has corners")
  right = places.min_by(((across, along, _)) => (-across, along)) else left
  (left.2, right.2)
}

// The way round the outside of a half, from the parting line at one side back to the other.
fn outside(way: Way, from: Vector, to: Vector, corners: [Vector]) -> List<Vector> {
  (top, bottom) = extent(corners.map(corner => corner.y))
  (reach, back) = if way == :forward { (wall, top - wall) } else { (-wall, bottom + wall) }
  [
    Vector { x: from.x + reach, y: from.y },
    Vector { x: from.x + reach, y: back },
    Vector { x: to.x - reach, y: back },
    Vector { x: to.x - reach, y: to.y },
  ]
}

// A run of trapped faces begins and ends on one line along the pull, which closes it as a pocket.
fn pockets_along(faces: [(Line, Bool)]) -> List<List<Vector>> {
  var pockets = List<List<Vector>>(), is_in_pocket = false
  for (line, is_trapped) in faces {
    if is_trapped and not is_in_pocket { pockets.push([line.from]) }
    if is_trapped { pockets[pockets.size - 1].push(line.to) }
    is_in_pocket = is_trapped
  }

  pockets
}
