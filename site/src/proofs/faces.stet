part of faces

import ../geometry { Edge }
import ../shadows { lanes_compare, lanes_decide }

// What `split` knows about a face, in terms of lanes.
spec fn Face.fits(self, outline: Outline, pull: Pull) -> Bool {
  if @edge >= outline.edges.size { return false }
  edge = outline.edges[@edge]
  shadows = shadows_on(edge, outline, pull)
  if pull.low(edge) == pull.high(edge) {
    @low == @high == pull.low(edge) and @blocked == blocked_in(shadows, @low - 1, @low)
  } else {
    pull.low(edge) <= @low < @high <= pull.high(edge) and @is_even(shadows)
  }
}

spec fn left_lane(pull: Pull, spot: Spot) -> Int {
  (across(pull, spot) - 1).floor_div(max(spot.weight(), 1))
}

spec fn right_lane(pull: Pull, spot: Spot) -> Int {
  across(pull, spot).floor_div(max(spot.weight(), 1))
}

proof fn lanes_of_spot(pull: Pull, spot: Spot) {
  require is_inside(spot, spot.edge)

  spec (left, right) = (left_lane(pull, spot), right_lane(pull, spot))
  spec (low, high) = (pull.low(spot.edge), pull.high(spot.edge))
  claim left * spot.weight() < across(pull, spot) <= (left + 1) * spot.weight()
  claim right * spot.weight() <= across(pull, spot) < (right + 1) * spot.weight()
  claim right - 1 <= left <= right
  claim if low == high { left == low - 1 and right == low } else { low <= left and right < high }

  spec (path, weight) = (across(pull, spot), spot.weight())
  prove if low == high { path == low * weight } else { low * weight < path < high * weight }
}

proof fn face_is_true_at(face: Face, outline: Outline, pull: Pull, spot: Spot) {
  require face.fits(outline, pull) and is_inside(spot, outline.edges[face.edge])
  claim if face.is_trapped() and face.surrounds(pull, spot) { is_trapped_at(outline, pull, spot) }
  claim if not face.is_trapped() and face.reaches(pull, spot) {
    not is_trapped_at(outline, pull, spot)
  }

  spec (left, right) = (left_lane(pull, spot), right_lane(pull, spot))
  spec shadows = shadows_on(spot.edge, outline, pull)
  lanes_of_spot(pull, spot)
  lanes_decide(outline, pull, face.edge, spot, left, right)
  lanes_compare(face.low, across(pull, spot), spot.weight(), left, right)
  lanes_compare(face.high, across(pull, spot), spot.weight(), left, right)
  prove if face.low <= left < face.high { blocked_in(shadows, left, left) == face.blocked }
  prove if face.low <= right < face.high { blocked_in(shadows, right, right) == face.blocked }
}

proof fn face_is_true(face: Face, outline: Outline, pull: Pull) {
  require face.fits(outline, pull)
  claim face.is_true_to(outline, pull) by {
    prove every spot: Spot {
      if is_inside(spot, outline.edges[face.edge]) {
        (if face.is_trapped() and face.surrounds(pull, spot) { is_trapped_at(outline, pull, spot) })
          and (if not face.is_trapped() and face.reaches(pull, spot) {
            not is_trapped_at(outline, pull, spot)
          })
      }
    } by {
      face_is_true_at(face, outline, pull, spot)
    }
  }
}

spec fn middle(face: Face, edge: Edge, pull: Pull) -> Spot {
  if face.low == face.high { return Spot { edge, at_start: 1, at_end: 1 } }
  twice = face.low + face.high
  Spot {
    edge,
    at_start: (2 * pull.across(edge.to) - twice).abs(),
    at_end: (2 * pull.across(edge.from) - twice).abs(),
  }
}

// A face has a middle, so one that's trapped shows that some point is.
proof fn trapped_face_is_a_trap(face: Face, outline: Outline, pull: Pull) {
  require face.fits(outline, pull) and face.is_trapped()
  claim has_trap(outline, pull, face.edge)

  spec edge = outline.edges[face.edge]
  spec spot = middle(face, edge, pull)
  prove is_inside(spot, edge)
  prove if face.low < face.high {
    2 * across(pull, spot) == (face.low + face.high) * spot.weight()
  }

  face_is_true_at(face, outline, pull, spot)
}

proof fn lane_has_a_face(faces: [Face], low: Int, high: Int, lane: Int) {
  require tiles(faces, low, high) and low <= lane < high
  claim any face in faces { face.low <= lane < face.high }
}

spec fn is_split(faces: [Face], outline: Outline, pull: Pull, index: Size) -> Bool {
  if index >= outline.edges.size { return false }
  (low, high) = (pull.low(outline.edges[index]), pull.high(outline.edges[index]))
  (if low == high { faces.size == 1 } else { tiles(faces, low, high) })
    and every face in faces { face.edge == index and face.fits(outline, pull) }
}

proof fn spot_has_a_face(faces: [Face], outline: Outline, pull: Pull, index: Size, spot: Spot) {
  require is_split(faces, outline, pull, index) and is_inside(spot, outline.edges[index])
  claim any face in faces { face.edge == index and face.reaches(pull, spot) }

  spec (left, right) = (left_lane(pull, spot), right_lane(pull, spot))
  spec (low, high) = (pull.low(spot.edge), pull.high(spot.edge))
  lanes_of_spot(pull, spot)
  if low < high { lane_has_a_face(faces, low, high, right) }
}

proof fn lanes_give_the_rule(faces: [Face], outline: Outline, pull: Pull, index: Size) {
  require is_split(faces, outline, pull, index)
  claim every face in faces { face.is_true_to(outline, pull) }
  claim covers(faces, outline, pull, index)
  claim has_trap(outline, pull, index) == any face in faces { face.is_trapped() }

  prove every face in faces { face.is_true_to(outline, pull) } by {
    face_is_true(face, outline, pull)
  }

  prove every spot: Spot {
    if is_inside(spot, outline.edges[index]) {
      any face in faces { face.edge == index and face.reaches(pull, spot) }
    }
  } by {
    spot_has_a_face(faces, outline, pull, index, spot)
  }

  prove every face in faces {
    if face.is_trapped() { has_trap(outline, pull, index) }
  } by {
    trapped_face_is_a_trap(face, outline, pull)
  }
}
