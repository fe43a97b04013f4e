// Splits a part's edges into faces, each of which is trapped all over or not at all. The claims
// here tie the answer to the rule in trap_rule.stet, for every outline, pull and point.
import ./outline { Outline, Spot }
import ./pull { Pull }
import ./shadows { Blocked, Shadow, blocked_in, next_change, shadows_on }
import ./trap_rule { across, is_inside, is_trapped_at }

part proofs/faces

// The stretch of an edge whose `Pull.across` is from `low` to `high`. The two are equal for a wall
// that's parallel to the pull, which is always one face.
pub data Face { edge: Size, low: Int, high: Int, blocked: Blocked }

pub fn Face.is_trapped(self) -> Bool { @blocked.forward and @blocked.backward }

// Whether a spot of the face's edge is on the face, and whether it's also clear of the face's ends.
spec fn Face.reaches(self, pull: Pull, spot: Spot) -> Bool {
  @low * spot.weight() <= across(pull, spot) <= @high * spot.weight()
}

pub spec fn Face.surrounds(self, pull: Pull, spot: Spot) -> Bool {
  @low == @high or @low * spot.weight() < across(pull, spot) < @high * spot.weight()
}

// A trapped face is trapped at every point between its ends. A free one is trapped nowhere, not
// even where it's split from its neighbor.
spec fn Face.is_true_to(self, outline: Outline, pull: Pull) -> Bool {
  @edge < outline.edges.size and every spot: Spot {
    if is_inside(spot, outline.edges[@edge]) {
      (if @is_trapped() and @surrounds(pull, spot) { is_trapped_at(outline, pull, spot) })
        and (if not @is_trapped() and @reaches(pull, spot) {
          not is_trapped_at(outline, pull, spot)
        })
    }
  }
}

// The face doesn't reach past either corner of its edge, and only a wall's face has no width.
pub spec fn Face.lies_on(self, outline: Outline, pull: Pull) -> Bool {
  if @edge >= outline.edges.size { return false }
  edge = outline.edges[@edge]
  pull.low(edge) <= @low <= @high <= pull.high(edge) and (@low == @high) == (pull.run(edge) == 0)
}

// Faces of one edge share no more than an end, and a wall has just one face.
spec fn do_not_overlap(faces: [Face]) -> Bool {
  every j in 0..faces.size {
    every i in 0..j {
      faces[i].edge < faces[j].edge
        or (faces[i].edge == faces[j].edge and faces[i].low < faces[i].high <= faces[j].low)
    }
  }
}

// An edge is only split where its fate changes, so faces that meet on it are blocked differently.
spec fn is_split_sparingly(faces: [Face]) -> Bool {
  every i in 1..faces.size {
    faces[i - 1].edge != faces[i].edge
      or (faces[i - 1].high == faces[i].low and faces[i - 1].blocked != faces[i].blocked)
  }
}

// No point of this edge is left without a face.
spec fn covers(faces: [Face], outline: Outline, pull: Pull, index: Size) -> Bool {
  index < outline.edges.size and every spot: Spot {
    if is_inside(spot, outline.edges[index]) {
      any face in faces { face.edge == index and face.reaches(pull, spot) }
    }
  }
}

pub spec fn has_trap(outline: Outline, pull: Pull, index: Size) -> Bool {
  index < outline.edges.size and any spot: Spot {
    is_inside(spot, outline.edges[index]) and is_trapped_at(outline, pull, spot)
  }
}

pub fn faces_of(outline: Outline, pull: Pull) -> List<Face> {
  claim every face in result { face.is_true_to(outline, pull) }
  claim every index in 0..outline.edges.size { covers(result, outline, pull, index) }
  claim every face in result { face.lies_on(outline, pull) }
  claim every face in result {
    if face.is_trapped() { has_trap(outline, pull, face.edge) }
  }

  claim do_not_overlap(result)
  claim is_split_sparingly(result)

  var faces = List<Face>()
  for index in 0..outline.edges.size { faces.append(split(outline, pull, index)) }
  faces
}

// Whether the two halves can pull away from the part without catching.
pub fn leaves_mold(outline: Outline, pull: Pull) -> Bool {
  claim result == every index in 0..outline.edges.size { not has_trap(outline, pull, index) }

  for index in 0..outline.edges.size {
    if split(outline, pull, index).any(face => face.is_trapped()) { return false }
  }

  true
}

fn split(outline: Outline, pull: Pull, index: Size) -> List<Face> {
  require index < outline.edges.size
  claim every face in result { face.is_true_to(outline, pull) }
  claim covers(result, outline, pull, index)
  claim has_trap(outline, pull, index) == any face in result { face.is_trapped() }
  claim every face in result { face.edge == index and face.lies_on(outline, pull) }
  claim do_not_overlap(result) and is_split_sparingly(result)

  edge = outline.edges[index]
  shadows = shadows_on(edge, outline, pull)
  (low, high) = (pull.low(edge), pull.high(edge))
  faces: List<Face> = if low == high {
    [Face { edge: index, low, high, blocked: blocked_in(shadows, low - 1, low) }]
  } else {
    split_at_shadows(shadows, index, low, high)
  }

  proof lanes_give_the_rule(faces, outline, pull, index)
  faces
}

fn split_at_shadows(shadows: [Shadow], edge: Size, low: Int, high: Int) -> List<Face> {
  require low < high
  claim tiles(result, low, high)
  claim every face in result { face.edge == edge and face.is_even(shadows) }
  claim do_not_overlap(result)

  // An edge is only split where its fate changes.
  claim every i in 1..result.size { result[i - 1].blocked != result[i].blocked }

  var faces = List<Face>(), lane = low
  while lane < high {
    invariant low <= lane <= high
      and if lane == low { faces.is_empty() } else { tiles(faces, low, lane) }

    // No shadow begins or ends inside a step, so its first lane speaks for all of it.
    invariant every face in faces { face.edge == edge and face.is_even(shadows) }

    next = next_change(shadows, lane, high)
    blocked = blocked_in(shadows, lane, lane)
    if faces.last() is some(last) and last.blocked == blocked {
      faces[faces.size - 1].high = next
    } else {
      faces.push(Face { edge, low: lane, high: next, blocked })
    }

    lane = next
  }

  faces
}

// The faces run from `low` to `high`, with no gap and no overlap.
spec fn tiles(faces: [Face], low: Int, high: Int) -> Bool {
  faces.size > 0
    and faces[0].low == low
    and faces[faces.size - 1].high == high
    and (every face in faces { low <= face.low < face.high <= high })
    and (every i in 1..faces.size { faces[i - 1].high == faces[i].low })
}

// Every lane of the face is blocked in the way that it says.
spec fn Face.is_even(self, shadows: [Shadow]) -> Bool {
  every lane in @low..@high { blocked_in(shadows, lane, lane) == @blocked }
}
