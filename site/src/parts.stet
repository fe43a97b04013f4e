// A part is a plain body with features grafted onto it.
import ./features { Kind, Step, height, lip, profile, width }
import ./geometry { Edge, Point }
import ./outline { Outline }
import ./vector { Line }

// The length of a profile's step on the grid, along a straight edge and along each axis of a
// diagonal one. Whole steps keep a feature's walls exactly square to its surface.
pub table Scale | straight: Int | diagonal: Int {
  full          | 10            | 7
  small         | 7             | 5
}

// `heading` is the way that the feature's surface faces, in degrees clockwise from straight up.
pub data Feature { kind: Kind, scale: Scale, heading: Int, is_tucked: Bool = false }

// `owners` has the feature that each edge belongs to, or none for an edge of the body.
pub type Part {
  pub readonly outline: Outline,
  pub readonly owners: List<Size?>,
  pub readonly features: List<Feature> = [],
}
  claim @owners.size == @outline.edges.size
  claim every owner in @owners {
    if owner is some(feature) { feature < @features.size }
  }

// Where and how to grow a feature. `offset` is in steps from the start of the edge, and `lean` is
// how far the feature slants along it for each step out. One that's tucked has a lip grown over it.
pub data Graft {
  kind: Kind,
  edge: Size = 0,
  offset: Int = 0,
  scale: Scale = :full,
  lean: Int = 0,
  is_mirrored: Bool = false,
  is_tucked: Bool = false,
}

// The bare surface, in steps, that's left at each end of a graft.
pub const margin = 2

// Where a tucked feature starts, past the post of its lip.
const tuck_offset = 4

pub fn Part.bare(take outline: Outline) -> Part {
  Part { owners: List.filled(outline.edges.size, none), outline }
}

// How many steps long an edge is, or 0 if nothing can grow there. Only the body's straight and
// diagonal edges take features.
pub fn Part.room(self, index: Size, scale: Scale) -> Int {
  edge = @outline.edges[index]
  (dx, dy) = ((edge.to.x - edge.from.x).abs(), (edge.to.y - edge.from.y).abs())
  if @owners[index] is not none or (dx != 0 and dy != 0 and dx != dy) { return 0 }
  max(dx, dy) / step_length(edge, scale)
}

pub fn Graft.width(self) -> Int { width(@profiles().flat_map(((_, corners)) => corners)) }

// The part has all of the features that `before` had, and then the graft's, after its lip if it's
// tucked.
pub spec fn Part.adds(self, graft: Graft, before: Part) -> Bool {
  had = before.features.size
  if @features.size != had + (if graft.is_tucked { 2 } else { 1 }) { return false }
  last = @features[@features.size - 1]
  @features[..had] == before.features
    and (last.kind, last.scale, last.is_tucked) == (graft.kind, graft.scale, graft.is_tucked)
    and if graft.is_tucked { @features[had].kind == :lip }
}

// Returns none if the feature doesn't fit there, or would run into the rest of the part. It becomes
// the last of the new part's features.
pub fn Part.grafted(self, graft: Graft) -> Part? {
  claim if result is some(grown) { grown.adds(graft, self) }

  room = @room(graft.edge, graft.scale)
  if graft.offset < margin or graft.offset + graft.width() + margin > room { return none }

  edge = @outline.edges[graft.edge]
  heading = Line.of(edge).outward().degrees().round().to_int_clamped()
  var features = copy @features, runs = List<(Size, List<Point>)>()
  for (feature, corners) in graft.profiles() {
    runs.push((features.size, corners.map(step => graft.place(step, edge))))
    features.push(Feature { ..feature, heading })
  }

  if graft.is_mirrored {
    runs.reverse()
    for edit run in runs { run.1.reverse() }
  }

  @spliced(graft.edge, runs, features)
}

// Puts each feature's run of corners into an edge. The last corner of a run is back on the body.
fn Part.spliced(
  self,
  edge: Size = 0,
  runs: [(Size, List<Point>)],
  take features: List<Feature>,
) -> Part? {
  proved require @features.size <= features.size and every run in runs { run.0 < features.size }

  var corners = @outline.corners(), owners = copy @owners, at = edge + 1
  for (owner, run) in runs {
    for i, corner in run {
      corners.insert(at, corner)
      owners.insert(at, if i + 1 < run.size { owner } else { none })
      at += 1
    }
  }

  Part { outline: try Outline.through(corners), owners, features }
}

fn Graft.profiles(self) -> List<(Feature, List<Step>)> {
  feature = Feature { kind: @kind, scale: @scale, heading: 0, is_tucked: @is_tucked }
  corners = profile(@kind)
  if not @is_tucked { return [(feature, corners)] }

  roof = lip(max(height(corners) + 2, 3), tuck_offset + width(corners))
  [
    (Feature { ..feature, kind: :lip, is_tucked: false }, roof),
    (feature, corners.map(step => Step { ..step, along: step.along + tuck_offset })),
  ]
}

fn Graft.place(self, step: Step, edge: Edge) -> Point {
  (dx, dy) = ((edge.to.x - edge.from.x).clamp(-1, 1), (edge.to.y - edge.from.y).clamp(-1, 1))
  length = step_length(edge, @scale)
  steps = @offset + if @is_mirrored { @width() - step.along } else { step.along }
  (along, out) = (steps * length + step.out * @lean, step.out * length)
  Point { x: edge.from.x + along * dx + out * dy, y: edge.from.y + along * dy - out * dx }
}

fn step_length(edge: Edge, scale: Scale) -> Int {
  is_straight = edge.from.x == edge.to.x or edge.from.y == edge.to.y
  if is_straight { scale.straight } else { scale.diagonal }
}
