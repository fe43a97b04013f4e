// Adds to each face what the page needs to show it: where it lies, and which feature traps it.
import ./faces { Face, faces_of }
import ./geometry { Edge }
import ./outline { Outline }
import ./parts { Part }
import ./pull { Pull, Way }
import ./vector { Line, Vector }

part proofs/survey

// `blame` is the feature that a trapped face is put down to.
pub data Surface { face: Face, line: Line, blame: Size? }

pub fn Surface.is_trapped(self) -> Bool { @face.is_trapped() }

// The first edge that steel runs into, and where.
pub data Hit { edge: Size, at: Vector }

// The part's faces, in order round its outline.
pub fn survey(part: Part, pull: Pull) -> List<Surface> {
  claim is_permutation(result.map(surface => surface.face), faces_of(part.outline, pull))
  claim every it in result { draws(it.line, it.face, part.outline, pull) }
  claim every it in result { is_fair_blame(it.blame, it.face, part) }

  var faces = faces_of(part.outline, pull)
  faces.sort_by(face => {
    (face.edge, if pull.run(part.outline.edges[face.edge]) < 0 { -face.low } else { face.low })
  })

  var surfaces = List<Surface>()
  for i, face in faces {
    invariant surfaces.map(surface => surface.face) == faces[..i]

    line = line_of(face, part.outline, pull)
    surfaces.push(Surface { face, line, blame: blame_for(face, line, part, pull) })
  }

  surfaces
}

pub fn line_of(face: Face, outline: Outline, pull: Pull) -> Line {
  proved require face.lies_on(outline, pull)
  claim draws(result, face, outline, pull)

  edge = outline.edges[face.edge]
  (whole, run) = (Line.of(edge), pull.run(edge))
  if run == 0 { return whole }

  start = pull.across(edge.from)
  (a, b) = (F64(face.low - start) / F64(run), F64(face.high - start) / F64(run))
  proof fractions_are_in_order(face.low - start, face.high - start, run)
  proof blend_is_drawn(edge, pull, face.low)
  proof blend_is_drawn(edge, pull, face.high)
  Line { from: whole.at(min(a, b)), to: whole.at(max(a, b)) }
}

// The line runs from one end of the face to the other, in the direction of its edge.
spec fn draws(line: Line, face: Face, outline: Outline, pull: Pull) -> Bool {
  if face.edge >= outline.edges.size { return false }
  edge = outline.edges[face.edge]
  if pull.run(edge) == 0 { return identical(line, Line.of(edge)) }

  (start, end) = if pull.run(edge) > 0 { (face.low, face.high) } else { (face.high, face.low) }
  is_drawn_at(line.from, edge, pull, start) and is_drawn_at(line.to, edge, pull, end)
}

// Whether a point is within a millionth of where an edge has this value of `Pull.across`.
spec fn is_drawn_at(point: Vector, edge: Edge, pull: Pull, across: Int) -> Bool {
  fraction = F64(across - pull.across(edge.from)) / F64(pull.run(edge))
  x = F64(edge.from.x) * (1.0 - fraction) + F64(edge.to.x) * fraction
  y = F64(edge.from.y) * (1.0 - fraction) + F64(edge.to.y) * fraction
  (point.x - x).abs() <= 1e-6 and (point.y - y).abs() <= 1e-6
}

// Only a trapped face is put down to a feature. That's one that the part has, and if the face is a
// feature's own, it's that one.
spec fn is_fair_blame(blame: Size?, face: Face, part: Part) -> Bool {
  face.edge < part.owners.size
    and (if blame is some(feature) { face.is_trapped() and feature < part.features.size })
    and (if face.is_trapped() and part.owners[face.edge] is some(owner) { blame == owner })
}

// A feature answers for its own faces. A face of the body is put down to the feature that shades
// it, and to the nearer one if there's one each way.
fn blame_for(face: Face, line: Line, part: Part, pull: Pull) -> Size? {
  require face.edge < part.owners.size
  claim is_fair_blame(result, face, part)

  if not face.is_trapped() { return none }
  if part.owners[face.edge] is some(owner) { return owner }

  start = steel_beside(line)
  var hits = Way.all.filter_map(way => first_hit(part.outline, start, Vector.along(pull, way)))
  hits.sort_by(hit => (hit.at - start).length())
  hits.filter_map(hit => part.owners[hit.edge]).first()
}

// A speck of the steel that touches a face. It's a hair off the middle, so that its path doesn't
// run exactly through a corner.
pub fn steel_beside(line: Line) -> Vector { line.at(0.50003) + line.outward() * 0.0001 }

pub fn first_hit(outline: Outline, start: Vector, toward: Vector) -> Hit? {
  var hits = List<Hit>()
  for index, edge in outline.edges {
    line = Line.of(edge)
    (a, b) = (toward.cross(line.from - start), toward.cross(line.to - start))
    if (a < 0.0) == (b < 0.0) { continue }

    at = line.at(a / (a - b))
    if (at - start).dot(toward) > 0.0 { hits.push(Hit { edge: index, at }) }
  }

  hits.min_by(hit => (hit.at - start).length())
}
