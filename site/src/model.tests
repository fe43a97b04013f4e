// A second opinion on what's trapped, which shares no code with the real rule. It puts a speck of
// steel beside a face, and asks whether a long stroke from there would cut the outline.
import ./vector { Line, Vector }

fn splits(line: Line, a: Vector, b: Vector) -> Bool {
  (line.span().cross(a - line.from) > 0.0) != (line.span().cross(b - line.from) > 0.0)
}

// The edges that a stroke cuts, each given by the corner that it starts from.
fn edges_cut(corners: [Vector], stroke: Line) -> List<Size> {
  var cut = List<Size>()
  for i, from in corners {
    edge = Line { from, to: corners[(i + 1) % corners.size] }
    if splits(stroke, edge.from, edge.to) and splits(edge, stroke.from, stroke.to) { cut.push(i) }
  }

  cut
}

fn cuts_outline(corners: [Vector], stroke: Line) -> Bool {
  not edges_cut(corners, stroke).is_empty()
}

// A stroke from inside the part to far away cuts the outline an odd number of times.
pub fn is_in_plastic(corners: [Vector], point: Vector) -> Bool {
  edges_cut(corners, Line { from: point, to: Vector { x: 3001.0, y: 1777.0 } }).size % 2 == 1
}

// The point is in the plastic, and isn't just sliding along its skin.
pub fn is_deep_in_plastic(corners: [Vector], point: Vector) -> Bool {
  for i, from in corners {
    if Line { from, to: corners[(i + 1) % corners.size] }.distance_to(point) < 0.5 { return false }
  }

  is_in_plastic(corners, point)
}

// Whether the steel is trapped at this fraction of the way along a face, for a mold that opens at
// this many degrees from upright.
pub fn holds_steel(corners: [Vector], face: Line, fraction: F64, degrees: F64) -> Bool {
  speck = face.at(fraction) + face.outward() * 0.05
  stroke = Vector { x: degrees.to_radians().sin(), y: -degrees.to_radians().cos() } * 1000.0
  cuts_outline(corners, Line { from: speck, to: speck + stroke })
    and cuts_outline(corners, Line { from: speck, to: speck - stroke })
}

// The edge that steel runs into first, and how far it has to go. It's found by halving the stroke
// until it only just reaches the outline.
pub fn first_edge_met(corners: [Vector], speck: Vector, toward: Vector) -> (Size, F64)? {
  var clear = 0.0, blocked = 1000.0
  for _ in 0..24 {
    middle = (clear + blocked) / 2.0
    stroke = Line { from: speck, to: speck + toward * middle }
    if cuts_outline(corners, stroke) { blocked = middle } else { clear = middle }
  }

  (try edges_cut(corners, Line { from: speck, to: speck + toward * blocked }).first(), blocked)
}

// Whether nothing is trapped, judged in another way again: on a walk round such a part, you only
// turn back across the pull twice, once at each side.
pub fn frees_part(corners: [Vector], degrees: F64) -> Bool {
  pull = Vector { x: degrees.to_radians().sin(), y: -degrees.to_radians().cos() }
  runs = List.filled_by(corners.size, i => pull.cross(corners[(i + 1) % corners.size] - corners[i]))
  rightward = runs.filter(run => run.abs() > 1e-6).map(run => run > 0.0)

  var turns = 0
  for i, is_rightward in rightward {
    if is_rightward != rightward[(i + 1) % rightward.size] { turns += 1 }
  }

  turns == 2
}

// Whether a slide that goes this many degrees from upright takes away all the steel beside some
// faces. It tries a speck near each end of a face, and at points between.
pub fn slides_out(corners: [Vector], faces: [Line], degrees: Int) -> Bool {
  stroke = Vector.heading(degrees) * 1000.0
  for face in faces {
    for fraction in [0.0001, 0.11, 0.23, 0.37, 0.49, 0.61, 0.73, 0.87, 0.9999] {
      speck = face.at(fraction) + face.outward() * 0.000001
      if cuts_outline(corners, Line { from: speck, to: speck + stroke }) { return false }
    }
  }

  true
}

// How wide a band of that steel the part stops, measured across the slide's path.
pub fn stopped_width(corners: [Vector], faces: [Line], degrees: Int) -> F64 {
  toward = Vector.heading(degrees)
  var width = 0.0
  for face in faces {
    for n in 0..40 {
      speck = face.at((F64(n) + 0.47) / 40.0) + face.outward() * 0.000001
      if cuts_outline(corners, Line { from: speck, to: speck + toward * 1000.0 }) {
        width += toward.cross(face.span()).abs() / 40.0
      }
    }
  }

  width
}

// The strokes of the specks at each end of some faces, as a slide takes them away.
pub fn strokes_from(faces: [Line], degrees: Int) -> List<Line> {
  specks = faces.flat_map(face => [face.at(0.00001), face.at(0.99999)])
  specks.map(speck => Line { from: speck, to: speck + Vector.heading(degrees) * 1000.0 })
}

// Whether two strokes cross within the box that has these corners at its top left and bottom right.
// Paths start apart, so they can only come to overlap where their edges cross.
pub fn cross_within(a: Line, b: Line, low: Vector, high: Vector) -> Bool {
  if not splits(a, b.from, b.to) or not splits(b, a.from, a.to) { return false }
  point = a.at((b.from - a.from).cross(b.span()) / a.span().cross(b.span()))
  low.x < point.x < high.x and low.y < point.y < high.y
}
