// Fits a part onto the stage, a square whose middle is at 0, 0.
import ./outline { Outline }
import ./puzzle { Puzzle }
import ./vector { Line, Vector }

pub const stage_size = 640.0
pub const dial_radius = 286.0
const part_radius = 246.0

// Any more than this could undo the shrinking, since a shrunk feature is 0.7 of a full one, and the
// largest parts are drawn at just over 0.8.
const most_zoom_when_shrunk = 1.1

pub data Frame { center: Vector, scale: F64, turn: Int }

pub fn Frame.around(puzzle: Puzzle) -> Frame {
  corners = puzzle.part.outline.corners().map(Vector.of)
  center = Vector { x: midpoint(corners.map(it => it.x)), y: midpoint(corners.map(it => it.y)) }
  (_, radius) = extent(corners.map(corner => (corner - center).length()))
  to_fit = part_radius / radius
  has_shrunk = puzzle.part.features.any(feature => feature.scale == :small)
  scale = if has_shrunk { min(to_fit, most_zoom_when_shrunk) } else { to_fit }
  Frame { center, scale, turn: puzzle.turn }
}

pub fn Frame.place(self, point: Vector) -> Vector { (point - @center).turned(@turn) * @scale }

pub fn Frame.place_line(self, line: Line) -> Line {
  Line { from: @place(line.from), to: @place(line.to) }
}

pub fn Frame.place_corners(self, outline: Outline) -> List<Vector> {
  outline.corners().map(corner => @place(Vector.of(corner)))
}

// The same fit, turned so that a pull at this tilt on the part's grid points straight up.
pub fn Frame.with_upright_pull(self, tilt: Int) -> Frame { Frame { ..self, turn: -tilt } }

// The least and the greatest of some numbers.
pub fn extent(values: [F64]) -> (F64, F64) {
  var low = F64.infinity(), high = -F64.infinity()
  for value in values { (low, high) = (min(low, value), max(high, value)) }
  (low, high)
}

fn midpoint(values: [F64]) -> F64 {
  (low, high) = extent(values)
  (low + high) / 2.0
}

// The corners of a polygon, as SVG writes them.
pub fn svg_points(corners: [Vector]) -> Text {
  corners.map(corner => "{corner.x.to_fixed(2)},{corner.y.to_fixed(2)}").join(" ")
}

// Where on the stage a pointer is. The event counts pixels, and the stage may be drawn at any size.
pub fn stage_point(event: PointerEvent) -> Vector {
  Vector { x: event.x / event.width - 0.5, y: event.y / event.height - 0.5 } * stage_size
}

// The nearest line that's within reach. Faces are thin, so a tap doesn't have to land on one.
pub fn nearest(lines: [Line], point: Vector, reach: F64) -> Size? {
  var best: Size? = none, least = reach
  for index, line in lines {
    distance = line.distance_to(point)
    if distance < least { (best, least) = (some(index), distance) }
  }

  best
}
