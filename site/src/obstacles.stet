// What's in a slide's way, to draw and to name. Whether the slide works doesn't depend on it.
import ./outline { Outline }
import ./survey { first_hit, steel_beside }
import ./vector { Line, Vector }

// A band of steel that's thinner than this is only rounding.
const least_width = 0.001

// The steel beside `start` runs into `end`, which is a stretch of this edge. If a face leans over
// its own steel, the two are the same.
pub data Obstacle { start: Line, end: Line, edge: Size }

pub fn obstacles(outline: Outline, faces: [Line], toward: Vector) -> List<Obstacle> {
  faces.flat_map(face => bands(face, outline, toward)).filter_map(start => {
    edge = (try first_hit(outline, steel_beside(start), toward)).edge
    wall = Line.of(outline.edges[edge])
    end = Line { from: carried(start.from, toward, wall), to: carried(start.to, toward, wall) }
    Obstacle { start, end, edge }
  })
}

// Cuts a face wherever a corner is in line with it, so that each piece has just one thing ahead.
fn bands(face: Line, outline: Outline, toward: Vector) -> List<Line> {
  width = toward.cross(face.span())
  if width.abs() < least_width { return [face] }

  cuts = outline.corners().map(corner => toward.cross(Vector.of(corner) - face.from) / width)
  ends = ([0.0, 1.0] + cuts.filter(cut => 0.0 < cut < 1.0)).sorted()
  List
    .filled_by(ends.size - 1, i => Line { from: face.at(ends[i]), to: face.at(ends[i + 1]) })
    .filter(band => toward.cross(band.span()).abs() >= least_width)
}

// Where a path from this point meets the line of a wall.
fn carried(point: Vector, toward: Vector, wall: Line) -> Vector {
  point + toward * (wall.span().cross(wall.from - point) / wall.span().cross(toward))
}
