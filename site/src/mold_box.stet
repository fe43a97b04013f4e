// The rectangle of steel round a part, before the mold opens. The halves are drawn to it, slides
// withdraw past it, and their paths are checked for crossing inside it.
import ./frame { Frame, extent }
import ./outline { Outline }
import ./vector { Vector }

// The least steel that there is round the part, in the stage's units.
pub const wall = 34.0

// Its top left and its bottom right, in a drawing that's turned so that the pull is upright. A part
// for slides is always drawn that way.
pub data MoldBox { low: Vector, high: Vector }

// The mold opens `tilt` degrees from the upright of the part's grid.
pub fn MoldBox.around(outline: Outline, tilt: Int, frame: Frame) -> MoldBox {
  part = frame.with_upright_pull(tilt).place_corners(outline)
  ((left, right), (top, bottom)) = (extent(part.map(it => it.x)), extent(part.map(it => it.y)))
  MoldBox {
    low: Vector { x: left - wall, y: top - wall },
    high: Vector { x: right + wall, y: bottom + wall },
  }
}

pub fn MoldBox.corners(self) -> List<Vector> {
  [@low, Vector { x: @high.x, y: @low.y }, @high, Vector { x: @low.x, y: @high.y }]
}

// How far a shape has to go to be right out of the mold, by its side, its top or its bottom.
pub fn MoldBox.way_out(self, shape: [Vector], toward: Vector) -> F64 {
  var sideways = 0.0, upright = 0.0
  for it in shape {
    sideways = max(sideways, if toward.x > 0.0 { @high.x - it.x } else { it.x - @low.x })
    upright = max(upright, if toward.y > 0.0 { @high.y - it.y } else { it.y - @low.y })
  }

  min(sideways / toward.x.abs(), upright / toward.y.abs())
}
