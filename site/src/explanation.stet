// Once the mold is open, shows why a face is trapped or free, by tracing its steel both ways.
import ./compass { direction_name }
import ./drill
import ./pull { Way }
import ./survey { Surface, first_hit, steel_beside }
import ./vector { Vector }

// A way that leads straight into the plastic still gets a path this long, so that it can be seen.
const stub_length = 17.0
const free_length = 120.0

pub view Paths(surface: Surface) {
  <g class="paths">
    for way in Way.all { <SteelPath surface={surface} way={way}/> }
  </g>
}

view SteelPath(surface: Surface, way: Way) {
  start = steel_beside(surface.line)
  hit = first_hit(drill.puzzle.part.outline, start, Vector.along(drill.pull, way))
  from = drill.frame.place(start)
  length = if hit is some(found) {
    max((drill.frame.place(found.at) - from).length(), stub_length)
  } else {
    free_length
  }

  <g
    class="path {way.name}"
    class.blocked={hit is not none}
    transform="translate({from.x} {from.y}) rotate({angle_of(way)})"
  >
    <line y2={-length}/>
    <g transform="translate(0 {-length})">
      if hit is none {
        <path d="M-7 9 L0 0 L7 9"/>
      } else {
        <circle r="8"/>
        <path d="M-3.5 -3.5 L3.5 3.5 M-3.5 3.5 L3.5 -3.5"/>
      }
    </g>
  </g>
}

fn angle_of(way: Way) -> Int {
  if way == :forward { drill.angle } else { drill.angle + 180 }
}

pub view Caption(surface: Surface?) {
  <p class="caption" role="status">
    if surface is some(chosen) { {reason(chosen)} } else { "Point at any face to see why." }
  </p>
}

fn reason(surface: Surface) -> Text {
  blocked = surface.face.blocked
  if surface.is_trapped() { return "Trapped: the part is in the way in both directions." }
  if not blocked.forward and not blocked.backward { return "Free: either half can slide along it." }

  way = if blocked.forward { Way.backward } else { Way.forward }
  "Free: its steel leaves with the half that goes {direction_name(Vector.heading(angle_of(way)))}."
}
