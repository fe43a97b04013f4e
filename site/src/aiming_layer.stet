// What's drawn on the stage in a round where he aims the mold.
import ./drill
import ./frame { dial_radius, svg_points }
import ./vector { Vector }

// The faces that are trapped in the present direction.
pub view Catches() {
  <g class="catches">
    for index, line in drill.lines key index {
      if not drill.surfaces[index].is_trapped() { continue }
      <line x1={line.from.x} y1={line.from.y} x2={line.to.x} y2={line.to.y}/>
    }
  </g>
}

// Every direction that works, as a sector on each side of the dial.
pub view WorkingDirections() {
  rim = drill.workable.map(swing => Vector.heading(swing) * dial_radius)

  for turn in [0, 180] {
    <g class="spread" transform="rotate({turn})">
      <polygon points={svg_points(rim + [Vector {}])}/>
      <polyline points={svg_points(rim)}/>
    </g>
  }
}
