// The drawing: the part in cross section, on a dial that shows which way the mold opens.
import ./dial { Dial, Lanes }
import ./drill
import ./frame { svg_points }
import ./vector { Vector }

pub view Stage() {
  <div class="stage">
    <svg id="stage" viewBox="-320 -320 640 640" role="group" aria-label="The part in cross section">
      <Lanes angle={drill.angle}/>
      <Dial angle={drill.angle}/>
      <Plastic/>
    </svg>
  </div>
}

view Plastic() {
  live corners = drill.puzzle.part.outline.corners().map(it => drill.frame.place(Vector.of(it)))

  <defs>
    // The hatching is kept off the pull's line, so that it can't be taken for a guide.
    <pattern
      id="plastic"
      width="9"
      height="9"
      patternUnits="userSpaceOnUse"
      patternTransform="rotate({drill.angle + 52})"
    >
      <rect class="resin" width="9" height="9"/>
      <line class="resin-hatch" x1="4" y1="0" x2="4" y2="9"/>
    </pattern>
  </defs>
  <polygon class="plastic" points={svg_points(@corners)} fill="url(#plastic)"/>
}
