// The two halves of the mold as they open. The motion is all in mold.css: a half that's free glides
// away, and one that's locked strains against the part until its pockets tear off.
import ./drill
import ./faces { Face }
import ./frame { svg_points }
import ./steel { Half, halves }

// Slides have already taken away the steel beside the `freed` faces.
pub view Mold(freed: [Face] = [], waits_for_slides: Bool = false) {
  live both =
    halves(drill.puzzle.part.outline, drill.tilt, drill.surfaces, drill.frame, freed: freed)

  <defs>
    <Hatching id="steel-forward" angle={-45}/>
    <Hatching id="steel-backward" angle={45}/>
  </defs>

  // The mold is already open when he asks to be shown, so the key starts its motion again.
  <g
    class="mold"
    key={drill.was_shown}
    class.after-slides={waits_for_slides}
    transform="rotate({drill.angle})"
  >
    for half in @both { <MoldHalf half={half}/> }
  </g>
}

view Hatching(id: HtmlName, angle: Int) {
  <pattern
    id={id}
    width="14"
    height="14"
    patternUnits="userSpaceOnUse"
    patternTransform="rotate({angle})"
  >
    <rect class="steel" width="14" height="14"/>
    <line class="steel-hatch" x1="7" y1="0" x2="7" y2="14"/>
  </pattern>
}

view MoldHalf(half: Half) {
  <g class="half {half.way.name}" class.caught={not half.pockets.is_empty()}>
    <polygon class="block" points={svg_points(half.block)}/>
    for i, pocket in half.pockets key i {
      <g class="pocket">
        <polygon points={svg_points(pocket)}/>
        <polygon class="heat" points={svg_points(pocket)}/>
      </g>
    }
  </g>
}
