// The slides as the mold opens. The motion is all in slide_steel.css: a good slide withdraws, and a
// bad one strains against the part and leaves its steel to the halves.
import ./drill
import ./frame { svg_points }
import ./mold_box { MoldBox }
import ./slide_round
import ./slides { Slide }
import ./undercuts { Undercut }
import ./vector { Vector }

// How far a slide sticks out of its undercut.
const shank_length = 44.0

pub view Slides() {
  // The key starts the motion again, as it does for the halves.
  <g class="slides" key={drill.was_shown}>
    for position, undercut in slide_round.undercuts key position {
      if slide_round.choices.get(position) is some(:slide(slide)) {
        <SlideSteel position={position} undercut={undercut} slide={slide}/>
      }
    }
  </g>
}

// It's drawn turned, so that the way it goes is straight up.
view SlideSteel(position: Size, undercut: Undercut, slide: Slide) {
  corners = undercut.corners(drill.surfaces).map(it => drill.frame.place(it))
  pocket = corners.map(it => it.turned(-slide.heading()))

  <g id="slide-{position}" transform="rotate({slide.heading()})">
    if slide_round.report.freed.has(undercut) {
      shank = [pocket[pocket.size - 1], pocket[0]].map(it => it - Vector { y: shank_length })
      mold = MoldBox.around(drill.puzzle.part.outline, drill.tilt, drill.frame)
      <polygon
        class="slide withdrawn"
        points={svg_points(pocket + shank)}
        style.translate="0 {-mold.way_out(corners, Vector.heading(slide.heading()))}px"
      />
    } else {
      <polygon class="slide stuck" points={svg_points(pocket)}/>
    }
  </g>
}
