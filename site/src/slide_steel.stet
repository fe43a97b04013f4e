// The slides as the mold opens. The motion is all in slide_steel.css: a good slide withdraws, and a
// bad one strains against the part and leaves its steel to the halves.
import ./drill
import ./frame { extent, svg_points }
import ./slides { Slide }
import ./steel { wall }
import ./undercuts { Undercut }
import ./vector { Vector }

// How far a slide sticks out of its undercut.
const shank_length = 44.0

pub view Slides() {
  <g class="slides">
    for position, undercut in drill.undercuts key position {
      if drill.choices.get(position) is some(:slide(slide)) {
        <SlideSteel position={position} undercut={undercut} slide={slide}/>
      }
    }
  </g>
}

// It's drawn turned, so that the way it goes is straight up.
view SlideSteel(position: Size, undercut: Undercut, slide: Slide) {
  corners = undercut.corners(drill.surfaces).map(it => drill.frame.place(it))
  pocket = corners.map(it => it.turned(-slide.heading()))

  <g id="slide-{position}" transform="rotate({slide.heading()})">
    if drill.freed.has(undercut) {
      shank = [pocket[pocket.size - 1], pocket[0]].map(it => it - Vector { y: shank_length })
      <polygon
        class="slide withdrawn"
        points={svg_points(pocket + shank)}
        style.translate="0 {-way_out(corners, Vector.heading(slide.heading()))}px"
      />
    } else {
      <polygon class="slide stuck" points={svg_points(pocket)}/>
    }
  </g>
}

// How far these corners have to go to be right out of the mold, by its side, its top or its bottom.
fn way_out(corners: [Vector], toward: Vector) -> F64 {
  part = drill.lines.map(line => line.from)
  sideways = to_clear(corners.map(it => it.x), part.map(it => it.x), toward.x)
  min(sideways, to_clear(corners.map(it => it.y), part.map(it => it.y), toward.y))
}

fn to_clear(slide: [F64], part: [F64], speed: F64) -> F64 {
  gap = if speed > 0.0 {
    extent(part).1 - extent(slide).0
  } else {
    extent(slide).1 - extent(part).0
  }

  (gap + wall) / speed.abs()
}
