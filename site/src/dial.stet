// What shows the opening direction: faint lanes along it, and a dial with an arrow for each half.
import ./frame { dial_radius }
import ./vector { Vector }

pub view Lanes(angle: Int) {
  <g class="lanes" transform="rotate({angle})">
    for lane in -40..=40 {
      <line x1={lane * 24} y1="-1000" x2={lane * 24} y2="1000"/>
    }
  </g>
}

// A line along the pull that follows the pointer, for sighting what's in line with what.
pub view Straightedge(through: Vector, angle: Int) {
  <line
    class="straightedge"
    y1="-1200"
    y2="1200"
    transform="translate({through.x} {through.y}) rotate({angle})"
  />
}

pub view Dial(angle: Int, can_turn: Bool) {
  <g class="dial">
    <circle r={dial_radius}/>
    for degrees in 0..360 by 5 {
      length = if degrees % 45 == 0 { 12.0 } else { 5.0 }
      <line y1={-dial_radius} y2={length - dial_radius} transform="rotate({degrees})"/>
    }
  </g>
  <Arrow angle={angle} is_handle={can_turn}/>
  <Arrow angle={angle + 180} is_handle={can_turn}/>
}

view Arrow(angle: Int, is_handle: Bool) {
  <g class="arrow" transform="rotate({angle}) translate(0 {-dial_radius})">
    if is_handle {
      <circle r="31"/>
      <path class="turn" d="M42 -5 l8 9 l-10 7 M-42 -5 l-8 9 l10 7"/>
    }
    <path d="M0 -27 L19 -1 H7 V25 H-7 V-1 H-19 Z"/>
  </g>
}
