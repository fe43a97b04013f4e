// The drawing for a round in which he aims the mold.
import ./aiming { swing_toward }
import ./aiming_round
import ./drill
import ./face_layer { Faces }
import ./frame { dial_radius, stage_point, svg_points }
import ./mold { Mold }
import ./stage { Drawing, Guides, Plastic }
import ./vector { Vector }

// This near to the middle, the least movement would spin the dial.
const dead_zone = 24.0

fn turn_dial(event: PointerEvent) {
  point = stage_point(event)
  if point.length() > dead_zone { aiming_round.aim(swing_toward(point.degrees())) }
}

pub view AimingDrawing() {
  // The pointer that's turning the dial.
  var held_by: Int? = none

  fn grab(event: PointerEvent) {
    if drill.phase != :asking or event.button != 0 { return }
    @held_by = event.id
    turn_dial(event)
  }

  fn let_go(event: PointerEvent) {
    if @held_by == event.id { @held_by = none }
  }

  <Drawing
    class.aiming={drill.phase == :asking}
    on.pointerdown={grab(event)}
    on.pointermove={if @held_by == event.id { turn_dial(event) }}
    on.pointerup={let_go(event)}
    on.pointercancel={let_go(event)}
  >
    if drill.phase == :opened and aiming_round.report.is_perfect { <WorkingDirections/> }

    // The hatching carries the lanes on through the plastic, to sight along.
    <Plastic hatch_angle={0}/>
    if drill.phase != :asking { <Mold/> }
    <Guides can_turn={drill.phase == :asking}/>
    if drill.phase == :opened or aiming_round.swing == 0 { <Catches/> }

    // While he aims, the places where edges are split would tell him whether it still catches.
    if drill.phase == :opened { <Faces/> }
  </Drawing>
}

// The faces that are trapped in the present direction.
view Catches() {
  <g class="catches">
    for index, line in drill.lines key index {
      if not drill.surfaces[index].is_trapped() { continue }
      <line x1={line.from.x} y1={line.from.y} x2={line.to.x} y2={line.to.y}/>
    }
  </g>
}

// Every direction that works, as a sector on each side of the dial.
view WorkingDirections() {
  rim = aiming_round.workable.map(swing => Vector.heading(swing) * dial_radius)

  for turn in [0, 180] {
    <g class="spread" transform="rotate({turn})">
      <polygon points={svg_points(rim + [Vector {}])}/>
      <polyline points={svg_points(rim)}/>
    </g>
  }
}
