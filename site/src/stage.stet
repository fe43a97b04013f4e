// The drawing: the part in cross section, on a dial that shows which way the mold opens.
import ./aiming { swing_toward }
import ./aiming_layer { Catches, WorkingDirections }
import ./dial { Dial, Lanes, Straightedge }
import ./drill
import ./explanation { Caption, Paths }
import ./face_layer { Faces }
import ./frame { nearest, stage_point, svg_points }
import ./mold { Mold }
import ./slide_layer { Obstacles, Undercuts }
import ./slide_steel { Slides }
import ./vector { Vector }

// How near to a face the pointer has to be, in the stage's units.
const mouse_reach = 24.0
const finger_reach = 40.0

// This near to the middle, the least movement would spin the dial.
const dead_zone = 24.0

fn face_under(event: PointerEvent) -> Size? {
  nearest(drill.lines, stage_point(event), if event.touch { finger_reach } else { mouse_reach })
}

fn turn_dial(event: PointerEvent) {
  point = stage_point(event)
  if point.length() > dead_zone { drill.aim(swing_toward(point.degrees())) }
}

pub view Stage() {
  var pointer: Vector? = none

  // The pointer that's turning the dial.
  var held_by: Int? = none

  fn grab(event: PointerEvent) {
    if not drill.is_aiming or event.button != 0 { return }
    @held_by = event.id
    turn_dial(event)
  }

  fn let_go(event: PointerEvent) {
    if @held_by == event.id { @held_by = none }
  }

  fn follow(event: PointerEvent) {
    if @held_by == event.id { turn_dial(event) }
    if event.touch { return }
    @pointer = stage_point(event)
    drill.point_at(face_under(event))
  }

  fn leave(event: PointerEvent) {
    if event.touch { return }
    @pointer = none
    drill.point_at(none)
  }

  <div id="drawing" class="stage" tabindex="-1" role="group" aria-label="The part in cross section">
    <svg
      id="stage"
      viewBox="-320 -320 640 640"
      role="presentation"
      class.on-face={drill.current is not none and not drill.is_choosing}
      class.aiming={drill.is_aiming}
      on.pointerdown={grab(event)}
      on.pointerup={let_go(event)}
      on.pointercancel={let_go(event)}
      on.pointermove={follow(event)}
      on.pointerleave={leave(event)}
      on.click={if face_under(event) is some(face) { drill.choose(face) }}
    >
      <Lanes angle={drill.angle}/>
      if drill.is_solved { <WorkingDirections/> }
      <Plastic/>
      if drill.phase != :asking { <Mold/><Slides/> }
      <Dial angle={drill.angle} can_turn={drill.is_aiming}/>
      if drill.phase == :asking and @pointer is some(pointer) {
        <Straightedge through={pointer} angle={drill.angle}/>
      }
      if drill.puzzle.task == :aim and (drill.phase == :opened or drill.swing == 0) { <Catches/> }
      if drill.puzzle.task == :slide { <Undercuts/> }
      if drill.slide_report is not none { <Obstacles/> }

      // While he aims, the places where edges are split would tell him whether it still catches.
      if drill.puzzle.task == :mark or drill.phase == :opened {
        <Faces key={drill.dealt.seed else 0}/>
      }
      if drill.phase == :opened and drill.current_surface is some(surface) {
        <Paths surface={surface}/>
      }
    </svg>
  </div>
  if drill.phase == :opened { <Caption surface={drill.current_surface}/> }
}

view Plastic() {
  live corners = drill.frame.place_corners(drill.puzzle.part.outline)

  // While he aims, the hatching carries the lanes on through the plastic, to sight along.
  live hatch_angle = if drill.puzzle.task == :aim { 0 } else { 52 }

  <defs>
    <pattern
      id="plastic"
      width="9"
      height="9"
      patternUnits="userSpaceOnUse"
      patternTransform="rotate({drill.angle + @hatch_angle})"
    >
      <rect class="resin" width="9" height="9"/>
      <line class="resin-hatch" x1="4" y1="0" x2="4" y2="9"/>
    </pattern>
  </defs>
  <polygon class="plastic" points={svg_points(@corners)} fill="url(#plastic)"/>
}
