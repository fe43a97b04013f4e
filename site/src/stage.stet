// The pieces of the drawing that every kind of round has: the part in cross section, on a dial that
// shows which way the mold opens.
import ./dial { Dial, Lanes, Straightedge }
import ./drill
import ./explanation { Caption, Paths }
import ./frame { nearest, stage_point, svg_points }
import ./vector { Vector }

// How near to a face the pointer has to be, in the stage's units.
const mouse_reach = 24.0
const finger_reach = 40.0

// Where the mouse is, while it's over the drawing.
var mouse: Vector? = none

pub fn face_under(event: PointerEvent) -> Size? {
  nearest(drill.lines, stage_point(event), if event.touch { finger_reach } else { mouse_reach })
}

pub view Stage(children: view()) {
  <div id="drawing" class="stage" tabindex="-1" role="group" aria-label="The part in cross section">
    children()
  </div>
  if drill.phase == :opened { <Caption surface={drill.current_surface}/> }
}

// The children are a round's layers, from the back to the front.
pub view Drawing(children: view(), ...svg) {
  // Once he has answered, a tap picks the face to explain.
  live has_answered = drill.phase != :asking

  fn follow(event: PointerEvent) {
    if event.touch { return }
    @mouse = stage_point(event)
    drill.point_at(face_under(event))
  }

  fn leave(event: PointerEvent) {
    if event.touch { return }
    @mouse = none
    drill.point_at(none)
  }

  // With a handler for `pointerdown`, it follows a pointer that's dragged past its edges.
  <svg
    id="stage"
    viewBox="-320 -320 640 640"
    role="presentation"
    class.on-face={@has_answered and drill.current is not none}
    on.pointerdown={}
    on.pointermove={follow(event)}
    on.pointerleave={leave(event)}
    on.click={if @has_answered and face_under(event) is some(face) { drill.point_at(face) }}
    ...
  >
    <Lanes angle={drill.angle}/>
    children()
    if drill.phase == :opened and drill.current_surface is some(surface) {
      <Paths surface={surface}/>
    }
  </svg>
}

// `hatch_angle` is in degrees from the pull.
pub view Plastic(hatch_angle: Int = 52) {
  live corners = drill.frame.place_corners(drill.puzzle.part.outline)

  <defs>
    <pattern
      id="plastic"
      width="9"
      height="9"
      patternUnits="userSpaceOnUse"
      patternTransform="rotate({drill.angle + hatch_angle})"
    >
      <rect class="resin" width="9" height="9"/>
      <line class="resin-hatch" x1="4" y1="0" x2="4" y2="9"/>
    </pattern>
  </defs>
  <polygon class="plastic" points={svg_points(@corners)} fill="url(#plastic)"/>
}

pub view Guides(can_turn: Bool = false) {
  <Dial angle={drill.angle} can_turn={can_turn}/>
  if drill.phase == :asking and @mouse is some(mouse) {
    <Straightedge through={mouse} angle={drill.angle}/>
  }
}
