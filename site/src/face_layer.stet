// The faces that are laid over the part's outline. The keyboard can go to each. The pointer is left
// to the stage, which finds the nearest one.
import widgets/list_keys
import ./compass { direction_name }
import ./dial { Straightedge }
import ./drill
import ./marking { Verdict }

// If it's given `marks`, each face is a checkbox. There are no `verdicts` until the mold is open.
pub view Faces(marks: Set<Size>? = none, verdicts: [Verdict] = [], on.toggle: Size) {
  // Only one face is a stop for Tab, and the arrows go on from there.
  var tab_stop: Size = 0
  var has_focus = false

  fn move_focus(event: KeyEvent) {
    move =
      (list_keys.move_for(event.key, :row) else list_keys.move_for(event.key, :column)) else return
    event.prevent_default()
    count = drill.lines.size
    next =
      list_keys.item_after(move, min(@tab_stop, count - 1), count, :wrap, _ => true) else return
    Window.focus("face-{next}")
  }

  fn press_space(event: KeyEvent, face: Size) {
    if event.repeat { return }
    if drill.phase == :asking { on.toggle(face) } else { drill.point_at(face) }
  }

  if @has_focus and drill.phase == :asking and drill.lines.get(@tab_stop) is some(line) {
    <Straightedge through={line.at(0.5)} angle={drill.angle}/>
  }
  <g class="faces" on.keydown={move_focus(event)}>
    for index, line in drill.lines key index {
      (is_marked, verdict) = (marks?.has(index), verdicts.get(index))
      <line
        id="face-{index}"
        class="face {verdict?.name else "unjudged"}"
        class.marked={is_marked == true}
        class.current={drill.current == index or (@has_focus and @tab_stop == index)}
        x1={line.from.x}
        y1={line.from.y}
        x2={line.to.x}
        y2={line.to.y}
        role={if marks is not none { "checkbox" } else { "img" }}
        aria-checked={is_marked}
        aria-label="Face {index + 1}, facing {direction_name(line.outward())}{spoken(verdict)}"
        aria-readonly={if marks is not none { verdict is not none } else { none }}
        tabindex={if index == min(@tab_stop, drill.lines.size - 1) { 0 } else { -1 }}
        on.focus={
          (@tab_stop, @has_focus) = (index, true)
          drill.point_at(index)
        }
        on.blur={
          @has_focus = false
          drill.point_at(none)
        }
        on.keydown.space.prevent={press_space(event, index)}
      />
    }
    for index, line in drill.lines key index {
      <circle class="joint" cx={line.from.x} cy={line.from.y} r="2.6"/>
    }
  </g>
}

table spoken(verdict: Verdict?) -> Str {
  some(:found)       => ", trapped and found"
  some(:missed)      => ", trapped and missed"
  some(:false_alarm) => ", marked but free"
  some(:clear)       => ", free"
  none               => ""
}
