// A round in which he aims the mold. After a wrong answer he can try again, or be shown.
import ./aiming { Swing, workable_swings }
import ./aiming_marking { grade_direction }
import ./draft { Draft }
import ./drill

// How far he has turned the mold.
pub live swing = drill.draft.swing

pub live report = grade_direction(drill.puzzle, @swing)
pub live workable = workable_swings(drill.puzzle)

// The direction that he was given is known to catch.
pub live is_ready = @swing != 0

pub fn aim(chosen: Swing) {
  if chosen != @swing { drill.revise(Draft { swing: chosen }) }
}

pub fn open_mold() { drill.open_mold(@report.is_perfect, @report.outcomes) }

// Opens the mold in the middle of the directions that work.
pub fn show_answer() {
  drill.give_up()
  aim(@workable[@workable.size / 2])
  open_mold()
}
