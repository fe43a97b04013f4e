// A round in which he marks the trapped faces. He gets one try.
import ./draft { Draft }
import ./drill
import ./marking { grade }

// The positions in `drill.surfaces` of the faces that he has marked.
pub live marks = Set.of(drill.draft.marks)

pub live report = grade(drill.puzzle, drill.surfaces, @marks)

// Marks a face, or takes its mark off.
pub fn toggle(face: Size) {
  var toggled = copy @marks
  if toggled.has(face) { toggled.swap_remove(face) } else { toggled.add(face) }
  drill.revise(Draft { marks: toggled.keys() })
}

pub fn clear() { drill.revise(Draft {}) }

pub fn open_mold() {
  drill.open_mold(@report.is_perfect(), @report.outcomes, free_marks: @report.count(:false_alarm))
}
