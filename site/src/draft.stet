// An answer that he hasn't given yet, which is saved so that a reload doesn't lose it.
import json { Json }
import ./aiming { Swing }
import ./faces { faces_of }
import ./puzzle { Puzzle }

// `seed` is the one that dealt the part.
pub data Draft { seed: Int? = none, marks: List<Size> = [], swing: Swing = 0 }

pub Draft is Json

// Leaves out what this part can't have. A draft may have been edited, or saved by a version of the
// page that grew another part from the same seed.
pub fn Draft.fitted_to(self, puzzle: Puzzle) -> Draft {
  // Nothing that's saved can change the pull on a part that he has to mark.
  claim if puzzle.task == :mark { result.swing == 0 }

  if puzzle.task == :aim { return Draft { ..self, marks: [] } }
  count = faces_of(puzzle.part.outline, puzzle.pull()).size
  Draft { ..self, marks: @marks.filter(face => face < count), swing: 0 }
}
