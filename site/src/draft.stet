// The answer that he's making. It's saved until he gives it, so that a reload doesn't lose it.
import json { Json }
import ./aiming { Swing }
import ./puzzle { Puzzle }
import ./slide_marking { Choices }
import ./undercuts { undercuts_of }

// `seed` is the one that dealt the part. Each kind of round uses just one of the other fields.
pub data Draft {
  seed: Int? = none,
  marks: List<Size> = [],
  swing: Swing = 0,
  choices: Choices = Map(),
}

pub Draft is Json

// Leaves out what this part can't have. A draft may have been edited, or saved by a version of the
// page that grew another part from the same seed.
pub fn Draft.fitted_to(self, puzzle: Puzzle) -> Draft {
  // Nothing that's saved can change the pull on a part that he has to mark, or to free with slides.
  claim if puzzle.task != :aim { result.swing == 0 }

  surfaces = puzzle.surfaces()
  match puzzle.task {
    :mark => Draft { seed: @seed, marks: @marks.filter(face => face < surfaces.size) }
    :aim => Draft { seed: @seed, swing: @swing }
    :slide => {
      count = undercuts_of(surfaces).size
      Draft { seed: @seed, choices: @choices.filter((undercut, _) => undercut < count) }
    }
  }
}
