// Which part he's given next. The same progress always deals the same part.
import random
import ./aiming { asks_for_better, grow_for_aiming, has_one_spread }
import ./grower { brings_back, grow_for_marking, has_as_trap, is_fit_to_mark }
import ./progress { Progress }
import ./puzzle { Puzzle, first_puzzle }
import ./slide_grower { asks_for_slides, grow_for_slides }

pub fn next_puzzle(progress: Progress) -> Puzzle {
  // Unless he has yet to begin, or growing fails, the part has all that its grower claims.
  claim identical(result, stand_in(progress)) or match progress.next_task() {
    :mark => is_fit_to_mark(result) and brings_back(result, progress.due())
    :aim => asks_for_better(result) and has_one_spread(result)
    :slide => asks_for_slides(result)
  }

  // Whatever is due, and even if growing fails, he gets the feature that he's practicing.
  claim if progress.practice is some(kind) { is_fit_to_mark(result) and has_as_trap(result, kind) }

  claim if is_new_to_slides(progress) {
    identical(result, Puzzle { ..first_puzzle(), task: :slide })
  }

  // Nothing else is a reason to deal the first part again.
  claim progress.seed is none
    or is_new_to_slides(progress)
    or grow_for_marking returned none
    or grow_for_aiming returned none
    or grow_for_slides returned none
    or grow_for_marking returned some(result)
    or grow_for_aiming returned some(result)
    or grow_for_slides returned some(result)

  if is_new_to_slides(progress) { return first_part(progress) }
  var rng = random.new(progress.seed else return stand_in(progress))
  grown = match progress.next_task() {
    :mark => grow_for_marking(progress.level, progress.due(), edit rng, practice: progress.practice)
    :aim => grow_for_aiming(edit rng)
    :slide => grow_for_slides(edit rng)
  }

  grown else stand_in(progress)
}

// He meets slides on a part that he knows.
fn is_new_to_slides(progress: Progress) -> Bool {
  progress.next_task() == :slide and not progress.has_answered_slides
}

// The drill's very first part, which can be asked about in two ways.
fn first_part(progress: Progress) -> Puzzle {
  Puzzle { ..first_puzzle(), task: if progress.next_task() == :slide { :slide } else { :mark } }
}

// What he's dealt if no part is grown from his seed. The first part won't do for practice, which
// has a stock part for each kind. Those never vary, and a test grows all ten.
fn stand_in(progress: Progress) -> Puzzle {
  claim if progress.practice is none { identical(result, first_part(progress)) }

  kind = progress.practice else return first_part(progress)
  var rng = random.new(0)
  grow_for_marking(:straight, [], edit rng, practice: kind) else panic("each kind has a stock part")
}
