// Grows parts to be marked, around the features that he has missed and any that he's practicing. It
// works by trial: a graft that spoils the part is thrown away.
import random { Rng }
import ./bodies { Body }
import ./faces { leaves_mold }
import ./fairness { blames_every_trap, has_close_call, is_readable, is_roomy, readable_surfaces }
import ./features { Kind }
import ./grafting { filled, grown_somewhere, pick }
import ./levels { Level }
import ./parts { Graft }
import ./puzzle { Heading, Puzzle, Return, Twist }
import ./standing { Standing }
import ./survey { survey }

part proofs/grower

const attempts = 400

// After this many attempts to fit two missed features on one part, the second waits for the next.
const attempts_at_a_pair = 40

// Now and then a part has no trap at all, so that he can't count on there being one.
const chance_of_no_trap = 0.12

// A feature that comes back turned faces at least this many degrees from where it was missed.
const least_turn = 60

// What has to trap a part for it to be dealt. In practice, that's a feature of one kind.
type Trap = nothing | anything | feature(Kind)

// The part passed every check of fairness, and no trap on it can be missed without a feature to
// bring back.
pub spec fn is_fit_to_mark(puzzle: Puzzle) -> Bool {
  opaque

  surfaces = survey(puzzle.part, puzzle.pull())
  puzzle.task == :mark
    and is_roomy(puzzle.part.outline)
    and not has_close_call(puzzle.part.outline, puzzle.pull())
    and is_readable(surfaces, puzzle.pull())
    and blames_every_trap(surfaces)
}

// The feature is of the kind that he missed, and has the twist that's due.
spec fn is_disguised(puzzle: Puzzle, back: Return, missed: Standing) -> Bool {
  if back.feature >= puzzle.part.features.size { return false }
  feature = puzzle.part.features[back.feature]
  turn = (feature.heading + puzzle.turn - missed.heading).floor_mod(360)
  feature.kind == missed.kind and back.twist == missed.due and match back.twist {
    :turned => 60 <= turn <= 300
    :shrunk => feature.scale == :small
    :tucked => feature.is_tucked
  }
}

spec fn are_disguised(puzzle: Puzzle, due: [Standing]) -> Bool {
  puzzle.returns.size <= due.size
    and every i, back in puzzle.returns { is_disguised(puzzle, back, due[i]) }
}

// If anything is due, the most urgent feature comes back, and perhaps the next. Each is a trap.
pub spec fn brings_back(puzzle: Puzzle, due: [Standing]) -> Bool {
  opaque

  surfaces = survey(puzzle.part, puzzle.pull())
  min(due.size, 1) <= puzzle.returns.size <= 2
    and are_disguised(puzzle, due)
    and every back in puzzle.returns {
      any surface in surfaces { surface.is_trapped() and surface.blame == back.feature }
    }
}

// A face is trapped, and is put down to a feature of this kind.
pub spec fn has_as_trap(puzzle: Puzzle, kind: Kind) -> Bool {
  opaque

  any surface in survey(puzzle.part, puzzle.pull()) {
    any i, feature in puzzle.part.features {
      surface.is_trapped() and surface.blame == i and feature.kind == kind
    }
  }
}

// `due` has the features that have to come back, the most urgent first. Returns none if every
// attempt fails, which the tests have never seen.
pub fn grow_for_marking(
  level: Level,
  due: [Standing],
  edit rng: Rng,
  practice: Kind? = none,
) -> Puzzle? {
  claim if result is some(puzzle) { is_fit_to_mark(puzzle) }
  claim if result is some(puzzle) { brings_back(puzzle, due) }
  claim if result is some(puzzle) and practice is some(kind) { has_as_trap(puzzle, kind) }

  // At the first level he isn't warned that a part may have no trap, so each has one.
  claim if result is some(puzzle) and level == :straight {
    not leaves_mold(puzzle.part.outline, puzzle.pull())
  }

  trap = trap_to_grow(level, due, practice, edit rng)
  for attempt in 0..attempts {
    wanted = due[..min(due.size, if attempt < attempts_at_a_pair { 2 } else { 1 })]
    seeded = grown_around(wanted, trap, level, edit rng) else continue
    puzzle = filled_out(seeded, trap, level, edit rng) else continue
    if is_trapped_by(puzzle, trap) {
      proof returns_are_kept(puzzle, seeded, due, wanted.size)
      return puzzle
    }
  }

  none
}

fn trap_to_grow(level: Level, due: [Standing], practice: Kind?, edit rng: Rng) -> Trap {
  if practice is some(kind) { return :feature(kind) }
  may_be_free = due.is_empty() and level != :straight
  if may_be_free and rng.chance(chance_of_no_trap) { :nothing } else { :anything }
}

// A body with just the features that the part has to have.
fn grown_around(wanted: [Standing], trap: Trap, level: Level, edit rng: Rng) -> Puzzle? {
  claim if result is some(puzzle) {
    is_sound(puzzle) and puzzle.returns.size == wanted.size and are_disguised(puzzle, wanted)
  }

  // Even the first level turns its drawing on its side for a feature that's to come back turned.
  is_turning = wanted.any(standing => standing.due == Twist.turned)
  turn_step = if is_turning { min(level.turn_step, 90) } else { level.turn_step }
  var puzzle = try bare_puzzle(level, turn_step * rng.below(360 / turn_step), edit rng)
  for i, standing in wanted {
    invariant is_sound(puzzle) and puzzle.returns.size == i and are_disguised(puzzle, wanted)

    puzzle = try brought_back(puzzle, standing, edit rng)
  }

  if trap is :feature(kind) { with_feature(puzzle, kind, edit rng) } else { puzzle }
}

// A body with no features, which leaves the mold as it is.
fn bare_puzzle(level: Level, turn: Int, edit rng: Rng) -> Puzzle? {
  claim if result is some(puzzle) { is_sound(puzzle) and puzzle.returns.is_empty() }

  body = pick(Body.all, edit rng)
  puzzle = Puzzle { part: body.made(edit rng), tilt: pick(level.tilts(), edit rng), turn }
  if leaves_mold(puzzle.part.outline, puzzle.pull()) and is_fair(puzzle) { puzzle } else { none }
}

fn brought_back(take puzzle: Puzzle, standing: Standing, edit rng: Rng) -> Puzzle? {
  proved require puzzle.task == :mark
  claim if result is some(grown) {
    builds_on(grown, old puzzle)
      and is_sound(grown)
      and grown.returns.last() is some(back)
      and grown.returns == old puzzle.returns + [back]
      and is_disguised(grown, back, standing)
  }

  twist = try standing.due
  graft = Graft {
    kind: standing.kind,
    scale: if twist == :shrunk { :small } else { :full },
    is_tucked: twist == :tucked,
  }

  // A tucked feature is added after its lip.
  feature = puzzle.part.features.size + if graft.is_tucked { 1 } else { 0 }
  var expecting = puzzle
  expecting.returns.push(Return { feature, twist })
  grown_somewhere(expecting, graft, edit rng, candidate => {
    turn = angle_between(candidate.heading_of(feature), standing.heading)
    (twist != :turned or turn >= least_turn) and is_fair(candidate)
  })
}

fn angle_between(a: Heading, b: Heading) -> Int { min((a - b).abs(), 360 - (a - b).abs()) }

// The feature needn't be a trap yet. A rib is only one where something is in line with it, so to
// ask for that now would rule out many bodies.
fn with_feature(take puzzle: Puzzle, kind: Kind, edit rng: Rng) -> Puzzle? {
  proved require is_sound(puzzle)
  claim if result is some(grown) {
    is_sound(grown) and builds_on(grown, old puzzle) and grown.returns == old puzzle.returns
  }

  if puzzle.part.features.any(feature => feature.kind == kind) { return puzzle }
  grown_somewhere(puzzle, Graft { kind }, edit rng, is_fair)
}

// Adds features of the level's own kinds, until the part has the level's number.
fn filled_out(start: Puzzle, trap: Trap, level: Level, edit rng: Rng) -> Puzzle? {
  proved require is_sound(start)
  claim if result is some(full) {
    is_sound(full)
      and builds_on(full, start)
      and full.returns == start.returns
      and not full.part.features.is_empty()
  }

  filled(
    start,
    level.feature_count,
    3 * level.feature_count,
    edit rng,
    dice => Graft { kind: pick(level.kinds(), edit dice) },
    it => (trap != :nothing or leaves_mold(it.part.outline, it.pull())) and is_fair(it),
  )
}

fn is_trapped_by(puzzle: Puzzle, trap: Trap) -> Bool {
  claim if trap is :feature(kind) { result == has_as_trap(puzzle, kind) }
  claim if result {
    leaves_mold(puzzle.part.outline, puzzle.pull()) == (trap == :nothing)
  }

  match trap {
    :nothing => leaves_mold(puzzle.part.outline, puzzle.pull())
    :anything => not leaves_mold(puzzle.part.outline, puzzle.pull())
    :feature(kind) => puzzle.surfaces().any(surface => {
      surface.blame is some(feature) and puzzle.part.features[feature].kind == kind
    })
  }
}

// The part can be read, and each feature that has come back is a trap again.
fn is_fair(puzzle: Puzzle) -> Bool {
  readable_surfaces(puzzle) is some(surfaces)
    and puzzle.returns.all(it => surfaces.any(surface => surface.blame == it.feature))
}
