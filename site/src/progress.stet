// All that's remembered about the apprentice.
import json { Json }
import ./counts { counted_on, largest_count }
import ./features { Kind }
import ./levels { Level }
import ./marking { Outcome }
import ./puzzle { Task }
import ./standing { Standing }

// Each right answer to a level's own task earns a star there, and this many move him up.
pub const stars_to_pass = 3

// `seed` decides the next part, so a reload shows the same one. It's none until he has begun.
// `was_last_round_advanced` says that he was last asked for a direction or for slides.
// `practice` is the feature that he has asked to have on every part.
pub type Progress {
  pub readonly seed: Int? = none,
  pub readonly level: Level = :straight,
  pub readonly answered: Int = 0,
  pub readonly stars: Map<Level, Int> = Map(),
  pub readonly right: Int = 0,
  pub readonly streak: Int = 0,
  pub readonly best_streak: Int = 0,
  pub readonly standings: List<Standing> = [],
  pub readonly was_last_round_advanced: Bool = false,
  pub readonly has_answered_slides: Bool = false,
  pub readonly practice: Kind? = none,
}
  // What's saved can be damaged or edited. These are tested as it's read, and if one fails, he
  // starts afresh.
  claim 0 <= @streak <= @best_streak <= @right <= @answered <= largest_count
  claim every _, earned in @stars { 0 <= earned <= stars_to_pass }
  claim every it in @standings {
    0 <= it.missed <= it.met <= largest_count and 0 <= it.since <= @answered
  }

  claim @practice is none or @level is :straight | :hidden | :slanted

  // allow(slow-guard): there are only ten kinds, so a long list fails at its eleventh item.
  claim every later in 0..@standings.size {
    every earlier in 0..later { @standings[earlier].kind != @standings[later].kind }
  }

  // Only an answer changes what's due, or his stars, whatever methods are added later.
  claim every method except [record] { @standings == old @standings }
  claim every method except [record, earn_star] { @stars == old @stars }

// Saves have the name from before there were slides.
pub Progress is Json { was_last_round_advanced as "has_just_aimed" }

pub fn Progress.new() -> Progress { Progress {} }

pub fn Progress.stars_at(self, level: Level) -> Int { @stars.get(level) else 0 }

pub fn Progress.standing(self, kind: Kind) -> Standing {
  @standings.first_where(it => it.kind == kind) else Standing { kind }
}

// The features that have to come back, with the one that has waited longest first.
pub fn Progress.due(self) -> List<Standing> {
  claim every kind: Kind { @standing(kind).due is none or result.has(@standing(kind)) }
  claim every it in result { it.due is not none and it == @standing(it.kind) }
  claim every i in 1..result.size { result[i - 1].since <= result[i].since }

  Kind.all.map(kind => @standing(kind)).filter(it => it.due is not none).sorted_by(it => it.since)
}

// The last two levels have their own tasks, which take turns with marking while anything has to
// come back.
pub fn Progress.next_task(self) -> Task {
  claim if result == :aim { @level == :direction }
  claim if result == :slide { @level == :side }

  if @was_last_round_advanced and not @due().is_empty() { :mark } else { @level.task }
}

// `task` is what the part asked of him. It isn't always `next_task`, since the part that stands in
// for a direction is one to mark.
pub fn Progress.record(
  edit self,
  task: Task,
  is_right: Bool,
  outcomes: [Outcome],
  free_marks: Size,
  next_seed: Int,
) {
  claim never panics

  // Whatever he missed on this part is due to come back.
  claim every outcome in outcomes {
    outcome.missed == 0 or @standing(outcome.kind).due is not none
  }

  // Every kind moves just as `Standing.after` says, so the claims there hold of what's saved.
  claim every kind: Kind {
    @standing(kind) == (old @standing(kind)).after(outcomes, free_marks, @answered)
  }

  // While anything is due, an answer about a direction or slides is followed by a part to mark.
  claim if @next_task() != :mark { old @next_task() == :mark or @due().is_empty() }

  claim @has_answered_slides == (old @has_answered_slides or old @next_task() == :slide)

  // The answer is counted once, and a wrong one ends his run without spoiling his best.
  claim if old @answered < largest_count {
    @answered == old @answered + 1
      and @right == old @right + (if is_right { 1 } else { 0 })
      and @streak == (if is_right { old @streak + 1 } else { 0 })
      and @best_streak == max(old @best_streak, @streak)
  }

  // He never passes one of the last two levels without showing what it teaches.
  claim @stars_at(:direction) == old @stars_at(:direction) or (task == :aim and is_right)
  claim @stars_at(:side) == old @stars_at(:side) or (task == :slide and is_right)

  // A right answer to the level's own task earns a star there, and only the last moves him up.
  spec level = old @level
  spec had = old @stars_at(@level)
  spec earns = is_right and task == level.task and had < stars_to_pass
  claim every each: Level {
    @stars_at(each) == if earns and each == level { had + 1 } else { old @stars_at(each) }
  }

  claim if earns and had + 1 == stars_to_pass and level != :side {
    Int(@level) == Int(level) + 1
  } else {
    @level == level
  }

  // Practice only ends if he moves up to one of the last two levels.
  claim @practice == if @level is :direction | :side { none } else { old @practice }

  round = counted_on(@answered)
  standings = Kind.all.map(kind => @standing(kind).after(outcomes, free_marks, round))
  asked = @next_task()
  @was_last_round_advanced = asked != :mark
  if asked == :slide { @has_answered_slides = true }
  (@answered, @seed, @standings) = (round, some(next_seed), standings)
  @streak = if is_right { counted_on(@streak) } else { 0 }
  @best_streak = max(@best_streak, @streak)
  if is_right {
    @right = counted_on(@right)
    if task == @level.task { @earn_star() }
  }
}

// Only the last star moves him up, so he can go back to a level that he has passed and stay there.
fn Progress.earn_star(edit self) {
  earned = @stars_at(@level) + 1
  if earned > stars_to_pass { return }
  @stars[@level] = earned
  if earned == stars_to_pass { @move_to(Level.all.get(Int(@level) + 1) else @level) }
}

fn Progress.move_to(edit self, level: Level) {
  if not level.allows_practice() { @practice = none }
  @level = level
}

pub fn Progress.choose_level(edit self, level: Level, next_seed: Int) {
  spec practice = if level is :direction | :side { none } else { old @practice }
  claim identical(self, Progress { ..old self, level, practice, seed: next_seed })

  @move_to(level)
  @seed = next_seed
}

// No count and no star changes. If he's already practicing this kind, he keeps his part too, and it
// returns false.
pub fn Progress.start_practice(edit self, kind: Kind, next_seed: Int) -> ignorable Bool {
  claim result == (old @practice != kind)

  spec level = if old @level is :direction | :side { Level.slanted } else { old @level }
  claim if old @practice == kind {
    identical(self, old self)
  } else {
    identical(self, Progress { ..old self, level, practice: kind, seed: next_seed })
  }

  if @practice == kind { return false }
  if not @level.allows_practice() { @level = :slanted }
  (@practice, @seed) = (some(kind), some(next_seed))
  true
}

pub fn Progress.stop_practice(edit self, next_seed: Int) {
  claim identical(self, Progress { ..old self, practice: none, seed: next_seed })

  (@practice, @seed) = (none, some(next_seed))
}
