// The state that every kind of round shares: the part that's dealt, the answer that he's making,
// and whether the mold is open. What an answer means is left to marking_round.stet,
// aiming_round.stet and slide_round.stet.
import storage
import ./dealer { next_puzzle }
import ./draft { Draft }
import ./features { Kind }
import ./frame { Frame }
import ./levels { Level }
import ./marking { Outcome }
import ./pull { Pull }
import ./saves { saved_progress }
import ./survey { survey }

// How long the halves take to catch. The verdict waits for that.
const time_to_catch = 1.2s

pub type Phase = asking | opening | opened

// If he goes on in another tab, this one follows, so that no part is counted twice.
live saved = saved_progress(on.outside_change: deal())

// A save that fails is reported when he answers, and not at every mark.
live saved_draft =
  storage.slot("draft", Draft {}, shows_notice: false, on.outside_change: resume_draft())

// His progress as it was when this part was dealt.
pub var dealt = @saved.value

// His progress as it's shown. An answer is saved as soon as it's given, but shows with its verdict.
pub var progress = @saved.value

pub live has_lost_progress = @saved.is_lost

// His answer so far. It only changes while he's being asked, so a round's report can follow it.
pub var draft = Draft {}

// The wrong answer that he had given when he asked to be shown a right one.
pub var abandoned: Draft? = none
pub live was_shown = @abandoned is not none

var has_verdict = false

// The mold is only opening while that action runs, so stopping it can't leave the mold half open.
pub live phase: Phase = if open_mold.running {
  :opening
} else if @has_verdict {
  :opened
} else {
  :asking
}

// The face that the pointer or the keyboard is on.
pub var current: Size? = none

pub live puzzle = next_puzzle(@dealt)
pub live frame = Frame.around(@puzzle)
pub live tilt = @puzzle.tilt + @draft.swing
pub live pull = Pull.at(@tilt)
pub live surfaces = survey(@puzzle.part, @pull)
pub live current_surface = if @current is some(face) { @surfaces.get(face) } else { none }

// Where each surface is on the stage.
pub live lines = @surfaces.map(surface => @frame.place_line(surface.line))

// The opening direction as it's drawn, in degrees clockwise from upright.
pub live angle = @tilt + @puzzle.turn

task resume_after_reload { resume_draft() }

pub fn point_at(face: Size?) { @current = face }

pub fn revise(take answer: Draft) {
  if @phase != :asking { return }
  @draft = Draft { ..answer, seed: @dealt.seed }

  // A part that has been answered is never dealt again, so a second try at it isn't saved.
  if @dealt.seed == @saved.value.seed { @saved_draft.set(@draft) }
}

fn resume_draft() {
  if @phase != :asking or @saved_draft.value.seed != @dealt.seed { return }
  @draft = @saved_draft.value.fitted_to(@puzzle)
}

// Records his answer as its round has graded it, and gives the verdict once the halves have caught.
// They start after `delay`.
pub action open_mold(
  is_right: Bool,
  outcomes: List<Outcome>,
  free_marks: Size = 0,
  delay: Duration = 0s,
) {
  skip if running

  if @has_verdict { return }
  record(is_right, outcomes, free_marks)
  @current = none
  await sleep(delay + time_to_catch)
  (@has_verdict, @progress) = (true, @saved.value)
}

// Only the first answer to a part counts. If this finds a save that the tab hadn't heard of, the
// next part is dealt at once, which stops `open_mold`.
fn record(is_right: Bool, outcomes: [Outcome], free_marks: Size) {
  (seed, task, next_seed) = (@dealt.seed, @puzzle.task, new_seed())
  @saved.change(it => if it.seed == seed {
    it.record(task, is_right, outcomes, free_marks, next_seed)
  })
}

pub fn try_again() { @has_verdict = false }

// Shuts the mold, so that the round can put a right answer in place of his.
pub fn give_up() {
  @abandoned = @draft
  try_again()
}

pub fn choose_level(level: Level) {
  if level == @progress.level { return }
  seed = new_seed()
  @saved.change(it => it.choose_level(level, seed))
  deal()
}

pub fn start_practice(kind: Kind) {
  seed = new_seed()
  has_changed = @saved.change(it => it.start_practice(kind, seed))

  // If he was already practicing it, the part stays, with his marks or its verdict.
  if has_changed { deal() }
}

pub fn stop_practice() {
  seed = new_seed()
  @saved.change(it => it.stop_practice(seed))
  deal()
}

pub fn start_over() {
  @saved.erase()
  @saved_draft.set(Draft {})
  deal()
}

pub fn deal() {
  open_mold.stop()
  (@dealt, @progress) = (@saved.value, @saved.value)
  (@draft, @abandoned, @has_verdict, @current) = (Draft {}, none, false, none)
  resume_draft()
}

fn new_seed() -> Int { Random.below(1_000_000_000_000) }
