// The state of the drill.
import storage
import ./aiming { Swing, workable_swings, works }
import ./dealer { next_puzzle }
import ./draft { Draft }
import ./features { Kind }
import ./frame { Frame }
import ./levels { Level }
import ./marking { Outcome, Report, caught_at, grade }
import ./obstacles { Obstacle, obstacles }
import ./pull { Pull }
import ./saves { saved_progress }
import ./slide_marking { Choices, SlideReport, grade_slides }
import ./slides { Choice }
import ./solutions { right_choice }
import ./survey { survey }
import ./undercuts { Undercut, undercuts_of }
import ./vector { Vector }

// How long the halves take to catch. The verdict waits for that.
const time_to_catch = 1.2s

// How much later they start if slides have to move first.
const time_for_slides = 750ms

pub type Phase = asking | opening | opened

// If he goes on in another tab, this one follows, so that no part is counted twice.
live saved = saved_progress(on.outside_change: deal())

// A save that fails is reported when he answers, and not at every mark.
live saved_draft =
  storage.slot("draft", Draft {}, shows_notice: false, on.outside_change: resume_draft())

// His progress as it was when this part was dealt.
pub var dealt = @saved.value

// His progress as it's shown. An answer is saved as soon as it's given, but shows with its verdict.
pub var progress = @saved.value

pub live has_lost_progress = @saved.is_lost

var has_verdict = false

// The mold is only opening while that action runs, so stopping it can't leave the mold half open.
pub live phase: Phase = if open_mold.running {
  :opening
} else if @has_verdict {
  :opened
} else {
  :asking
}

// The positions in `surfaces` of the faces that he has marked.
pub var marks = Set<Size>()

// The face that the pointer or the keyboard is on.
pub var current: Size? = none

// It's there once he has opened the mold on his marks.
pub var report: Report? = none

// How far he has turned the mold, and whether he had to be shown how far.
pub var swing: Swing = 0
pub var was_shown = false

// What he has chosen for each undercut, and those for which he had to be shown.
pub var choices: Choices = Map()
pub var corrected = List<Undercut>()

pub live puzzle = next_puzzle(@dealt)
pub live frame = Frame.around(@puzzle)
pub live tilt = @puzzle.tilt + @swing
pub live pull = Pull.at(@tilt)
pub live surfaces = survey(@puzzle.part, @pull)
pub live current_surface = if @current is some(face) { @surfaces.get(face) } else { none }

// Where each surface is on the stage.
pub live lines = @surfaces.map(surface => @frame.place_line(surface.line))

// The opening direction as it's drawn, in degrees clockwise from upright.
pub live angle = @tilt + @puzzle.turn

pub live is_aiming = @puzzle.task == :aim and @phase == :asking
pub live is_solved = @puzzle.task == :aim and @phase == :opened and works(@puzzle, @swing)
pub live workable = if @puzzle.task == :aim { workable_swings(@puzzle) } else { [] }

pub live is_choosing = @puzzle.task == :slide and @phase == :asking
pub live undercuts = if @puzzle.task == :slide { undercuts_of(@surfaces) } else { [] }

// It's there once the mold starts to open on his choices.
pub live slide_report: SlideReport? = if @puzzle.task == :slide and @phase != :asking {
  grade_slides(@puzzle, @surfaces, @choices)
} else {
  none
}

pub live has_slides = @choices.any((_, choice) => choice is :slide(_))
pub live freed = if @slide_report is some(judged) { judged.freed } else { [] }

// For each undercut, what's in the way of a slide that didn't withdraw.
pub live in_the_way: List<List<Obstacle>> = List.filled_by(@undercuts.size, position => {
  undercut = @undercuts[position]
  if @slide_report?.wrong.has(undercut) != true { return [] }
  some(:slide(slide)) = @choices.get(position) else return []
  faces = undercut.among(@surfaces).map(it => it.line)
  obstacles(@puzzle.part.outline, faces, Vector.along(slide.pull(@puzzle), :forward))
})

task resume_after_reload { resume_draft() }

pub fn point_at(face: Size?) { @current = face }

// Marks a face or takes its mark off.
pub fn toggle(face: Size) {
  if @phase != :asking { return }
  if @marks.has(face) { @marks.swap_remove(face) } else { @marks.add(face) }
  save_draft()
}

pub fn clear_marks() {
  if @phase != :asking { return }
  @marks = Set<Size>()
  save_draft()
}

pub fn aim(chosen: Swing) {
  if not @is_aiming or chosen == @swing { return }
  @swing = chosen
  save_draft()
}

pub fn choose_for(undercut: Size, choice: Choice) {
  if not @is_choosing { return }
  @choices[undercut] = choice
  save_draft()
}

// A part that has been answered is never dealt again, so a second try at it isn't saved.
fn save_draft() {
  if @dealt.seed != @saved.value.seed { return }
  @saved_draft.set(Draft {
    seed: @dealt.seed,
    marks: @marks.keys(),
    swing: @swing,
    choices: @choices,
  })
}

fn resume_draft() {
  if @phase != :asking or @saved_draft.value.seed != @dealt.seed { return }
  draft = @saved_draft.value.fitted_to(@puzzle)
  (@marks, @swing, @choices) = (Set.of(draft.marks), draft.swing, draft.choices)
}

pub action open_mold() {
  skip if running

  if @has_verdict { return }
  graded = if @puzzle.task == :mark { grade(@puzzle, @surfaces, @marks) } else { none }
  match graded {
    some(marked) => record(marked.is_perfect(), marked.outcomes, marked.count(:false_alarm))
    none if @puzzle.task == :slide => {
      judged = grade_slides(@puzzle, @surfaces, @choices)
      record(judged.is_perfect(), judged.outcomes, free_marks: 0)
    }
    none => record(works(@puzzle, @swing), caught_at(@puzzle, @swing), free_marks: 0)
  }

  @current = none
  await sleep(if @has_slides { time_for_slides + time_to_catch } else { time_to_catch })
  (@has_verdict, @report, @progress) = (true, graded, @saved.value)
}

pub fn try_again() {
  if @puzzle.task != :mark { @has_verdict = false }
}

// Opens the mold in the middle of the directions that work, or with his wrong choices put right.
pub action show_answer() {
  skip if running

  if @slide_report is some(judged) { @corrected = judged.wrong }
  try_again()
  if @puzzle.task == :aim { aim(@workable[@workable.size / 2]) }
  for position, undercut in @undercuts {
    if @corrected.has(undercut) {
      choose_for(position, right_choice(@puzzle, @surfaces, undercut))
    }
  }

  @was_shown = true

  // The halves have to be taken off the stage, or their motion wouldn't start again.
  await next_draw()
  open_mold()
}

// Only the first answer to a part counts. If this finds a save that the tab hadn't heard of, the
// next part is dealt at once, which stops `open_mold`.
fn record(is_right: Bool, outcomes: [Outcome], free_marks: Size) {
  (seed, task, next_seed) = (@dealt.seed, @puzzle.task, new_seed())
  @saved.change(it => if it.seed == seed {
    it.record(task, is_right, outcomes, free_marks, next_seed)
  })
}

pub fn choose_level(level: Level) {
  if level == @progress.level { return }
  seed = new_seed()
  @saved.change(it => it.choose_level(level, seed))
  deal()
}

pub fn start_practice(kind: Kind) {
  seed = new_seed()
  has_changed = @saved.change(it => it.start_practice(kind, seed))

  // If he was already practicing it, the part stays, with his marks or its verdict.
  if has_changed { deal() }
}

pub fn stop_practice() {
  seed = new_seed()
  @saved.change(it => it.stop_practice(seed))
  deal()
}

pub fn start_over() {
  @saved.erase()
  @saved_draft.set(Draft {})
  deal()
}

pub fn deal() {
  open_mold.stop()
  show_answer.stop()
  (@dealt, @progress) = (@saved.value, @saved.value)
  (@swing, @choices, @corrected, @was_shown) = (0, Map(), [], false)
  (@has_verdict, @marks, @current, @report) = (false, Set<Size>(), none, none)
  resume_draft()
}

fn new_seed() -> Int { Random.below(1_000_000_000_000) }
