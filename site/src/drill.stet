// The state of the drill.
import storage
import ./frame { Frame }
import ./levels { Level }
import ./marking { Outcome, Report, grade }
import ./progress { Progress }
import ./survey { survey }

// How long the halves take to catch. The verdict waits for that.
const time_to_catch = 1.2s

pub type Phase = asking | opening | opened

// If he goes on in another tab, this one follows, so that no part is counted twice.
live saved = storage.slot("progress", Progress {}, on.outside_change: deal())

// His progress as it was when this part was dealt. An answer is saved as soon as it's given, but
// the page shows what it changed only along with the verdict.
pub var dealt = @saved.value
pub live progress = if @phase == :opened { @saved.value } else { @dealt }

pub var phase = Phase.asking

// The positions in `surfaces` of the faces that he has marked.
pub var marks = Set<Size>()

// The face that the pointer or the keyboard is on.
pub var current: Size? = none

// It's there once he has opened the mold on his marks.
pub var report: Report? = none

pub live puzzle = @dealt.next_puzzle()
pub live frame = Frame.around(@puzzle)
pub live pull = @puzzle.pull()
pub live surfaces = survey(@puzzle.part, @pull)
pub live current_surface = if @current is some(face) { @surfaces.get(face) } else { none }

// Where each surface is on the stage.
pub live lines = @surfaces.map(surface => @frame.place_line(surface.line))

// The opening direction as it's drawn, in degrees clockwise from upright.
pub live angle = @puzzle.tilt + @puzzle.turn

pub fn point_at(face: Size?) { @current = face }

// Marks a face or takes its mark off. Once the mold is open, it only picks the face to explain.
pub fn choose(face: Size) {
  if @phase != :asking { return point_at(face) }
  if @marks.has(face) { @marks.swap_remove(face) } else { @marks.add(face) }
}

pub fn clear_marks() {
  if @phase == :asking { @marks = Set<Size>() }
}

pub action open_mold() {
  skip if running

  if @phase != :asking { return }
  graded = grade(@puzzle, @surfaces, @marks)
  record(graded.is_perfect(), graded.outcomes)
  (@phase, @current) = (:opening, none)
  await sleep(time_to_catch)
  (@phase, @report) = (:opened, graded)
}

// Only the first answer to a part counts.
fn record(is_right: Bool, outcomes: [Outcome]) {
  (seed, next_seed) = (@dealt.seed, new_seed())
  @saved.change(it => if it.seed == seed { it.record(is_right, outcomes, next_seed) })
}

pub fn choose_level(level: Level) {
  if level == @progress.level { return }
  seed = new_seed()
  @saved.change(it => it.choose_level(level, seed))
  deal()
}

pub fn deal() {
  open_mold.stop()
  @dealt = @saved.value
  (@phase, @marks, @current, @report) = (:asking, Set<Size>(), none, none)
}

fn new_seed() -> Int { Random.below(1_000_000_000_000) }
