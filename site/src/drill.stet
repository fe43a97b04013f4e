// The state of the drill.
import ./frame { Frame }
import ./marking { Report, grade }
import ./puzzle { first_puzzle }
import ./survey { survey }

// How long the halves take to catch. The verdict waits for that.
const time_to_catch = 1.2s

pub type Phase = asking | opening | opened

pub var puzzle = first_puzzle()
pub var phase = Phase.asking

// The positions in `surfaces` of the faces that he has marked.
pub var marks = Set<Size>()

// The face that the pointer or the keyboard is on.
pub var current: Size? = none

// It's there once he has opened the mold on his marks.
pub var report: Report? = none

pub live frame = Frame.around(@puzzle)
pub live pull = @puzzle.pull()
pub live surfaces = survey(@puzzle.part, @pull)
pub live current_surface = if @current is some(face) { @surfaces.get(face) } else { none }

// Where each surface is on the stage.
pub live lines = @surfaces.map(surface => @frame.place_line(surface.line))

// The opening direction as it's drawn, in degrees clockwise from upright.
pub live angle = @puzzle.tilt + @puzzle.turn

pub fn point_at(face: Size?) { @current = face }

// Marks a face or takes its mark off. Once the mold is open, it only picks the face to explain.
pub fn choose(face: Size) {
  if @phase != :asking { return point_at(face) }
  if @marks.has(face) { @marks.swap_remove(face) } else { @marks.add(face) }
}

pub fn clear_marks() {
  if @phase == :asking { @marks = Set<Size>() }
}

pub action open_mold() {
  skip if running

  if @phase != :asking { return }
  graded = grade(@puzzle, @surfaces, @marks)
  (@phase, @current) = (:opening, none)
  await sleep(time_to_catch)
  (@phase, @report) = (:opened, graded)
}
