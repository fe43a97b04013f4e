// The state of the drill.
import ./frame { Frame }
import ./marking { Report, grade }
import ./puzzle { first_puzzle }
import ./survey { survey }

pub var puzzle = first_puzzle()

// The positions in `surfaces` of the faces that he has marked.
pub var marks = Set<Size>()

// The face that the pointer or the keyboard is on.
pub var current: Size? = none

// It's there once he has opened the mold on his marks.
pub var report: Report? = none

pub live frame = Frame.around(@puzzle)
pub live surfaces = survey(@puzzle.part, @puzzle.pull())

// Where each surface is on the stage.
pub live lines = @surfaces.map(surface => @frame.place_line(surface.line))

// The opening direction as it's drawn, in degrees clockwise from upright.
pub live angle = @puzzle.tilt + @puzzle.turn

pub fn point_at(face: Size?) { @current = face }

// Marks a face or takes its mark off. Once the mold is open, it only picks the face to explain.
pub fn choose(face: Size) {
  if @report is not none { return point_at(face) }
  if @marks.has(face) { @marks.swap_remove(face) } else { @marks.add(face) }
}

pub fn clear_marks() { @marks = Set<Size>() }

pub fn open_mold() {
  if @report is not none { return }
  @report = grade(@puzzle, @surfaces, @marks)
  @current = none
}
