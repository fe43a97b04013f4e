// The state of the drill.
import ./frame { Frame }
import ./puzzle { first_puzzle }
import ./survey { survey }

pub var puzzle = first_puzzle()

// The positions in `surfaces` of the faces that he has marked.
pub var marks = Set<Size>()

// The face that the pointer or the keyboard is on.
pub var current: Size? = none

pub live frame = Frame.around(@puzzle)
pub live surfaces = survey(@puzzle.part, @puzzle.pull())

// Where each surface is on the stage.
pub live lines = @surfaces.map(surface => @frame.place_line(surface.line))

// The opening direction as it's drawn, in degrees clockwise from upright.
pub live angle = @puzzle.tilt + @puzzle.turn

pub fn point_at(face: Size?) { @current = face }

pub fn choose(face: Size) {
  if @marks.has(face) { @marks.swap_remove(face) } else { @marks.add(face) }
}

pub fn clear_marks() { @marks = Set<Size>() }
