// The state of the drill.
import ./frame { Frame }
import ./puzzle { first_puzzle }

pub var puzzle = first_puzzle()

pub live frame = Frame.around(@puzzle)

// The opening direction as it's drawn, in degrees clockwise from upright.
pub live angle = @puzzle.tilt + @puzzle.turn
