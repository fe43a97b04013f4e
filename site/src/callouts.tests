import ./shapes { part_for_slides }
import ./undercuts { undercuts_of }

test "each letter is on the stage, and clear of the others and of every arrow's start" (seed: u32) {
  puzzle = part_for_slides(seed)
  surfaces = puzzle.surfaces()
  placed = callouts(undercuts_of(surfaces), surfaces, Frame.around(puzzle))
  for i, callout in placed {
    expect max(callout.letter.x.abs(), callout.letter.y.abs()) + letter_radius < 320.0
    expect placed[..i].all(it => (it.letter - callout.letter).length() > 2.0 * letter_radius)
    expect placed.all(it => (it.middle - callout.letter).length() > letter_radius + 8.0)
  }
}
