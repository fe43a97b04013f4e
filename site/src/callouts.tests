import random
import ./slide_grower { grow_for_slides }
import ./undercuts { undercuts_of }

test "each letter is on the stage, and clear of the others and of every arrow's start" (seed: u32) {
  var rng = random.new(seed)
  puzzle = grow_for_slides(edit rng) else panic("no part was grown")
  surfaces = puzzle.surfaces()
  placed = callouts(undercuts_of(surfaces), surfaces, Frame.around(puzzle))
  for i, callout in placed {
    expect max(callout.letter.x.abs(), callout.letter.y.abs()) + letter_radius < 320.0
    expect placed[..i].all(it => (it.letter - callout.letter).length() > 2.0 * letter_radius)
    expect placed.all(it => (it.middle - callout.letter).length() > letter_radius + 8.0)
  }
}
