import ./dealer { next_puzzle }
import ./frame { extent }
import ./helpers { area }
import ./levels { Level }
import ./model { is_deep_in_plastic }
import ./mold_box { wall }
import ./puzzle { first_puzzle }
import ./shapes { beginner_at, part_of }
import ./survey { survey }
import ./vector { Line }

const as_it_is = Frame { center: Vector {}, scale: 1.0, turn: 0 }

fn first_halves(degrees: Int) -> List<Half> {
  (part, pull) = (first_puzzle().part, Pull.at(degrees))
  halves(part.outline, degrees, survey(part, pull), as_it_is)
}

test "the top half is locked under the hook and in the side groove, and the bottom one is free" {
  [top, bottom] = first_halves(0) else panic("a mold has two halves")
  expect top.pockets.map(pocket => area(pocket).round()) == [30.0 * 40.0, 40.0 * 30.0]
  expect bottom.pockets.is_empty()
}

test "a pocket that begins at the parting line leaves the block's wall whole" {
  // There's a notch in each side of a square, from its top corner to its bottom one.
  part = part_of([(0, 0), (100, 0), (80, 50), (100, 100), (0, 100), (20, 50)])
  [top, _] = halves(part.outline, 0, survey(part, Pull.at(0)), as_it_is) else panic("there are two")
  expect top.pockets.map(pocket => area(pocket).round()) == [1000.0, 1000.0]
  expect area(top.block).round() == 168.0 * 134.0 - 100.0 * 100.0
}

test "under any pull, the steel and the part fill the mold exactly" (degrees: u8) {
  corners = first_puzzle().part.outline.corners().map(it => Vector.of(it).turned(-Int(degrees)))
  (left, right) = extent(corners.map(corner => corner.x))
  (top, bottom) = extent(corners.map(corner => corner.y))
  mold = (right - left + 2.0 * wall) * (bottom - top + 2.0 * wall)

  var filled = area(corners)
  for steel in first_halves(degrees) {
    for shape in [steel.block] + steel.pockets { filled += area(shape) }
  }

  expect filled.is_near(mold, 1.0)
}

test "on grown parts, the steel fills the mold, and each block can leave without touching the part" {
  set_time_limit(120s)
  for seed in 0..48 {
    puzzle = next_puzzle(beginner_at(Level.all[seed % Level.all.size], seed))
    (outline, surfaces) = (puzzle.part.outline, puzzle.surfaces())
    corners = outline.corners().map(it => Vector.of(it).turned(-puzzle.tilt))
    (left, right) = extent(corners.map(corner => corner.x))
    (top, bottom) = extent(corners.map(corner => corner.y))

    var filled = area(corners)
    for steel in halves(outline, puzzle.tilt, surfaces, as_it_is) {
      for shape in [steel.block] + steel.pockets { filled += area(shape) }
      step = Vector { y: if steel.way == :forward { -7.0 } else { 7.0 } }
      for i in 1..steel.block.size {
        middle = Line { from: steel.block[i - 1], to: steel.block[i] }.at(0.47)
        for n in 0..40 {
          expect not is_deep_in_plastic(corners, middle + step * F64(n))
        }
      }
    }

    expect filled.is_near((right - left + 2.0 * wall) * (bottom - top + 2.0 * wall), 2.0)
  }
}
