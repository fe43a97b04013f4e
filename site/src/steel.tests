import ./helpers { area }
import ./puzzle { first_puzzle }
import ./survey { survey }

fn first_halves(degrees: Int) -> List<Half> {
  (part, pull) = (first_puzzle().part, Pull.at(degrees))
  halves(part.outline, degrees, survey(part, pull), Frame {
    center: Vector {},
    scale: 1.0,
    turn: 0,
  })
}

test "the top half is locked under the hook and in the side groove, and the bottom one is free" {
  [top, bottom] = first_halves(0) else panic("a mold has two halves")
  expect top.pockets.map(pocket => area(pocket).round()) == [30.0 * 40.0, 40.0 * 30.0]
  expect bottom.pockets.is_empty()
}

test "under any pull, the steel and the part fill the mold exactly" (degrees: u8) {
  corners = first_puzzle().part.outline.corners().map(it => Vector.of(it).turned(-Int(degrees)))
  (left, right) = extent(corners.map(corner => corner.x))
  (top, bottom) = extent(corners.map(corner => corner.y))
  mold = (right - left + 2.0 * wall) * (bottom - top + 2.0 * wall)

  var filled = area(corners)
  for steel in first_halves(degrees) {
    for shape in [steel.block] + steel.pockets { filled += area(shape) }
  }

  expect filled.is_near(mold, 1.0)
}
