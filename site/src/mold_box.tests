import ./dealer { next_puzzle }
import ./levels { Level }
import ./shapes { beginner_at }
import ./steel { halves }

test "a shape is out of the mold once all of it is past one side" {
  box = MoldBox { low: Vector {}, high: Vector { x: 100.0, y: 60.0 } }
  shape = [Vector { x: 70.0, y: 10.0 }, Vector { x: 80.0, y: 20.0 }]
  expect [90, 270, 45, 135].map(degrees => box.way_out(shape, Vector.heading(degrees)).round())
    == [30.0, 80.0, 28.0, 42.0]
}

test "the halves that are drawn reach each corner of the box, and stay inside it" (
  level: Level,
  seed: u32,
) {
  puzzle = next_puzzle(beginner_at(level, seed))
  (outline, frame) = (puzzle.part.outline, Frame.around(puzzle))
  box = MoldBox.around(outline, puzzle.tilt, frame)
  steel = halves(outline, puzzle.tilt, puzzle.surfaces(), frame).flat_map(it => it.block)
  expect box.corners().all(it => steel.has(it))
  expect steel.all(it => box.low.x <= it.x <= box.high.x and box.low.y <= it.y <= box.high.y)
}
