import ./shapes { outline_of }

// Each trapped face under an upright pull, as its edge and the x of its two ends.
fn traps(outline: Outline) -> List<(Int, Int, Int)> {
  faces = faces_of(outline, Pull { x: 0, y: -1 }).filter(face => face.is_trapped())
  faces.map(face => (Int(face.edge), face.low, face.high))
}

const channel: List<(Int, Int)> = [(0, 0), (2, 0), (2, 6), (8, 6), (8, 0), (10, 0), (10, 8), (0, 8)]

test "a channel leaves the mold along its walls, and in no other direction" {
  expect traps(outline_of(channel)).is_empty()
  for degrees in 0..360 {
    expect leaves_mold(outline_of(channel), Pull.at(degrees)) == (degrees % 180 == 0)
  }
}

test "a hook traps its underside, its stem, and just the floor that's under it" {
  hook = outline_of([(0, 0), (5, 0), (5, 2), (2, 2), (2, 6), (12, 6), (12, 8), (0, 8)])
  expect traps(hook) == [(2, 2, 5), (3, 2, 2), (4, 2, 5)]

  floor = faces_of(hook, Pull { x: 0, y: -1 }).filter(face => face.edge == 4)
  expect floor.map(face => (face.low, face.high)) == [(2, 5), (5, 12)]
  expect floor[1].blocked == Blocked { forward: false, backward: true }
}

test "a floor under two lips is split in three" {
  slot = outline_of([
    (0, 0), (4, 0), (4, 2), (2, 2), (2, 6), (10, 6), (10, 2), (7, 2), (7, 0), (12, 0), (12, 8),
    (0, 8),
  ])
  expect traps(slot) == [(2, 2, 4), (3, 2, 2), (4, 2, 4), (4, 7, 10), (5, 10, 10), (6, 7, 10)]
}

test "steel slides past a lip that ends exactly in line with a wall" {
  flush =
    outline_of([(0, 0), (5, 0), (5, 2), (2, 2), (2, 4), (5, 4), (5, 6), (9, 6), (9, 8), (0, 8)])
  expect traps(flush) == [(2, 2, 5), (3, 2, 2), (4, 2, 5)]
}

test "a lip that reaches a little further traps that wall too" {
  over =
    outline_of([(0, 0), (6, 0), (6, 2), (2, 2), (2, 4), (5, 4), (5, 6), (9, 6), (9, 8), (0, 8)])
  expect traps(over) == [(2, 2, 6), (3, 2, 2), (4, 2, 5), (5, 5, 5), (6, 5, 6)]
}

test "a notch leaves the mold in every direction that looks into it" {
  notched = outline_of([(0, 0), (4, 4), (8, 0), (8, 8), (0, 8)])
  for degrees in -90..90 {
    expect leaves_mold(notched, Pull.at(degrees)) == (-45 <= degrees <= 45)
  }
}
