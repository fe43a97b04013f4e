import ./parts { Graft, Part }
import ./shapes { outline_of, part_of, rectangle }
import ./survey { survey }

// A wall at x = 90, with a barb below it whose tip is at `tip`.
fn wall_over_barb(tip: Int) -> Outline {
  outline_of([
    (0, 0),
    (190, 0),
    (190, 200),
    (130, 200),
    (tip, 190),
    (130, 150),
    (130, 60),
    (90, 60),
    (90, 110),
    (0, 110),
  ])
}

test "a tip that's exactly in line with a wall traps it, but that's too close to ask" {
  wall = survey(Part.bare(wall_over_barb(90)), Pull.at(0)).first_where(it => it.face.edge == 7)
  expect wall?.is_trapped() == true
  expect has_close_call(wall_over_barb(90), Pull.at(0))
  expect has_close_call(wall_over_barb(93), Pull.at(0))
  expect not has_close_call(wall_over_barb(110), Pull.at(0))
}

test "a tip is a close call on either side of a wall, and whichever way it points" {
  for degrees in [0, 180] {
    calls = [85, 86, 94, 95].map(tip => has_close_call(wall_over_barb(tip), Pull.at(degrees)))
    expect calls == [false, true, true, false]
  }
}

test "a groove that leaves a thin skin isn't roomy" {
  for (depth, expected) in [(50, false), (60, true)] {
    grooved = part_of(rectangle(200, depth), grafts: [Graft { kind: :groove, offset: 5 }])
    expect is_roomy(grooved.outline) == expected
  }
}

test "a wall that's only nearly parallel to the pull isn't readable" {
  slab = part_of(rectangle(200, 100))
  readable =
    [0, 3, 7, 8, 10].map(degrees => is_readable(survey(slab, Pull.at(degrees)), Pull.at(degrees)))
  expect readable == [true, false, false, true, true]
}

test "a part isn't readable if its body traps it, with no feature to blame" {
  channel =
    part_of([(0, 0), (160, 0), (160, 50), (100, 50), (100, 150), (160, 150), (160, 200), (0, 200)])
  readable =
    [0, 90].map(degrees => is_readable(survey(channel, Pull.at(degrees)), Pull.at(degrees)))
  expect readable == [false, true]
}

test "a face that's too short to tap isn't readable" {
  for (depth, expected) in [(12, false), (13, true)] {
    strip = part_of(rectangle(200, depth))
    expect is_readable(survey(strip, Pull.at(0)), Pull.at(0)) == expected
  }
}
