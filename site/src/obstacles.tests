import ./pull { Way }
import ./puzzle { first_puzzle }
import ./shapes { part_for_slides }
import ./slides { all_slides, frees }
import ./undercuts { undercuts_of }

test "a level slide from under the hook meets the rib's flank, as high as the hook's underside" {
  puzzle = first_puzzle()
  surfaces = puzzle.surfaces()
  faces = undercuts_of(surfaces)[0].among(surfaces).map(it => it.line)
  found = obstacles(puzzle.part.outline, faces, Vector { x: 1.0 })

  // The steel along the underside and the floor meets it at a point, and the wall's in between.
  expect found
      .filter_map(it => puzzle.part.owners[it.edge])
      .map(it => puzzle.part.features[it].kind)
    == [:rib, :rib, :rib]
  expect (found[1].end.from - Vector { x: 216.667, y: -40.0 }).length() < 0.01
  expect (found[1].end.to - Vector { x: 210.0, y: 0.0 }).length() < 0.01
}

test "on grown parts, something is found in the way of just the slides that are refused" {
  set_time_limit(120s)
  for seed in 0..30 {
    puzzle = part_for_slides(seed)
    surfaces = puzzle.surfaces()
    for undercut in undercuts_of(surfaces) {
      faces = undercut.among(surfaces).map(it => it.line)
      for slide in all_slides() {
        found = obstacles(puzzle.part.outline, faces, Vector.along(slide.pull(puzzle), Way.forward))
        expect found.is_empty() == frees(puzzle, surfaces, undercut, slide)
      }
    }
  }
}
