// Parts for the tests of the rules: made by hand from corners, or dealt from a seed.
import json
import ./dealer { next_puzzle }
import ./features { Kind }
import ./geometry { points }
import ./levels { Level }
import ./marking { Outcome }
import ./outline { Outline }
import ./parts { Graft, Part }
import ./progress { Progress }
import ./puzzle { Puzzle, first_puzzle }
import ./slides { Slide, working_slides }
import ./undercuts { undercuts_of }

pub fn outline_of(corners: [(Int, Int)]) -> Outline {
  Outline.through(points(corners)) else panic("the test's outline crosses itself")
}

pub fn part_of(corners: [(Int, Int)], grafts: [Graft] = []) -> Part {
  var part = Part.bare(outline_of(corners))
  for graft in grafts {
    part = part.grafted(graft) else panic("the test's graft doesn't fit")
  }

  part
}

// Its mold opens straight up and down.
pub fn puzzle_of(corners: [(Int, Int)], grafts: [Graft] = []) -> Puzzle {
  Puzzle { part: part_of(corners, grafts: grafts) }
}

pub fn rectangle(width: Int, depth: Int) -> List<(Int, Int)> {
  [(0, 0), (width, 0), (width, depth), (0, depth)]
}

// The progress of a beginner who has just chosen this level.
pub fn beginner_at(level: Level, seed: Int) -> Progress {
  var progress = Progress()
  progress.choose_level(level, seed)
  progress
}

// Saved progress that deals a grown part for slides, and not the first part.
pub fn saved_for_slides(seed: Int) -> Text {
  "\{\"seed\":{seed},\"level\":\"side\",\"has_answered_slides\":true}"
}

pub fn dealt_by(saved: Str) -> Puzzle { next_puzzle(json.decode<Progress>(saved)) }

pub fn part_for_slides(seed: Int) -> Puzzle {
  puzzle = dealt_by(saved_for_slides(seed))
  if puzzle.part == first_puzzle().part { panic("no part was grown") }
  puzzle
}

// The slides that work, for each undercut.
pub fn slides_that_work(puzzle: Puzzle) -> List<List<Slide>> {
  surfaces = puzzle.surfaces()
  undercuts_of(surfaces).map(it => working_slides(puzzle, surfaces, it))
}

// A feature of this kind, with one of its two trapped faces left unmarked.
pub fn miss(kind: Kind) -> Outcome {
  Outcome { feature: 0, kind, heading: 0, twist: none, trapped: 2, missed: 1 }
}
