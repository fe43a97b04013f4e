// What he's told about an undercut once the answer is right or shown.
import ./puzzle { Puzzle }
import ./slides { Choice, Rise, Side, Slide, degrees_per_mark, frees, is_right, working_slides }
import ./survey { Surface }
import ./undercuts { Undercut }

// Every slide to one side, from one tilt up to another.
pub data Spread { side: Side, lowest: Rise, highest: Rise }

pub fn Spread.has(self, slide: Slide) -> Bool {
  slide.side == @side and @lowest <= slide.rise <= @highest
}

// The slides that work. An obstacle can part them, so there may be more than one spread.
pub fn spreads_of(puzzle: Puzzle, surfaces: [Surface], undercut: Undercut) -> List<Spread> {
  claim every slide: Slide {
    frees(puzzle, surfaces, undercut, slide) == any it in result { it.has(slide) }
  }

  claim result.is_empty() == is_right(puzzle, surfaces, undercut, :no_slide)

  gathered(working_slides(puzzle, surfaces, undercut))
}

fn gathered(slides: [Slide]) -> List<Spread> {
  claim every slide: Slide {
    slides.has(slide) == any it in result { it.has(slide) }
  }

  claim result.is_empty() == slides.is_empty()

  var spreads = List<Spread>()
  for slide in slides {
    invariant every it in spreads { it.lowest <= it.highest }

    if spreads.last() is some(last) and last.side == slide.side and last.highest + 1 == slide.rise {
      spreads[spreads.size - 1].highest = slide.rise
    } else {
      spreads.push(Spread { side: slide.side, lowest: slide.rise, highest: slide.rise })
    }
  }

  spreads
}

// The choice that he's shown. If slides work, it's the one on a mark that's nearest to level.
pub fn right_choice(puzzle: Puzzle, surfaces: [Surface], undercut: Undercut) -> Choice {
  claim is_right(puzzle, surfaces, undercut, result)

  working = working_slides(puzzle, surfaces, undercut)
  :slide(
    working.min_by(it => (it.rise % degrees_per_mark != 0, it.rise.abs())) else return :no_slide
  )
}

test "slides are gathered into spreads, which end at a gap or a change of side" {
  slides = [(Side.left, 3), (:right, 4), (:right, 5), (:right, 7)].map(((side, rise)) => Slide {
    side,
    rise,
  })

  expect gathered(slides).map(it => (it.side, Int(it.lowest), Int(it.highest)))
    == [(:left, 3, 3), (:right, 4, 5), (:right, 7, 7)]
}
