// The panel for a round in which he frees undercuts with slides.
import ./drill
import ./obstacles { Obstacle }
import ./outcomes { Outcomes }
import ./panel { Brief, NextButton, OpenButton, Panel, SecondTryButtons }
import ./parts { Part }
import ./slide_marking { SlideReport, features_of }
import ./slide_round
import ./slides { Choice, Rise, Side, Slide, degrees_per_mark }
import ./solutions { Spread, spreads_of }
import ./thumbnail { Thumbnail }
import ./undercuts { Undercut, letter }

pub view SlidePanel() {
  <Panel>
    if drill.phase == :opened {
      <SlideResult report={slide_round.report}/>
    } else {
      <SlidePrompt/>
    }
    view buttons() {
      if drill.phase != :opened {
        <OpenButton is_ready={slide_round.is_ready} on.open={slide_round.open_mold()}/>
      } else if slide_round.report.is_perfect() {
        <NextButton/>
      } else {
        <SecondTryButtons controls="choices" on.give_up={slide_round.show_answer()}/>
      }
    }
  </Panel>
}

view SlidePrompt() {
  <Brief><h2>"Can a slide free it?"</h2></Brief>
  <div id="choices" class="choices" tabindex="-1" role="group" aria-label="Your choices">
    for position in 0..slide_round.undercuts.size { <Chooser position={position}/> }
  </div>

  // These come after the choices, so that on a phone the first of them is in sight.
  <p id="about-marks">
    "The tilt sliders have a mark every {degrees_per_mark}°. If any slide works, one on a mark does."
  </p>
  <p class="how">
    "Choose for each letter. Before the halves part, a slide pulls the steel out of its undercut, "
    "in one straight line that leads right out of the mold."
  </p>
}

view Chooser(position: Size) {
  live name = letter(position)
  live choice = slide_round.choices.get(position)
  live slide: Slide? = if @choice is some(:slide(chosen)) { chosen } else { none }

  // A new slide starts level, and pressing the side that it's already on leaves its tilt alone.
  fn choose_side(side: Side) {
    if @slide?.side != side { slide_round.choose(position, :slide(Slide { side })) }
    Window.scroll_into_view("chooser-{position}")
  }

  <fieldset
    id="chooser-{position}"
    class="chooser"
    aria-label="Undercut {@name}"
    disabled={drill.phase != :asking}
  >
    <span class="letter" aria-hidden="true">{@name}</span>
    <div class="options">
      for side in Side.all {
        <button
          aria-label="{@name}: Slide to the {side.name}"
          aria-pressed={@slide?.side == side}
          on.click={choose_side(side)}
        >
          if side == :left { "← Left" } else { "Right →" }
        </button>
      }
      <button
        aria-label="{@name}: No slide can free it"
        aria-pressed={@choice == Choice.no_slide}
        on.click={slide_round.choose(position, :no_slide)}
      >
        "No slide can free it"
      </button>
    </div>
    if @slide is some(chosen) { <Tilter position={position} slide={chosen}/> }
  </fieldset>
}

view Tilter(position: Size, slide: Slide) {
  live name = letter(position)

  fn tilt_to(degrees: Int) {
    rise = Rise.of(degrees) else return
    slide_round.choose(position, :slide(Slide { ..slide, rise }))
  }

  <div class="tilter">
    <button aria-label="Tilt slide {@name} 1° down" on.click={tilt_to(slide.rise - 1)}>"−"</button>
    <div class="slider">
      <input
        type="range"
        min="-45"
        max="45"
        aria-label="Tilt of slide {@name}"
        aria-valuetext={tilt_in_words(slide.rise)}
        aria-describedby="about-marks"
        value={slide.rise}
        on.input={tilt_to(value)}
      />

      // A datalist would draw these, but the thumb would snap to them, past the degrees nearby.
      <div class="ticks" aria-hidden="true">
        for rise in -45..=45 by degrees_per_mark { <span class.level={rise == 0}></span> }
      </div>
    </div>
    <button aria-label="Tilt slide {@name} 1° up" on.click={tilt_to(slide.rise + 1)}>"+"</button>
    <output>{tilt_in_words(slide.rise)}</output>
  </div>
}

view SlideResult(report: SlideReport) {
  <Brief is_right={report.is_perfect()}>
    if report.is_perfect() {
      <h2>
        if drill.was_shown { "This is a right answer" } else { "Every choice is right" }
      </h2>
    } else {
      <h2>"{report.wrong.size.with_noun("choice is", "choices are")} wrong"</h2>
    }
  </Brief>
  <Outcomes>
    for position, undercut in slide_round.undercuts key position {
      <UndercutRow position={position} undercut={undercut} report={report}/>
    }
  </Outcomes>
}

view UndercutRow(position: Size, undercut: Undercut, report: SlideReport) {
  live is_wrong = report.wrong.has(undercut)
  live was_shown = slide_round.was_corrected(position)
  live blockers = names_of(slide_round.in_the_way.get(position) else [], drill.puzzle.part)
  choice = slide_round.choices.get(position) else return

  <li class.missed={@is_wrong} class.shown={@was_shown}>
    <div class="row-title">
      <b class="letter">{letter(position)}</b>
      " "
      <div class="features">
        for outcome in features_of(drill.puzzle, drill.surfaces, [undercut]) key outcome.feature {
          <strong><Thumbnail kind={outcome.kind}/>{outcome.kind.title}</strong>
          " "
        }
      </div>
      <span>
        if @is_wrong { "Wrong" } else if @was_shown { "Shown" } else { "Correct" }
      </span>
    </div>
    <p class="choice">{choice_in_words(choice)}</p>
    if not @blockers.is_empty() {
      <p class="blockers">"In its way: {@blockers.join(", ")}."</p>
    }
    if report.is_perfect() {
      <p class="solution">{solution(spreads_of(drill.puzzle, drill.surfaces, undercut))}</p>
    }
  </li>
}

fn names_of(found: [Obstacle], part: Part) -> List<Text> {
  Set.of(found.map(it => part.owners[it.edge])).keys().map(owner => {
    if owner is some(feature) { part.features[feature].kind.title } else { "the body" }
  })
}

fn solution(spreads: [Spread]) -> Text {
  if spreads.is_empty() { return "It needs a lifter, or a change to the part." }
  "Only {spreads.map(spread_in_words).join(", or ")} works."
}

fn spread_in_words(spread: Spread) -> Text {
  (side, lowest) = (spread.side.name, tilt_in_words(spread.lowest))
  if spread.lowest < spread.highest {
    "a slide to the {side} from {lowest} to {tilt_in_words(spread.highest)}"
  } else if spread.lowest == 0 {
    "a level slide to the {side}"
  } else {
    "a slide to the {side} at {lowest}"
  }
}

fn choice_in_words(choice: Choice) -> Text {
  match choice {
    :slide(slide) => "Slide to the {slide.side.name}, {tilt_in_words(slide.rise)}."
    :no_slide => "No slide."
  }
}

fn tilt_in_words(rise: Rise) -> Text {
  if rise == 0 { return "level" }
  "{rise.abs()}° {if rise < 0 { "down" } else { "up" }}"
}
