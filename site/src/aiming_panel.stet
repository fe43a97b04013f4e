// The panel for a round in which he aims the mold.
import ./aiming { Swing }
import ./drill
import ./marking { caught_at }
import ./panel { NextButton, OpenButton, Panel, SecondTryButtons }
import ./thumbnail { Thumbnail }

pub view AimingPanel() {
  <Panel>
    if drill.phase == :opened { <AimingResult/> } else { <AimingPrompt/> }
    view buttons() {
      if drill.phase != :opened {
        <OpenButton is_ready={drill.swing != 0} on.open={drill.open_mold()}/>
      } else if drill.is_solved {
        <NextButton/>
      } else {
        <SecondTryButtons controls="swing" on.give_up={drill.show_answer()}/>
      }
    }
  </Panel>
}

view AimingPrompt() {
  <div id="brief" class="brief">
    <h2>"Find a better direction"</h2>
    <p>
      "Opened straight up and down, the mold catches on this part. Drag an arrow round until "
      "nothing would be trapped. Any direction that works is right."
    </p>
  </div>
  <div class="swing">
    <label for="swing">"Opening direction"</label>
    <output for="swing">{in_words(drill.swing)}</output>
    <button aria-label="Turn 1° left" disabled={not drill.is_aiming} on.click={nudge(-1)}>
      "−"
    </button>
    <input
      id="swing"
      type="range"
      min="-90"
      max="90"
      aria-valuetext={in_words(drill.swing)}
      disabled={not drill.is_aiming}
      value={drill.swing}
      on.input={drill.aim(value)}
    />
    <button aria-label="Turn 1° right" disabled={not drill.is_aiming} on.click={nudge(1)}>
      "+"
    </button>
  </div>
}

fn nudge(degrees: Int) { drill.aim(Swing.of(drill.swing + degrees) else return) }

view AimingResult() {
  <div id="brief" class="brief" class.right={drill.is_solved}>
    if drill.is_solved and drill.workable is [first, .., last] {
      <h2>
        if drill.was_shown { "This way, it leaves the mold" } else { "It leaves the mold" }
      </h2>
      <p>
        "At {in_words(drill.swing)}, nothing holds the steel. Every direction from "
        "{in_words(first)} to {in_words(last)} works, as the green on the dial shows."
      </p>
    } else {
      trapped = drill.surfaces.count(surface => surface.is_trapped())
      <h2>"It still catches"</h2>
      <p>
        "At {in_words(drill.swing)}, the steel is locked against {trapped} faces. Look for the "
        "feature that allows the least choice, and start from there."
      </p>
    }
  </div>
  <WhatCaught/>
}

view WhatCaught() {
  live caught = caught_at(drill.puzzle, drill.swing)

  if @caught.is_empty() { return }
  <h3>"What caught"</h3>
  <ul class="outcomes">
    for outcome in @caught key outcome.feature {
      <li><strong><Thumbnail kind={outcome.kind}/>{outcome.kind.title}</strong></li>
    }
  </ul>
}

fn in_words(swing: Swing) -> Text {
  if swing == 0 { return "upright" }
  "{swing.abs()}° {if swing < 0 { "left" } else { "right" }}"
}
