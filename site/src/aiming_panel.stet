// The panel for a round in which he aims the mold.
import ./aiming { Swing }
import ./aiming_marking { DirectionReport }
import ./aiming_round
import ./drill
import ./marking { Outcome }
import ./outcomes { Outcomes }
import ./panel { Brief, NextButton, OpenButton, Panel, SecondTryButtons }
import ./thumbnail { Thumbnail }

pub view AimingPanel() {
  <Panel>
    if drill.phase == :opened {
      <AimingResult report={aiming_round.report}/>
    } else {
      <AimingPrompt/>
    }
    view buttons() {
      if drill.phase != :opened {
        <OpenButton is_ready={aiming_round.is_ready} on.open={aiming_round.open_mold()}/>
      } else if aiming_round.report.is_perfect {
        <NextButton/>
      } else {
        <SecondTryButtons controls="swing" on.give_up={aiming_round.show_answer()}/>
      }
    }
  </Panel>
}

view AimingPrompt() {
  (swing, is_locked) = (aiming_round.swing, drill.phase != :asking)

  <Brief>
    <h2>"Find a better direction"</h2>
    <p>
      "Opened straight up and down, the mold catches on this part. Drag an arrow round until "
      "nothing would be trapped. Any direction that works is right."
    </p>
  </Brief>
  <div class="swing">
    <label for="swing">"Opening direction"</label>
    <output for="swing">{in_words(swing)}</output>
    <button aria-label="Turn 1° left" disabled={is_locked} on.click={nudge(-1)}>"−"</button>
    <input
      id="swing"
      type="range"
      min="-90"
      max="90"
      aria-valuetext={in_words(swing)}
      disabled={is_locked}
      value={swing}
      on.input={aiming_round.aim(value)}
    />
    <button aria-label="Turn 1° right" disabled={is_locked} on.click={nudge(1)}>"+"</button>
  </div>
}

fn nudge(degrees: Int) {
  aiming_round.aim(Swing.of(aiming_round.swing + degrees) else return)
}

view AimingResult(report: DirectionReport) {
  offered = in_words(aiming_round.swing)

  <Brief is_right={report.is_perfect}>
    if report.is_perfect and aiming_round.workable is [first, .., last] {
      <h2>
        if drill.was_shown { "This way, it leaves the mold" } else { "It leaves the mold" }
      </h2>
      <p>
        "At {offered}, nothing holds the steel. Every direction from "
        "{in_words(first)} to {in_words(last)} works, as the green on the dial shows."
      </p>
    } else {
      trapped = drill.surfaces.count(surface => surface.is_trapped())
      <h2>"It still catches"</h2>
      <p>
        "At {offered}, the steel is locked against {trapped} faces. Look for the "
        "feature that allows the least choice, and start from there."
      </p>
    }
  </Brief>
  <WhatCaught caught={report.outcomes}/>
}

view WhatCaught(caught: [Outcome]) {
  if caught.is_empty() { return }
  <h3>"What caught"</h3>
  <Outcomes>
    for outcome in caught key outcome.feature {
      <li><strong><Thumbnail kind={outcome.kind}/>{outcome.kind.title}</strong></li>
    }
  </Outcomes>
}

fn in_words(swing: Swing) -> Text {
  if swing == 0 { return "upright" }
  "{swing.abs()}° {if swing < 0 { "left" } else { "right" }}"
}
