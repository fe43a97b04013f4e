// The panel for a round in which he marks the trapped faces.
import ./drill
import ./features { lesson }
import ./marking { Outcome, Report }
import ./marking_round
import ./outcomes { Outcomes }
import ./panel { Brief, NextButton, OpenButton, Panel }
import ./primer { Primer }
import ./progress { stars_to_pass }
import ./thumbnail { Thumbnail }

pub view MarkingPanel() {
  <Panel>
    if drill.phase == :opened {
      <MarkingResult report={marking_round.report}/>
    } else {
      <MarkingPrompt/>
    }
    view buttons() {
      if drill.phase == :opened {
        <NextButton/>
      } else {
        can_clear = drill.phase == :asking and not marking_round.marks.is_empty()
        <OpenButton on.open={marking_round.open_mold()}/>
        <button disabled={not can_clear} on.click={marking_round.clear()}>"Clear"</button>
      }
    }
  </Panel>
}

view MarkingPrompt() {
  <Brief>
    <h2>"Tap every trapped face"</h2>
    <p>
      "Two steel halves pull away along the arrows. A face is trapped when the part blocks it "
      "in both directions. Dots show where one face ends and the next begins."
      if drill.dealt.level != :straight and drill.dealt.practice is none {
        " Some parts have no trap at all."
      }
    </p>
  </Brief>
  <Primer/>
  <p class="count" role="status">"{marking_round.marks.size.with_noun("face", "faces")} marked"</p>
  <p class="keys">
    "With a keyboard, Tab to the part, go round it with the arrows, and mark with Space."
  </p>
}

view MarkingResult(report: Report) {
  <Brief is_right={report.is_perfect()}>
    <h2>{headline(report)}</h2>
    <p>
      if report.outcomes.is_empty() {
        "Nothing holds the steel, and the part drops out."
      } else {
        "The halves caught on {report.outcomes.size.with_noun("feature", "features")}."
      }
    </p>
    if report.is_perfect() { <HowStarsAreEarned/> }
  </Brief>
  <ul class="tally">
    <li class="found"><strong>"{report.count(:found)}"</strong>" found"</li>
    <li class="missed"><strong>"{report.count(:missed)}"</strong>" missed"</li>
    <li class="false_alarm"><strong>"{report.count(:false_alarm)}"</strong>" marked but free"</li>
  </ul>
  <Outcomes>
    for outcome in report.outcomes key outcome.feature {
      first_miss = report.outcomes.first_where(it => it.kind == outcome.kind and it.missed > 0)
      <OutcomeRow
        outcome={outcome}
        has_lesson={first_miss == outcome}
        is_held={report.is_held(outcome)}
      />
    }
  </Outcomes>
}

// Right marks earn no star at the last two levels, so he's told what does.
view HowStarsAreEarned() {
  if drill.dealt.stars_at(drill.dealt.level) == stars_to_pass { return }
  match drill.dealt.level.task {
    :mark => {}
    :aim => <p>"Stars here are earned by a direction that's right the first time."</p>
    :slide => <p>"Stars here are earned by slides that are right the first time."</p>
  }
}

fn headline(report: Report) -> Text {
  (missed, false_alarms) = (report.count(:missed), report.count(:false_alarm))
  if report.is_perfect() {
    if report.outcomes.is_empty() { "Right: it leaves the mold" } else { "You found every trap" }
  } else if missed > 0 {
    "You missed {missed.with_noun("trapped face", "trapped faces")}"
  } else {
    "You marked {false_alarms.with_noun("free face", "free faces")}"
  }
}

view OutcomeRow(outcome: Outcome, has_lesson: Bool, is_held: Bool) {
  <li class.missed={outcome.missed > 0}>
    <div>
      <strong>
        <Thumbnail kind={outcome.kind}/>
        {outcome.kind.title}
        if outcome.twist is some(twist) { ", {twist.title}" }
      </strong>
      " "
      <span>"{outcome.trapped - outcome.missed} of {outcome.trapped} found"</span>
    </div>
    if has_lesson { <p>{lesson(outcome.kind)}</p> }
    if is_held {
      <p class="held">"It will come back again, because free faces were marked."</p>
    }
  </li>
}
