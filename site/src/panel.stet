// The words and buttons beside the drawing.
import ./drill
import ./marking_panel { MarkingButtons, MarkingPrompt, MarkingResult }
import ./puzzle { Twist }

pub view Panel() {
  <aside class="panel">
    <p class="eyebrow">
      <span>"Part {drill.dealt.answered + 1}"</span>
      if drill.progress.streak >= 2 {
        <span class="streak">"{drill.progress.streak} right in a row"</span>
      }
    </p>
    if drill.report is some(report) { <MarkingResult report={report}/> } else { <MarkingPrompt/> }
    if drill.progress.level != drill.dealt.level {
      <p class="promotion">
        "Three stars. You move up to " <strong>{drill.progress.level.title}</strong> "."
      </p>
    }
    <ComingBack/>
    <footer>
      if drill.phase == :opened { <NextButton/> } else { <MarkingButtons/> }
    </footer>
  </aside>
}

view NextButton() {
  fn go_on(event: PointerEvent) {
    // The second half of a double click was meant for the button that was here before.
    if event.click_count > 1 { return }
    drill.deal()
    Window.focus("stage")
  }

  <button class="primary" autofocus on.click={go_on(event)}>"Next part"</button>
}

view ComingBack() {
  live due = drill.progress.due()

  if @due.is_empty() { return }
  <section class="coming-back">
    <h3>"Coming back"</h3>
    <ul>
      for standing in @due {
        next = standing.due else continue
        <li>
          <strong>{standing.kind.title}</strong>
          for twist in Twist.all {
            " "
            <span
              class.done={Int(twist) < Int(next)}
              aria-current={if twist == next { "step" } else { "false" }}
            >
              {twist.name}
            </span>
          }
        </li>
      }
    </ul>
  </section>
}
