// The words and buttons beside the drawing that every kind of round has.
import ./drill
import ./practice { Practicing }
import ./puzzle { Twist }
import ./rounds { go_to_next_part }
import ./thumbnail { Thumbnail }

// The children are a round's question or its verdict.
pub view Panel(children: view(), buttons: view()) {
  // The key starts the panel afresh for each question and each verdict, scrolled to its top.
  <aside class="panel" key={(drill.dealt.seed else 0, drill.phase == :opened)}>
    if drill.has_lost_progress {
      <p class="afresh" role="alert">
        "Your saved progress couldn't be read, so you're starting afresh."
      </p>
    }
    <Practicing/>
    <p class="eyebrow">
      <span>"Part {drill.dealt.answered + 1}"</span>
      if drill.progress.streak >= 2 {
        <span class="streak">"{drill.progress.streak} right in a row"</span>
      }
    </p>
    children()
    if drill.progress.level != drill.dealt.level {
      <p class="promotion">
        "Three stars. You move up to " <strong>{drill.progress.level.title}</strong> "."
      </p>
    }
    <ComingBack/>
    <footer>buttons()</footer>
  </aside>
}

// The question or the verdict, in a heading and a few sentences.
pub view Brief(is_right: Bool = false, children: view()) {
  <div id="brief" class="brief" class.right={is_right}>children()</div>
}

pub view OpenButton(is_ready: Bool = true, on.open) {
  is_disabled = drill.phase != :asking or not is_ready

  <MainButton disabled={is_disabled} on.click={on.open()}>"Open the mold"</MainButton>
}

pub view NextButton() {
  <MainButton autofocus on.click={go_to_next_part()}>"Next part"</MainButton>
}

// On a second try, the focus goes to the element whose id is `controls`.
pub view SecondTryButtons(controls: HtmlName, on.give_up) {
  fn try_again() {
    drill.try_again()
    Window.focus(controls)
  }

  <MainButton autofocus on.click={try_again()}>"Try again"</MainButton>
  <button on.click={on.give_up()}>"Show me"</button>
}

// It's described by the question or the verdict, so a screen reader says that when it gets the
// focus.
view MainButton(children: view(), ...button) {
  <button class="primary" aria-describedby="brief" ...>children()</button>
}

view ComingBack() {
  live due = drill.progress.due()

  if @due.is_empty() { return }
  <section class="coming-back">
    <h3>"Coming back"</h3>
    <ul>
      for standing in @due {
        next = standing.due else continue
        <li>
          <strong><Thumbnail kind={standing.kind}/>{standing.kind.title}</strong>
          for twist in Twist.all {
            " "
            <span
              class.done={Int(twist) < Int(next)}
              aria-current={if twist == next { "step" } else { "false" }}
            >
              {twist.name}
            </span>
          }
        </li>
      }
    </ul>
  </section>
}
