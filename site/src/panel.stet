// The words and buttons beside the drawing.
import ./aiming_panel { AimingPrompt, AimingResult }
import ./drill
import ./marking_panel { MarkingPrompt, MarkingResult }
import ./practice { Practicing }
import ./puzzle { Twist }
import ./slide_panel { SlidePrompt, SlideResult }
import ./thumbnail { Thumbnail }

pub view Panel() {
  // The key starts the panel afresh for each question and each verdict, scrolled to its top.
  <aside class="panel" key={(drill.dealt.seed else 0, drill.phase == :opened)}>
    if drill.has_lost_progress {
      <p class="afresh" role="alert">
        "Your saved progress couldn't be read, so you're starting afresh."
      </p>
    }
    <Practicing/>
    <p class="eyebrow">
      <span>"Part {drill.dealt.answered + 1}"</span>
      if drill.progress.streak >= 2 {
        <span class="streak">"{drill.progress.streak} right in a row"</span>
      }
    </p>
    match drill.puzzle.task {
      :mark => if drill.report is some(report) {
        <MarkingResult report={report}/>
      } else {
        <MarkingPrompt/>
      }
      :aim => if drill.phase == :opened { <AimingResult/> } else { <AimingPrompt/> }
      :slide => if drill.phase == :opened and drill.slide_report is some(report) {
        <SlideResult report={report}/>
      } else {
        <SlidePrompt/>
      }
    }
    if drill.progress.level != drill.dealt.level {
      <p class="promotion">
        "Three stars. You move up to " <strong>{drill.progress.level.title}</strong> "."
      </p>
    }
    <ComingBack/>
    <footer><Buttons/></footer>
  </aside>
}

view Buttons() {
  if drill.phase != :opened {
    is_ready = drill.can_open
    <MainButton disabled={not is_ready} on.click={drill.open_mold()}>"Open the mold"</MainButton>
    if drill.puzzle.task == :mark {
      <button disabled={drill.marks.is_empty() or not is_ready} on.click={drill.clear_marks()}>
        "Clear"
      </button>
    }
  } else if drill.is_done {
    <MainButton autofocus on.click={go_to_next_part()}>"Next part"</MainButton>
  } else {
    <MainButton autofocus on.click={try_again()}>"Try again"</MainButton>
    <button on.click={drill.show_answer()}>"Show me"</button>
  }
}

// It's described by the question or the verdict, so a screen reader says that when it gets the
// focus.
view MainButton(children: view(), ...button) {
  <button class="primary" aria-describedby="brief" ...>children()</button>
}

fn try_again() {
  drill.try_again()
  Window.focus(if drill.puzzle.task == :aim { "swing" } else { "choices" })
}

fn go_to_next_part() {
  drill.deal()
  Window.focus(if drill.puzzle.task == :aim { "swing" } else { "drawing" })
}

view ComingBack() {
  live due = drill.progress.due()

  if @due.is_empty() { return }
  <section class="coming-back">
    <h3>"Coming back"</h3>
    <ul>
      for standing in @due {
        next = standing.due else continue
        <li>
          <strong><Thumbnail kind={standing.kind}/>{standing.kind.title}</strong>
          for twist in Twist.all {
            " "
            <span
              class.done={Int(twist) < Int(next)}
              aria-current={if twist == next { "step" } else { "false" }}
            >
              {twist.name}
            </span>
          }
        </li>
      }
    </ul>
  </section>
}
