// The controls for practicing one feature.
import ./drill
import ./features { Kind }
import ./thumbnail { Thumbnail }

pub view PracticePicker(on.choose) {
  fn choose(kind: Kind) {
    drill.start_practice(kind)
    on.choose()
  }

  <div class="practice-picker" role="group" aria-labelledby="practice-title">
    <h3 id="practice-title">"Practice one feature"</h3>
    <p>"Every part will have it as a trap, until you stop."</p>
    <div class="kinds">
      for kind in Kind.all {
        <button aria-pressed={drill.progress.practice == kind} on.click={choose(kind)}>
          <Thumbnail kind={kind}/>{kind.title}
        </button>
      }
    </div>
  </div>
}

pub view Practicing() {
  // The button goes, so the focus moves on to the new part.
  fn stop() {
    drill.stop_practice()
    Window.focus("drawing")
  }

  kind = drill.progress.practice else return

  <div class="practicing">
    <p id="practicing"><Thumbnail kind={kind}/>"Practicing: {kind.title}"</p>
    <button aria-describedby="practicing" on.click={stop()}>"Stop"</button>
  </div>
}
