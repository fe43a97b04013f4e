// A drill in which an apprentice mold maker marks the faces that would trap a plastic part.
import icons { Icon }
import widgets/dialog
import ./level_picker { LevelPicker }
import ./logbook { Logbook }
import ./rounds { Round }

view Page() {
  var shows_logbook = false

  <div class="app dark">
    <header>
      <h1>"Will it leave the mold?"</h1>
      <LevelPicker/>
      <button class="ghost" on.click={@shows_logbook = true}>
        <Icon name={icons.notebook_text}/>"Logbook"
      </button>
    </header>
    <main><Round/></main>
    if @shows_logbook { <Logbook on.close={@shows_logbook = false}/> }
    <dialog.ConfirmDialog/>
  </div>
}
