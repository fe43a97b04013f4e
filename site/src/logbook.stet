// His record so far, with a row for each kind of feature that he has met as a trap, and the
// choice of one to practice.
import fields
import extra/data_table
import widgets/dialog
import ./drill
import ./features { Kind }
import ./practice { PracticePicker }
import ./thumbnail { Thumbnail }

data Entry { kind: Kind, feature: Text, met: Int, missed: Int, returns: Text }
Entry is fields.Fields

const columns: List<data_table.Column> = [
  data_table.column("feature", "Feature"),
  data_table.column("met", "Met"),
  data_table.column("missed", "Missed"),
  data_table.column("returns", "Returns"),
]

live entries = drill.progress.standings.filter(standing => standing.met > 0).map(standing => Entry {
  kind: standing.kind,
  feature: standing.kind.title,
  met: standing.met,
  missed: standing.missed,
  returns: standing.due?.name else "no",
})

pub view Logbook(on.close) {
  live table = data_table.table(@entries, entry => entry.kind.name, columns)

  fn start_over() {
    detail = "Your stars, your streak and the features that are coming back will be forgotten."
    if await dialog.confirm(
      "Start over?",
      detail: detail,
      accept: "Forget it all",
      is_destructive: true,
    ) {
      drill.start_over()
      await on.close()
    }
  }

  <dialog.Dialog class="logbook" aria-label="Logbook" on.close={on.close()}>
    // Otherwise the first control gets the focus, and it may start practice or be far down.
    // A second Space would scroll the title away.
    <h2 tabindex="-1" autofocus on.keydown.space.prevent={}>"Logbook"</h2>
    <dl class="stats">
      <div><dt>"Parts"</dt><dd>"{drill.progress.answered}"</dd></div>
      <div><dt>"Right"</dt><dd>"{drill.progress.right}"</dd></div>
      <div><dt>"Best run"</dt><dd>"{drill.progress.best_streak}"</dd></div>
    </dl>
    if @entries.is_empty() {
      <p class="empty">
        "Each trap that you meet will be listed here, with how often you missed it."
      </p>
    } else {
      <data_table.Table table={@table} label="Traps">
        view cell(entry, field) {
          if field == "feature" { <Thumbnail kind={entry.kind}/> }
          "{@table.cell_text(entry, field)}"
        }
      </data_table.Table>
    }
    <PracticePicker on.choose={on.close()}/>
    <footer>
      <button class="ghost" on.click={await start_over()}>"Start over"</button>
      <button class="primary" on.click={on.close()}>"Close"</button>
    </footer>
  </dialog.Dialog>
}
