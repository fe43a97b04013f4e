// The words and buttons beside the drawing.
import ./drill
import ./marking_panel { MarkingPrompt, MarkingResult }

pub view Panel() {
  <aside class="panel">
    if drill.report is some(report) { <MarkingResult report={report}/> } else { <MarkingPrompt/> }
  </aside>
}
