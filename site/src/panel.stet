// The words and buttons beside the drawing.
import ./drill

pub view Panel() {
  <aside class="panel">
    <h2>"Tap every trapped face"</h2>
    <p>
      "The halves pull away along the arrows. A face is trapped when the part is in the way both ways."
    </p>
    <p class="count" role="status">"{drill.marks.size.with_noun("face", "faces")} marked"</p>
    <button disabled={drill.marks.is_empty()} on.click={drill.clear_marks()}>"Clear"</button>
  </aside>
}
