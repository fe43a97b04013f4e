// His progress as it's kept in the browser, and what's done if it can't be read.
import storage
import ./progress { Progress }

// `on.outside_change` runs when it takes a save that another tab made.
pub helper saved_progress(on.outside_change) {
  live slot = storage.slot("progress", Progress(), on.outside_change: on.outside_change())
  var has_started_over = false

  pub live value = @slot.value

  // He's at the first part because what's saved can't be read. A tab that was open before the
  // damage still has his progress, and goes on with it.
  pub live is_lost = @slot.is_unreadable and @slot.value.seed is none and not @has_started_over

  // Makes the change to the newest save, even one that this tab hasn't heard of.
  pub fn change<R: Owned>(make_change: pure fn(edit Progress) -> R) -> R {
    @slot.change(make_change)
  }

  pub fn erase() {
    @has_started_over = true
    @slot.set(Progress())
    if @slot.is_unreadable { set_unread_text_aside() }
  }
}

// The slot does this whenever it saves. But fresh progress already stands in for text that it can't
// read, so starting over gives it nothing to save.
fn set_unread_text_aside() {
  text = Storage.get(:local, "progress") else return
  if Storage.set(:local, "progress.unread", text) { _ = Storage.set(:local, "progress", none) }
}
