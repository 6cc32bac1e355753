// Which sheet is open, and the saving of it. Nothing that's opened ever replaces another sheet.
import page
import storage
import ./rules/compass { Point }
import ./rules/shelf { Shelf }
import ./samples { samples }

const last_opened = "last-opened"

live saved = storage.slot("sheets", Shelf(), area: :unsent, on.outside_change: notice_rewrite())

// Each tab has its own, so that opening a sheet in one doesn't swap the text in another.
pub var open_id: Text = Storage.get(:local, last_opened) else samples[0].id

live sample = samples.first_where(other => other.id == @open_id)
pub live is_sample = @sample is not none
pub live own = @saved.value.sheets
pub live text: Text = @sample?.text else @saved.value.text_of(@open_id)
pub live has_failed = @saved.has_failed

// The way that Pip starts facing. A sample or an empty sheet isn't on the shelf, so its choice
// waits in this tab until she writes there.
var unsaved_start: Point? = none
live is_on_shelf = @own.has(@open_id)
pub live start = if @is_on_shelf { @saved.value.start_of(@open_id) } else { @unsaved_start }

// What this tab last wrote, and how often another tab has then changed it.
var last_typed: Text? = none
pub var times_rewritten = 0

fn notice_rewrite() {
  if @is_on_shelf { @unsaved_start = none }
  if @last_typed is some(typed) and typed != @text {
    @last_typed = none
    @times_rewritten += 1
  }
}

pub fn open(id: Str) {
  @open_id = id
  @unsaved_start = none
  @last_typed = none
  remember_opened(id)
}

// This is apart from `open`, so that the claims in app.stet needn't let that save anything else.
pub fn remember_opened(id: Str) { _ = Storage.set(:local, last_opened, id) }

// Writing in a sample makes it a sheet of the author's own, and the sample stays as it was.
pub fn write(typed: Str) {
  first_start = @start
  if @is_sample { open(page.uuid()) }
  id = @open_id
  @saved.change(it => it.write(id, typed, first_start: first_start))

  // These come last, since saving may first take in another tab's change and call `notice_rewrite`.
  @last_typed = typed
  @unsaved_start = if typed.is_empty() { first_start } else { none }
}

pub fn choose_start(way: Point?) {
  id = @open_id
  if @is_on_shelf { @saved.change(it => it.choose_start(id, way)) } else { @unsaved_start = way }
}

pub fn delete(id: Str) { @saved.change(it => it.write(id, "")) }
