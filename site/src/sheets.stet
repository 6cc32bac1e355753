// Which sheet is open, and what the author does to it. Nothing that's opened ever replaces another
// sheet.
import page
import ./rules/compass { Point }
import ./samples { samples }
import ./saving

live saved = saving.saved_sheets(on.outside_change: notice_rewrite())

pub live own = @saved.shelf.sheets()
pub live is_loading = @saved.is_loading
pub live is_saved = @saved.is_saved
pub live has_failed = @saved.has_failed

// Each tab has its own, so that opening a sheet in one doesn't swap the text in another.
pub var open_id: Text = saving.last_opened() else samples[0].id

live sample = samples.first_where(other => other.id == @open_id)
pub live is_sample = @sample is not none
pub live text: Text = @sample?.text else @saved.shelf.text_of(@open_id)

// The way that Pip starts facing. A sample or an empty sheet isn't on the shelf, so its choice
// waits in this tab until she writes there.
var unsaved_start: Point? = none
live is_on_shelf = @saved.shelf.has(@open_id)
pub live start = if @is_on_shelf { @saved.shelf.start_of(@open_id) } else { @unsaved_start }

// What this tab last wrote, and how often another tab has then changed it.
var last_typed: Text? = none
pub var times_rewritten = 0

fn notice_rewrite() {
  if @is_on_shelf { @unsaved_start = none }
  if @last_typed is some(typed) and typed != @text {
    @last_typed = none
    @times_rewritten += 1
  }
}

pub fn open(id: Str) {
  // Opening a sheet saves no record.
  claim never uses Storage.set_file

  @open_id = id
  @unsaved_start = none
  @last_typed = none
  saving.remember_opened(id)
}

// Writing in a sample makes it a sheet of the author's own, and the sample stays as it was.
pub fn write(typed: Str) {
  first_start = @start
  if @is_sample or @saved.may_be_unread(@open_id) { open(page.uuid()) }
  @saved.write(@open_id, typed, first_start: first_start)

  // These come last, since saving may first take in another tab's change and call `notice_rewrite`.
  @last_typed = typed
  @unsaved_start = if typed.is_empty() { first_start } else { none }
}

pub fn choose_start(way: Point?) {
  if @is_on_shelf { @saved.choose_start(@open_id, way) } else { @unsaved_start = way }
}

pub fn delete(id: Str) { @saved.write(id, "") }
