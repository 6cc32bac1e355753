// Which sheet is open, and the saving of it. Nothing that's opened ever replaces another sheet.
import page
import storage
import ./rules/compass { Point }
import ./rules/shelf { Saved, SavedStart, SavedText, Shelf }
import ./samples { samples }

const last_opened = "last-opened"

// A busy tab may not have heard what the others have saved, so it never saves more than the sheet
// that it has changed.
live records = storage.records<Saved>("sheets", on.outside_change: notice_rewrite())
live texts = texts_in(@records.all)

// Sheets used to be saved all together. They're read from there until they have records, and aren't
// copied out, since a late copy could overwrite newer words.
live old_shelf = storage.slot("sheets", Shelf(), area: :unsent, on.outside_change: notice_rewrite())

live shelf = @old_shelf.value.updated(@texts, starts_in(@records.all))
pub live is_loading = @records.is_loading
pub live is_saved = @records.is_saved
pub live has_failed = @records.has_failed or @records.is_unavailable

// Each tab has its own, so that opening a sheet in one doesn't swap the text in another.
pub var open_id: Text = Storage.get(:local, last_opened) else samples[0].id

live sample = samples.first_where(other => other.id == @open_id)
pub live is_sample = @sample is not none
pub live own = @shelf.sheets
pub live text: Text = @sample?.text else @shelf.text_of(@open_id)

// The way that Pip starts facing. A sample or an empty sheet isn't on the shelf, so its choice
// waits in this tab until she writes there.
var unsaved_start: Point? = none
live is_on_shelf = @own.has(@open_id)
pub live start = if @is_on_shelf { @shelf.start_of(@open_id) } else { @unsaved_start }

// What this tab last wrote, and how often another tab has then changed it.
var last_typed: Text? = none
pub var times_rewritten = 0

fn notice_rewrite() {
  if @is_on_shelf { @unsaved_start = none }
  if @last_typed is some(typed) and typed != @text {
    @last_typed = none
    @times_rewritten += 1
  }
}

pub fn open(id: Str) {
  @open_id = id
  @unsaved_start = none
  @last_typed = none
  remember_opened(id)
}

// This is apart from `open`, so that the claims in app.stet needn't let that save anything else.
pub fn remember_opened(id: Str) { _ = Storage.set(:local, last_opened, id) }

// Writing in a sample makes it a sheet of the author's own, and the sample stays as it was.
pub fn write(typed: Str) {
  first_start = @start
  if @is_sample or may_be_unread(@open_id) { open(page.uuid()) }
  var changed = copy @shelf
  changed.write(@open_id, typed, first_start: first_start)
  save(@open_id, changed)

  // These come last, since saving may first take in another tab's change and call `notice_rewrite`.
  @last_typed = typed
  @unsaved_start = if typed.is_empty() { first_start } else { none }
}

// Whether there may be words under this id that the page couldn't read, and mustn't write over.
fn may_be_unread(id: Str) -> Bool { @records.is_unavailable and not @texts.has(id) }

pub fn choose_start(way: Point?) {
  if @is_on_shelf { save_start(@open_id, way) } else { @unsaved_start = way }
}

pub fn delete(id: Str) {
  var changed = copy @shelf
  changed.write(id, "")
  save(id, changed)
}

// Saves one sheet of `changed`, with its choice if it has just come or gone.
fn save(id: Str, changed: Shelf) {
  (was_kept, is_kept) = (@own.has(id), changed.sheets.has(id))
  place = if was_kept {
    @texts.get(id)?.place else 0
  } else {
    (@texts.map((_, saved) => saved.place).max() else 0) + 1
  }

  @records.set("text-{id}", :text(SavedText { text: changed.text_of(id), place }))
  if was_kept != is_kept { save_start(id, changed.start_of(id)) }

  // Its empty record is what keeps a sheet deleted. This only erases the words.
  if not is_kept and @old_shelf.value.sheets.has(id) { @old_shelf.change(it => it.write(id, "")) }
}

fn save_start(id: Str, way: Point?) { @records.set("start-{id}", :start(SavedStart { way })) }

fn texts_in(all: Map<Text, Saved>) -> Map<Text, SavedText> {
  var found = Map<Text, SavedText>()
  for key, record in all {
    if record is :text(saved) { found[key.trim_prefix("text-")] = saved }
  }

  found
}

fn starts_in(all: Map<Text, Saved>) -> Map<Text, SavedStart> {
  var found = Map<Text, SavedStart>()
  for key, record in all {
    if record is :start(saved) { found[key.trim_prefix("start-")] = saved }
  }

  found
}
