// Joins the shelf to the browser's storage.
import storage
import ./rules/compass { Point }
import ./rules/shelf { OldShelf, Records, Saved, Shelf, records_to_choose }

// `on.outside_change` runs when what another tab has saved is taken in.
pub helper saved_sheets(on.outside_change) {
  live records = storage.records<Saved>("sheets", on.outside_change: on.outside_change())

  live old_shelf =
    storage.slot("sheets", OldShelf(), area: :unsent, on.outside_change: on.outside_change())

  pub live shelf = Shelf { records: @records.all, old_shelf: @old_shelf.value }
  pub live is_loading = @records.is_loading
  pub live is_saved = @records.is_saved
  pub live has_failed = @records.has_failed or @records.is_unavailable

  // Whether there may be words under this id that the page couldn't read, and mustn't write over.
  pub fn may_be_unread(id: Str) -> Bool {
    @records.is_unavailable and @shelf.saved_text(id) is none
  }

  pub fn write(id: Str, text: Str, first_start: Point? = none) {
    save(@shelf.records_to_write(id, text, first_start: first_start))
    if text.is_empty() and @old_shelf.value.sheets.has(id) { @old_shelf.change(it => it.erase(id)) }
  }

  pub fn choose_start(id: Str, way: Point?) { save(records_to_choose(id, way)) }

  fn save(changed: Records) {
    for key, record in changed { @records.set(key, record) }
  }
}

pub fn last_opened() -> Text? { Storage.get(:local, "last-opened") }

pub fn remember_opened(id: Str) { _ = Storage.set(:local, "last-opened", id) }
