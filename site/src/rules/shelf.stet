// How the author's sheets are stored. Each has an id, and up to two records: "text-ID" has its
// words, and "start-ID" has the way that she has chosen for Pip to start facing. A busy tab may not
// have heard what the others have saved, so it never saves more than the records that it changes.
import json { Json }
import ./compass { Point }

// The text is empty once the sheet has gone. `place` puts the sheets in the order that they were
// begun.
pub data SavedText { text: Text, place: Int }
pub SavedText is Json

// The choice is saved apart, so that choosing never writes any text.
pub data SavedStart { way: Point? }
pub SavedStart is Json

pub type Saved = text(SavedText) | start(SavedStart)
pub Saved is Json

pub type Records = Map<Text, Saved>

// Sheets used to be saved all together. They're read from here until they have records, and aren't
// copied out, since a late copy could overwrite newer words.
pub type OldShelf { pub readonly sheets: Map<Text, Text> = Map(), starts: Map<Text, Point> = Map() }
pub OldShelf is Json

pub fn OldShelf.new() -> OldShelf { OldShelf {} }

// Its empty record is what keeps a sheet deleted. This only erases the words and the choice.
pub fn OldShelf.erase(edit self, id: Str) {
  claim not @sheets.has(id) and not @starts.has(id)
  claim every other: Text {
    other == id
      or (@sheets.get(other) == (old @sheets).get(other)
        and @starts.get(other) == (old @starts).get(other))
  }

  @sheets.retain((other, _) => other != id)
  _ = @starts.swap_remove(id)
}

// All that's stored.
pub data Shelf { records: Records, old_shelf: OldShelf }

pub fn Shelf.saved_text(self, id: Str) -> read SavedText? {
  if @records.get("text-{id}") is some(:text(saved)) { saved } else { none }
}

pub fn Shelf.text_of(self, id: Str) -> Text {
  // A sheet's text is its own saved one, or else the one that it had on the old shelf.
  claim result == match @records.get("text-{id}") {
    some(:text(saved)) => saved.text
    else => @old_shelf.sheets.get(id) else ""
  }

  @saved_text(id)?.text else @old_shelf.sheets.get(id) else ""
}

// Its choice is found in the same way, but only a sheet that's on the shelf has one.
pub fn Shelf.start_of(self, id: Str) -> Point? {
  claim result == match @records.get("start-{id}") {
    _ if @text_of(id).is_empty() => none
    some(:start(saved)) => saved.way
    else => @old_shelf.starts.get(id)
  }

  if not @has(id) { return none }
  if @records.get("start-{id}") is some(:start(saved)) {
    saved.way
  } else {
    @old_shelf.starts.get(id)
  }
}

// An empty sheet isn't kept.
pub fn Shelf.has(self, id: Str) -> Bool { not @text_of(id).is_empty() }

// Each sheet's text by its id, in the order that they were begun.
pub fn Shelf.sheets(self) -> Map<Text, Text> {
  claim every id: Text {
    result.get(id) == if @has(id) { some(@text_of(id)) } else { none }
  }

  var sheets = Map<Text, Text>()
  ids = @old_shelf.sheets.keys() + @recorded_ids().sorted_by(id => (@place_of(id), id))
  for at, id in ids {
    invariant every other: Text {
      sheets.get(other)
        == if ids[..at].has(other) and @has(other) { some(@text_of(other)) } else { none }
    }

    if @has(id) { sheets[id] = @text_of(id) }
  }

  sheets
}

fn Shelf.recorded_ids(self) -> List<Text> {
  claim every id: Text {
    if @records.has("text-{id}") { result.has(id) }
  }

  @records.keys().filter_map(key => "{try key.strip_prefix("text-")}")
}

// The old shelf's sheets come before all the rest.
fn Shelf.place_of(self, id: Str) -> Int { @saved_text(id)?.place else 0 }

fn Shelf.next_place(self) -> Int { (@recorded_ids().map(id => @place_of(id)).max() else 0) + 1 }

// What to save when she writes in a sheet. One that's new to the shelf brings its `first_start`.
pub fn Shelf.records_to_write(self, id: Str, text: Str, first_start: Point? = none) -> Records {
  // A sheet is kept exactly as it was written, and no other is touched.
  claim every shelf: Shelf {
    every after: Shelf {
      if shelf.becomes(after, result) { after.text_of(id) == text }
    }
  }

  claim leaves_others_alone(result, id)

  // Its choice comes and goes with it, and writing saves no choice otherwise.
  claim every after: Shelf {
    if @becomes(after, result) {
      after.start_of(id)
        == if text.is_empty() { none } else if @has(id) { @start_of(id) } else { first_start }
    }
  }

  claim if @has(id) and not text.is_empty() { not result.has("start-{id}") }

  var changed = Records()
  (was_kept, is_kept) = (@has(id), not text.is_empty())
  place = if was_kept { @place_of(id) } else { @next_place() }
  changed["text-{id}"] = :text(SavedText { text, place })
  if was_kept != is_kept {
    changed["start-{id}"] = :start(SavedStart { way: if is_kept { first_start } else { none } })
  }

  changed
}

// What to save when she chooses a sheet's start.
pub fn records_to_choose(id: Str, way: Point?) -> Records {
  // Choosing a way never changes any text, or another sheet's choice.
  claim every shelf: Shelf {
    every after: Shelf {
      if shelf.becomes(after, result) {
        after.start_of(id) == (if shelf.has(id) { way } else { none })
          and after.text_of(id) == shelf.text_of(id)
      }
    }
  }

  claim leaves_others_alone(result, id)

  var changed = Records()
  changed["start-{id}"] = :start(SavedStart { way })
  changed
}

// Saving these changes, removes or brings back no other sheet, whatever has been stored meanwhile.
spec fn leaves_others_alone(changed: Records, id: Str) -> Bool {
  every shelf: Shelf {
    every after: Shelf {
      every other: Text {
        if other != id and shelf.becomes(after, changed) {
          after.text_of(other) == shelf.text_of(other)
            and after.start_of(other) == shelf.start_of(other)
        }
      }
    }
  }
}

// Whether `after` is this shelf once the browser has stored these records.
spec fn Shelf.becomes(self, after: Shelf, changed: Records) -> Bool {
  identical(after.old_shelf, @old_shelf) and every key: Text {
    after.records.get(key) == (changed.get(key) else @records.get(key))
  }
}

pub fn title_of(text: Str) -> Text {
  line = text.trim().cut('\n').0.trim()
  if line.is_empty() {
    "Untitled walk"
  } else if line.char_count() > 40 {
    "{line.first_chars(38)}…"
  } else {
    line
  }
}

expect title_of("\n Heron Crag \nHead north.") == "Heron Crag"
expect title_of(" ") == "Untitled walk"
expect title_of("é".repeat(50)).char_count() == 39
