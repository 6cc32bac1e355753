// The author's own sheets, each under an id, and the ways that she has chosen for Pip to start
// facing.
import json { Json }
import ./compass { Point }

pub type Shelf { pub readonly sheets: Map<Text, Text> = Map(), starts: Map<Text, Point> = Map() }
pub Shelf is Json

pub fn Shelf.new() -> Shelf { Shelf {} }

pub fn Shelf.text_of(self, id: Str) -> Text { @sheets.get(id) else "" }

pub fn Shelf.start_of(self, id: Str) -> Point? { @starts.get(id) }

// An empty sheet isn't kept. A sheet that's new to the shelf brings its `first_start` with it.
pub fn Shelf.write(edit self, id: Str, text: Str, first_start: Point? = none) {
  // A sheet is kept exactly as it was written, and no other is touched.
  claim @text_of(id) == text
  claim every other, kept in old @sheets { other == id or @sheets.get(other) == kept }
  claim every other, _ in @sheets { other == id or (old @sheets).has(other) }

  // Its choice comes and goes with it, and writing changes no choice otherwise.
  claim @start_of(id)
    == if text.is_empty() {
      none
    } else if (old @sheets).has(id) {
      old @start_of(id)
    } else {
      first_start
    }

  claim every other: Text {
    other == id or @start_of(other) == (old self).start_of(other)
  }

  is_new = not @sheets.has(id)
  if text.is_empty() { @sheets.retain((other, _) => other != id) } else { @sheets[id] = text }
  if is_new or text.is_empty() { @choose_start(id, first_start) }
}

// Only a sheet that's on the shelf has a choice there.
pub fn Shelf.choose_start(edit self, id: Str, start: Point?) {
  claim @start_of(id) == if @sheets.has(id) { start } else { none }

  // Choosing a way never changes any text, or another sheet's choice.
  claim identical(@sheets, old @sheets)
  claim every other: Text {
    other == id or @start_of(other) == (old self).start_of(other)
  }

  if start is some(point) and @sheets.has(id) {
    @starts[id] = point
  } else {
    _ = @starts.swap_remove(id)
  }
}

// Each sheet's text is saved by itself, and is empty once the sheet has gone. `place` puts the
// sheets in the order that they were begun.
pub data SavedText { text: Text, place: Int }
pub SavedText is Json

// Its choice is saved apart from that, so that choosing never writes any text.
pub data SavedStart { way: Point? }
pub SavedStart is Json

pub type Saved = text(SavedText) | start(SavedStart)
pub Saved is Json

// This shelf, with what has been saved since of each sheet.
pub fn Shelf.updated(self, texts: Map<Text, SavedText>, starts: Map<Text, SavedStart>) -> Shelf {
  // Nothing that's saved of one sheet changes, removes or brings back another.
  claim every id: Text {
    result.text_of(id) == (texts.get(id)?.text else @text_of(id))
  }

  // Nor does it change another's choice.
  claim every id: Text {
    result.start_of(id) == if starts.get(id) is some(start) { start.way } else { @start_of(id) }
  }

  var sheets = copy @sheets
  ids = texts.keys().sorted_by(id => (texts[id].place, id))
  for at, id in ids {
    invariant every other: Text {
      sheets.get(other)
        == if ids[..at].has(other) { texts.get(other)?.text } else { @sheets.get(other) }
    }

    sheets[id] = texts[id].text
  }

  var ways = copy @starts
  chosen = starts.keys()
  for at, id in chosen {
    invariant every other: Text {
      ways.get(other)
        == if chosen[..at].has(other) { starts.get(other)?.way } else { @start_of(other) }
    }

    if starts[id].way is some(way) { ways[id] = way } else { _ = ways.swap_remove(id) }
  }

  Shelf { sheets: sheets.filter((_, text) => not text.is_empty()), starts: ways }
}

pub fn title_of(text: Str) -> Text {
  line = text.trim().cut('\n').0.trim()
  if line.is_empty() {
    "Untitled walk"
  } else if line.char_count() > 40 {
    "{line.first_chars(38)}…"
  } else {
    line
  }
}

expect title_of("\n Heron Crag \nHead north.") == "Heron Crag"
expect title_of(" ") == "Untitled walk"
expect title_of("é".repeat(50)).char_count() == 39
