// The author's own sheets, each under an id.
import json { Json }

pub data Shelf { sheets: Map<Text, Text> = Map() }
pub Shelf is Json

pub fn Shelf.text_of(self, id: Str) -> Text { @sheets.get(id) else "" }

// An empty sheet isn't kept.
pub fn Shelf.write(edit self, id: Str, text: Str) {
  // A sheet is kept exactly as it was written, and no other is touched.
  claim @text_of(id) == text
  claim every other, kept in old @sheets { other == id or @sheets.get(other) == kept }
  claim every other, _ in @sheets { other == id or (old @sheets).has(other) }

  if text.is_empty() { _ = @sheets.swap_remove(id) } else { @sheets[id] = text }
}

pub fn title_of(text: Str) -> Text {
  line = text.trim().cut('\n').0.trim()
  if line.is_empty() {
    "Untitled walk"
  } else if line.char_count() > 40 {
    "{line.first_chars(38)}…"
  } else {
    line
  }
}

expect title_of("\n Heron Crag \nHead north.") == "Heron Crag"
expect title_of(" ") == "Untitled walk"
expect title_of("é".repeat(50)).char_count() == 39
