// Sheets for which the editor has chosen the way that Pip starts facing.
import ../club/helpers { taught }
import ../rules/compass { Point }
import ./chatter { remark_at }
import ./report { Report, check }

fn set_off(start: Point?, text: Str) -> Report { check(text, club: taught([]), start: start) }

// Each note's kind, its earlier words and its own.
fn findings(start: Point?, text: Str) -> List<Text> {
  set_off(start, text).notes
    .map(note => "{note.kind.name}: {note.earlier?.quote(text) else ""} > {note.words.quote(text)}")
}

fn legs(start: Point?, text: Str) -> Text {
  set_off(start, text).walk.walker.legs.map(leg => "{leg.heading?.letters else "?"}").join(" ")
}

fn facings(start: Point?, text: Str) -> Text {
  set_off(start, text).walk.stops.map(stop => "{stop.facing?.letters else "?"}").join(" ")
}

test "Pip turns from the chosen way, and doesn't ask for a heading" {
  text = "From the car park, turn left and walk 500 m. Turn right and follow the lane for 300 m. "
    + "Bear left for 400 m."
  expect set_off(none, text).notes.map(note => note.wording.title) == ["I have no heading yet"]
  expect findings(:south, text).is_empty()
  expect legs(:south, text) == "E S SE" and facings(:south, text) == "E S SE"
}

test "Pip walks the chosen way until the first turn, and says so" {
  text = "Walk 1 km. TR and walk 500 m."
  expect findings(:west, text).is_empty() and facings(:west, text) == "W N"
  expect remark_at(set_off(:west, text), 0).words == "I went 1 km west. Onward!"
}

test "the sheet's own headings are judged against each other, whichever way is chosen" {
  start = each(none, some(Point.north), some(Point.south_west))
  text = "Head north for 500 m. Turn left and go east."
  expect findings(start, text) == ["turn: Head north > go east"]
  expect set_off(start, text).notes == set_off(none, text).notes
}

test "no heading is faulted against the chosen way, which has no words to point at" {
  text = each("Turn left and go east.", "Walk 1 km. Continue east.", "Turn left. Go east.")
  expect findings(:north, text).is_empty() and facings(:north, text).ends_with("E")
  expect findings(:north, "{text} Turn left and go south.").size == 1
}

test "a winding path costs Pip the chosen way" {
  text = "Turn right and walk 500 m. The path winds for 1 km. Turn left and walk 200 m."
  expect findings(:north, text) == ["doubt:  > winds"]
  expect legs(:north, text) == "E E ?" and facings(:north, text) == "E ? ?"
}

test "so do an unclear sentence and a new path, and only a heading makes up for it" {
  (muddle, words) = each(("Dawdle.", "Dawdle."), ("Join the lane.", "Join"))
  text = "{muddle} Turn left and walk 1 km. Turn left and go east. Turn left."
  expect findings(:north, text) == ["doubt:  > {words}"] and facings(:north, text) == "? ? E N"
}

expect facings(:north, "Mill Walk\nNote: no dogs.\nTurn left and join the lane.") == "N N W"

test "whether retraced steps follow one straight line goes by the chosen way" {
  (start, out, is_straight) = each(
    (Point.north, "Walk 1 km. Head north for 2 km.", true),
    (Point.east, "Walk 1 km. Head north for 2 km.", false),
    (Point.north, "Walk 1 km. Continue north for 2 km.", true),
    (Point.east, "Walk 1 km. Continue north for 2 km.", false),
    (Point.east, "Turn left and walk 1 km. Head north for 2 km.", true),
    (Point.east, "Head north for 2 km.", true),
    (Point.north, "Join the lane for 1 km. Head north for 2 km.", false),
  )
  text = "{out} Retrace your steps for 1 km. Turn left and go west."
  last = set_off(start, text).notes.last()?.words.quote(text)
  expect last == if is_straight { "go west" } else { "Retrace your steps" }
}

const sentences: List<Text> = [
  "Walk 1 km.", "TL for 200 m.", "Turn right.", "Bear left to the inn.", "SO for 1 km.",
  "Turn sharp right and walk 300 m.", "Turn around.", "Retrace your steps for 100 m.",
  "The path winds.", "Join the lane.", "Turn left and join the road.", "Dawdle.", "X the stile.",
  "Climb to 300 m.", "Descend to 400 m.", "Distance: 3 km.",
]

test "on a sheet with no headings, choosing a way is like writing “Face” it first" (
  start: Point,
  picks: List<u8>,
) {
  text = picks.map(pick => sentences[Int(pick) % sentences.size]).join(" ")
  written = "Face {start.label}. {text}"
  expect findings(start, text) == findings(none, written)
  expect legs(start, text) == legs(none, written)
  expect "{start.letters} {facings(start, text)}".trim() == facings(none, written)
}
