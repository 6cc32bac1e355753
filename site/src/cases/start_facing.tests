// Sheets for which the editor has chosen the way that Pip starts facing.
import ../report/chatter { remark_at }
import ../rules/compass { Point }
import ./helpers { facings_in, legs_in, notes_in, report_on, titles_in }

test "Pip turns from the chosen way, and doesn't ask for a heading" {
  text = "From the car park, turn left and walk 500 m. Turn right and follow the lane for 300 m. "
    + "Bear left for 400 m."
  expect titles_in(text) == ["I have no heading yet"]
  expect notes_in(text, start: :south).is_empty()
  expect legs_in(text, start: :south) == "E 500 m, S 300 m, SE 400 m"
    and facings_in(text, start: :south) == ["E", "S", "SE"]
}

test "Pip walks the chosen way until the first turn, and says so" {
  text = "Walk 1 km. TR and walk 500 m."
  expect notes_in(text, start: :west).is_empty() and facings_in(text, start: :west) == ["W", "N"]
  expect remark_at(report_on(text, start: :west), 0).words == "I went 1 km west. Onward!"
}

test "a lane's turn and a bank's side don't steer Pip from the chosen way" {
  text = "Where the lane turns right, BL and walk 1 km. Keep to the right bank for 500 m. "
    + "TR and walk 200 m."
  expect notes_in(text, start: :east).is_empty()
  expect legs_in(text, start: :east) == "NE 1 km, NE 500 m, SE 200 m"
  expect titles_in(text) == ["I have no heading yet"] and notes_in(text) == ["doubt:  > BL"]
}

test "the sheet's own headings are judged against each other, whichever way is chosen" {
  start = each(none, some(Point.north), some(Point.south_west))
  text = "Head north for 500 m. Turn left and go east."
  expect notes_in(text, start: start) == ["turn: Head north > Turn left|go east"]
  expect report_on(text, start: start).notes == report_on(text).notes
}

test "no heading is faulted against the chosen way, which has no words to point at" {
  text = each("Turn left and go east.", "Walk 1 km. Continue east.", "Turn left. Go east.")
  expect notes_in(text, start: :north).is_empty() and facings_in(text, start: :north).last() == "E"
  expect notes_in("{text} Turn left and go south.", start: :north).size == 1
}

test "a winding path costs Pip the chosen way" {
  text = "Turn right and walk 500 m. The path winds for 1 km. Turn left and walk 200 m."
  expect notes_in(text, start: :north) == ["doubt:  > winds"]
  expect legs_in(text, start: :north) == "E 500 m, E 1 km, ? 200 m"
    and facings_in(text, start: :north) == ["E", "?", "?"]
}

test "so do an unclear sentence and a new path, and only a heading makes up for it" {
  (muddle, words) = each(("Dawdle.", "Dawdle."), ("Join the lane.", "Join"))
  text = "{muddle} Turn left and walk 1 km. Turn left and go east. Turn left."
  expect notes_in(text, start: :north) == ["doubt:  > {words}"]
    and facings_in(text, start: :north) == ["?", "?", "E", "N"]
}

expect facings_in("Mill Walk\nNote: no dogs.\nTurn left and join the lane.", start: :north)
  == ["N", "N", "W"]

const sentences: List<Text> = [
  "Walk 1 km.", "TL for 200 m.", "Turn right.", "Bear left to the inn.", "SO for 1 km.",
  "Turn sharp right and walk 300 m.", "Turn around.", "Retrace your steps for 100 m.",
  "The path winds.", "Join the lane.", "Turn left and join the road.", "Dawdle.", "X the stile.",
  "Climb to 300 m.", "Descend to 400 m.", "Distance: 3 km.",
]

test "on a sheet with no headings, choosing a way is like writing “Face” it first" (
  start: Point,
  picks: List<u8>,
) {
  text = picks.map(pick => sentences[Int(pick) % sentences.size]).join(" ")
  written = "Face {start.label}. {text}"
  expect notes_in(text, start: start) == notes_in(written)
  expect legs_in(text, start: start) == legs_in(written)
  expect facings_in(written) == ["{start.letters}"] + facings_in(text, start: start)
}
