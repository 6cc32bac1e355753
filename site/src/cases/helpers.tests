// Each file in this folder has the cases of one of README.md's subjects. These helpers check a
// sheet as the page does, with the six starting phrases, and put what Pip made of it into words.
import ../club/helpers { taught }
import ../report/report { Report, check }
import ../rules/compass { Point }

// `teaching` has more club phrases, each of which is "words=meaning" or just "words".
pub fn report_on(text: Str, teaching: [Str] = [], start: Point? = none) -> Report {
  check(text, club: taught(teaching), start: start)
}

// Each note's kind, its earlier words and its highlighted ones, of which its own come last.
pub fn notes_in(text: Str, teaching: [Str] = [], start: Point? = none) -> List<Text> {
  report_on(text, teaching: teaching, start: start).notes.map(note => {
    marks = note.marks().map(words => "{words.quote(text)}").join("|")
    "{note.kind.name}: {note.earlier?.quote(text) else ""} > {marks}"
  })
}

pub fn titles_in(text: Str) -> List<Text> { report_on(text).notes.map(note => note.wording.title) }

// All that the sheet's only note says.
pub fn wording_of(text: Str, teaching: [Str] = []) -> Text {
  [note] = report_on(text, teaching: teaching).notes else panic("there should be just one note")
  "{note.wording.title}. {note.wording.reason} {note.wording.advice}"
}

// Each leg's heading and distance, with a "?" for either if it isn't known.
pub fn legs_in(text: Str, start: Point? = none) -> Text {
  legs = report_on(text, start: start).walk.walker.legs
  legs.map(leg => "{leg.heading?.letters else "?"} {leg.distance?.label() else "?"}").join(", ")
}

// The way that Pip faces after each sentence.
pub fn facings_in(text: Str, start: Point? = none) -> List<Text> {
  report_on(text, start: start).walk.stops.map(stop => "{stop.facing?.letters else "?"}")
}
