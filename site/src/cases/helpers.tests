// Each file in this folder has the cases of one of README.md's subjects. These helpers check a
// sheet as the page does, with the six starting phrases, and put what Pip made of it into words.
import ../club/helpers { taught }
import ../reading/reader { read_sheet }
import ../report/report { Report, check }
import ../rules/compass { Point }
import ../rules/lengths { metre }
import ../rules/moves { Move }
import ../rules/walk { measured }

// `teaching` has more club phrases, each of which is "words=meaning" or just "words".
pub fn report_on(text: Str, teaching: [Str] = [], start: Point? = none) -> Report {
  check(text, club: taught(teaching), start: start)
}

// Each note's kind, its earlier words and its highlighted ones, of which its own come last.
pub fn notes_in(text: Str, teaching: [Str] = [], start: Point? = none) -> List<Text> {
  report_on(text, teaching: teaching, start: start).notes.map(note => {
    marks = note.marks().map(words => "{words.quote(text)}").join("|")
    "{note.kind.name}: {note.earlier?.quote(text) else ""} > {marks}"
  })
}

pub fn titles_in(text: Str) -> List<Text> { report_on(text).notes.map(note => note.wording.title) }

// All that the sheet's only note says.
pub fn wording_of(text: Str, teaching: [Str] = []) -> Text {
  [note] = report_on(text, teaching: teaching).notes else panic("there should be just one note")
  "{note.wording.title}. {note.wording.reason} {note.wording.advice}"
}

// Each leg's heading and distance, with a "?" for either if it isn't known.
pub fn legs_in(text: Str, start: Point? = none) -> Text {
  legs = report_on(text, start: start).walk.walker.legs
  legs.map(leg => "{leg.heading?.letters else "?"} {leg.distance?.label() else "?"}").join(", ")
}

// The way that Pip faces after each sentence.
pub fn facings_in(text: Str, start: Point? = none) -> List<Text> {
  report_on(text, start: start).walk.stops.map(stop => "{stop.facing?.letters else "?"}")
}

// The words that are blamed for each clash, with a "?" if it's only a doubt.
pub fn blamed(text: Str) -> Text {
  walker = report_on(text).walk.walker
  places = walker.heading_clashes.map(clash => "{clash.stated.words.quote(text)}")
    + walker.height_clashes.map(
      clash => "{clash.stated.words.quote(text)}{if clash.is_certain() { "" } else { "?" }}"
    )
  places.join("|")
}

// The moves of every sentence in order, or the words that weren't understood.
pub fn reading(text: Str) -> Text {
  parts = read_sheet(text).flat_map(sentence => match sentence.sense {
    :understood(moves, totals) =>
      moves.map(outline) + totals.map(total => "{total.sum.name} {total.figure.value.label()}")
    :unclear(doubt) => ["?{doubt.words.quote(text)}"]
  })

  parts.filter(part => not part.is_empty()).join(", ")
}

fn outline(move: Move) -> Text {
  [
    move.start_height.map(height => "from {height.value.label()}"),
    move.turn.map(turn => "{turn.value.name}"),
    move.heading.map(heading => "{heading.value.letters}"),
    move.winding.map(_ => "winds"),
    move.distance.map(distance => distance.value.label()),
    move.change.map(change => "{change.slope.value.name}"),
    move.change?.amount.map(amount => "by {amount.value.label()}"),
    move.height.map(height => "at {height.value.label()}"),
  ]
    .filter_map(part => part)
    .join(" ")
}

pub fn metres_walked(text: Str) -> Int { measured(report_on(text).walk.walker.legs) / metre }
