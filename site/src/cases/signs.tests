// What a signpost says isn't a direction.
import ../report/report { check }
import ./helpers { facings_in, legs_in, notes_in }

const signed =
  "Distance: 5 km\nHead north for 3 km. Turn left, signed \"Otley 2 km\", and walk 2 km."

test "a sign's distance isn't walked" {
  expect notes_in(signed).is_empty()
  too_long = signed.replace("5 km", "7 km")
  expect notes_in(too_long) == ["length: 7 km > 7 km|2 km"]
  expect check(too_long).notes[0].wording.title == "The legs fall 2 km short"
}

test "with no quotation marks it gets a doubt, and nothing is faulted" {
  expect notes_in(signed.replace("\"", "")) == ["doubt: 5 km > 5 km|3 km", "doubt:  > 2 km"]
}

test "a sign's words may have a full stop and a line break in them" {
  text = "Distance: 5 km\nHead north for 3 km. "
    + "Turn left, signed \"Otley.\nIlkley 6 km\", and go east for 2 km."
  expect notes_in(text) == ["turn: Head north > Turn left|go east"]
}

table Sign   | words: Str {
  signed     | "signed"
  signposted | "signposted"
  marked     | "marked"
  sign       | "at the sign"
  signpost   | "by a Signpost:"
}

table Quotes | open: Str | close: Str {
  straight   | "\""      | "\""
  curly      | "“"       | "”"
  single     | "'"       | "'"
  curled     | "‘"       | "’"
}

// Outside a sign, each of these moves, steers or puzzles Pip, or ends a sentence.
const scraps: List<Text> = [
  "Otley 2 km", "for 500 m", "turn right", "Keep Left", "North", "head south", "Winding Lane",
  "summit (900 m)", "climb 50 m", "5 km circular walk", "do not", "then", "TR", "St James' Well",
  "King's Head", "Private.", "Danger!", "Ilkley,", "retrace your steps",
]

type Picks = List<u8> where 1 <= it.size <= 4

// Everything that's read from the sheet, apart from where its words are.
fn outcome(text: Str) -> (Text, Text?, List<Text>, Int?) {
  (legs_in(text), facings_in(text).last(), notes_in(text), check(text).walk.stops.last()?.height)
}

test "whatever a sign says, Pip walks as if it only named a town" (
  sign: Sign,
  quotes: Quotes,
  picks: Picks,
  is_wrapped: Bool,
) {
  wording = picks.map(pick => scraps[Int(pick) % scraps.size]).join(" ")
  written = if is_wrapped { "To\n{wording}" } else { wording }
  for frame in [
    "Turn left, _, and walk 2 km.",
    "Turn left _ and go east for 1 km.",
    "Walk 1 km to the stile _. Turn left.",
    "Follow the path _ for 2 km.",
    "Note: there's a path _.",
  ] {
    sheet = "Distance: 5 km\nStart at 90 m. Head north for 3 km. {frame} Descend to 95 m."
    text = sheet.replace("_", "{sign.words} {quotes.open}{written}{quotes.close}")
    expect (text, outcome(text)) == (text, outcome(sheet.replace("_", "{sign.words} \"Otley\"")))
  }
}

test "other quotation marks hide nothing, and nor does one that's never closed" {
  sentences = each(
    `The sign is gone, so "turn left for 1 km".`,
    `Go on, signed "Otley". Turn left for 1 km to "The Bull".`,
    `Go on, signed "Otley. Turn left for 1 km to "The Bull".`,
    `Go on, signed 'Otley', and turn left for 1 km to St James' Well.`,
    "Go on, signed \"Otley.\nTurn left.\nWalk 1 km to the inn\".",
    `Pass the 'old sign', and turn left for 1 km to St James' Well.`,
    `Turn left, signed "Otley 2 km." Walk 1 km.`,
  )
  text = "Face north. {sentences}"
  expect legs_in(text).ends_with("W 1 km") and facings_in(text).last() == "W"
}

test "a distance straight after a sign's wording always gets a doubt" (sign: Sign) {
  for wording in [
    "Otley", "OTLEY", "to Otley", "for the waterfall", "Burley in Wharfedale", "Riverside Walk",
    "St. Mary's", "Otley -", "saying \"Otley",
  ] {
    for far in ["2 km", "1½ miles", "half a mile", "500 m"] {
      text = "Head north. Turn left, {sign.words} {wording} {far}, and walk 2 km."
      expect (text, notes_in(text)) == (text, ["doubt:  > {far}"])
    }
  }
}

test "any other distance near a sign is still a leg" {
  sentence = each(
    "Turn left, signed Otley, for 2 km.",
    "Turn left, signed Otley for 2 km.",
    "Turn left and walk to the inn, 2 km from the church.",
    "Turn left, signed Otley, 2 km.",
    "Turn left signed Otley and walk 2 km.",
    "Turn left on the path signed \"Otley\" 2 km.",
    "At the signpost turn left 2 km.",
    "AT THE SIGNPOST TURN LEFT 2 KM.",
    "Turn left and follow the well-marked path 2 km to the inn.",
    "Turn left and follow the signed Dales Way 2 km.",
    "Turn left on a path marked with yellow arrows 2 km.",
    "Turn left at the sign 2 km.",
    "Turn left and walk to the signpost (2 km).",
  )
  text = "Face north. {sentence}"
  expect legs_in(text) == "W 2 km" and facings_in(text).last() == "W"
}
