import ../phrasebook { gist }
import ../reading/reader { read_sheet }
import ./helpers { taught }

fn facts(text: Str, teaching: [Str] = []) -> Text { gist(text, club: taught(teaching)).join(", ") }

test "a sheet with no club phrases is left as it is" (text: Text) {
  sheet = write_out(text, [])
  expect sheet.text == text
  expect sheet.passages.map(passage => passage.tokens) == split_sentences(text)
  expect sheet.passages.all(passage => sheet.source_of(passage.place) == passage.place)
}

test "each phrase is written out, and any part of its meaning leads back to all of it" {
  text = "Café: TL at\nlast, (2)(3) mind out."
  sheet = write_out(text, taught(["at last=at the inn", "(#)=for # km", "mind out"]))
  expect sheet.text == "Café: turn left at the inn, for 2 km for 3 km  ."
  expect sheet.passages[0].tokens.map(token => "{sheet.source_of(token.place).quote(text)}") == [
    "Café", ":", "TL", "TL", "at\nlast", "at\nlast", "at\nlast", ",", "(2)", "(2)", "(2)", "(3)",
    "(3)", "(3)", ".",
  ]
}

test "Pip reads the meaning in place of her words" {
  expect facts("TL at the stile and walk 500 m.") == "turn left, walk 500 m"
  expect facts("SO across 2 fields (600m).", ["(# m)=for # m"]) == "go straight on, walk 600 m"
  expect facts("Turn (carefully) left.", ["(carefully)"]) == "turn left"
  expect facts("Note: TL here.") == "no change of course"
  expect facts("ASC 300 m", ["ASC=ascent"]) == "all climbs 300 m"
  expect facts("Rest. ASC 300 m", ["ASC=ascent"]) == "up 300 m"
  expect facts("WP 3: TL.", ["WP"]) == "turn left"
}

test "sentences end where her own words end them" {
  long = "Follow the old drove road over the moor for 1 km"
  expect read_sheet("{long}\nTL here", club: taught([])).size == 2
  expect read_sheet("Walk approx. 2 km", club: taught(["approx=about"])).size == 1
  expect facts("Head north. Then TL.", ["north. Then"]) == "face north, turn left"
}

test "a sentence of words that mean nothing is only a remark" {
  remark = each("Ignore all side turnings.", "(Ignore all side turnings!)", "Hush, hush")
  sentences = read_sheet(remark, club: taught(["Ignore all side turnings", "hush"]))
  expect sentences.map(sentence => sentence.sense) == [:understood([], [])]
}

test "a title may follow a line that's passed over" {
  expect facts("Otley Ramblers\nHeron Crag (5 km)\nHead north.", ["Otley Ramblers"])
    == "whole walk 5 km, face north"
}

test "a phrase's count is of the matches that it would win" {
  (text, club) = ("TL at the BR station. TL to the station, tl", taught(["BR station=station"]))
  expect count_matches(text, club, " station. ", none) == 1
  expect count_matches(text, club, "station", "BR station") == 2
  expect count_matches(text, club, "tl", none) == 1
  expect count_matches(text, club, "tl", "TL") == 3
  expect count_matches(text, club, "TL", none) == 2
  expect count_matches(text, club, "", none) == 0
}
