import ./club/list { starting_phrases }
import ./report/report { check }

fn notes_on(text: Str) -> List<Text> {
  check(text, club: starting_phrases).notes
    .map(note => "{note.kind.name}: {note.words.quote(text)}")
}

test "each sample has just the flaws that were planted in it" {
  expect notes_on(heron_crag)
    == ["turn: go east", "height: 460 m", "doubt: zigzags", "length: 1.5 km"]
  expect notes_on(smugglers)
    == ["height: 320 ft", "turn: continue south", "turn: head north-west", "length: a mile"]
  expect notes_on(bluebell) == [
    "height: 40 m",
    "length: 2 km",
    "doubt: Potter about until you find Gerald’s favourite oak.",
    "doubt: winding",
    "turn: go north-west",
  ]
  expect notes_on(drovers)
    == ["turn: go east", "doubt: Ignore", "turn: head north-west", "doubt: 300 m"]
  expect notes_on(three_tarns).is_empty()
}
