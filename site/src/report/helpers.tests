import ../club/list { starting_phrases }
import ./report { check }

// Each note's kind, its earlier words and its own, with the six starting phrases.
pub fn found_in(text: Str) -> List<Text> {
  check(text, club: starting_phrases).notes
    .map(note => "{note.kind.name}: {note.earlier?.quote(text) else ""} > {note.words.quote(text)}")
}

// Each leg's heading and distance, and then the way that Pip ends up facing.
pub fn route_in(text: Str) -> Text {
  walk = check(text, club: starting_phrases).walk
  legs = walk.walker.legs.map(
    leg => "{leg.heading?.letters else "lost"} {leg.distance?.label() else "some way"}"
  )
  "{legs.join(", ")}; {walk.walker.bearings.facing()?.letters else "lost"}"
}
