fn only_note(text: Str) -> Note {
  [note] = check(text).notes else panic("there should be just one note")
  note
}

fn wording(text: Str) -> Text {
  said = only_note(text).wording
  "{said.title}. {said.reason} {said.advice}"
}

// The earlier words, and then the highlighted ones.
fn pointed_at(text: Str) -> Text {
  note = only_note(text)
  "{note.earlier?.quote(text) else ""} > {note.marks().map(mark => "{mark.quote(text)}").join("|")}"
}

test "a wrong turn is explained with the words that led to it" {
  text = "Head north. Turn right for 1 km. Turn left and go south."
  expect pointed_at(text) == "Head north > Turn left|go south"
  expect wording(text)
    == "That turn doesn’t lead south. After “Head north”, then “Turn right”, then "
      + "“Turn left”, I’m facing north. But this says “go south”. "
      + "Should it be “turn right”, or else “north”?"
}

test "a heading that can't be continued suggests the missing turn" {
  text = "Head north. Continue west."
  expect pointed_at(text) == "Head north > Continue west"
  expect only_note(text).wording.advice == "Is “turn left” missing, or should it be “north”?"
}

test "a descent that ends higher gives both heights" {
  text = "Start at 200 m. Climb 20 m. Descend to 300 m."
  expect pointed_at(text) == "200 m > Descend|300 m"
  expect wording(text)
    == "This descent ends higher than it began. I was at 220 m before “Descend”. "
      + "But “300 m” is 80 m higher. Is one of the heights wrong, or is this really a climb?"
}

test "a miscounted climb shows its working" {
  expect wording("Start at 200 ft. Climb 100 ft to 450 ft.")
    == "This climb doesn’t add up. "
      + "From 200 ft I went up 100 ft, which makes 300 ft. But this says “450 ft”. "
      + "One of those figures is out by 150 ft."
}

test "a wrong total shows its sum, and cites whichever came first" {
  text = "Distance: 5 km. Walk 2 km. Walk 800 m."
  expect pointed_at(text) == "5 km > 5 km|800 m"
  expect wording(text)
    == "The legs fall 2.2 km short. I walked 2 km + 800 m, which makes 2.8 km. "
      + "But the sheet says “5 km”. Is a leg missing, or the total too large?"
  expect pointed_at("Walk 2 km. Walk 800 m. Total: 2 km.") == "800 m > 2 km"
  expect pointed_at("Ascent: 50 m. Climb 90 m.") == "50 m > 50 m|90 m"
}
