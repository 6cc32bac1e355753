fn listed(club: Club) -> Text {
  club.phrases.map(phrase => "{phrase.words}={phrase.meaning}").join("|")
}

const six = "TL=turn left|TR=turn right|BL=bear left|BR=bear right|SO=straight on|X=cross"

fn full_club() -> Club {
  var club = Club()
  for n in 6..200 {
    club.teach("WP{n}", "") catch _ { panic("there's room") }
  }

  club
}

expect listed(Club()) == six

test "spaces at either end and a final full stop are dropped" {
  var club = Club()
  club.teach(" KL ", "keep left.")
  club.teach("\u{A0}Mind  the St. Bernard . ", " . ")
  expect listed(club) == "{six}|KL=keep left|Mind  the St. Bernard="
}

test "a phrase is refused with its reason, and the list stays as it was" {
  (words, meaning, refusal) = each(
    ("TL", "turn left", Refusal.taught_already("TL")),
    (" T\u{A0}L.", "", Refusal.taught_already("TL")),
    ("# #", "", Refusal.no_letter),
    (" . ", "cross", Refusal.no_letter),
    ("2 × 3", "", Refusal.no_letter),
    ("GR #", "# #", Refusal.too_many_figures),
    ("UT", "Stop. Turn around", Refusal.many_sentences(:meaning)),
    ("Stop! Look", "", Refusal.many_sentences(:words)),
    ("Stop. #", "", Refusal.many_sentences(:words)),
  )
  var club = Club()
  expect club.teach(words, meaning) fails refusal
  expect listed(club) == six
}

test "either part may have 200 characters, and no more" {
  var club = Club()
  (most, over) = ("é".repeat(200), "é".repeat(201))
  expect club.teach(over, "") fails Refusal.too_long(:words)
  expect club.teach("E", over) fails Refusal.too_long(:meaning)
  club.teach(" {most}.", "{most}. ")
  expect listed(club) == "{six}|{most}={most}"
}

test "words in another case are another phrase, and a figure's point ends no sentence" {
  var club = Club()
  club.teach("tl", "walk approx. 1.5 km")
  club.teach("At # miles", "# miles from the start")
  expect club.phrases.size == 8
}

test "a full list takes a change, but not a 201st phrase" {
  var club = full_club()
  expect club.teach("KL", "keep left") fails Refusal.full
  expect club.teach("KL", "keep left", replacing: "gone") fails Refusal.full
  club.teach("KL", "keep left", replacing: "TR")
  expect club.phrases.size == 200 and club.find("KL") == 1
  club.remove("X")
  club.teach("KR", "keep right")
  expect club.find("KR") == 199
}

test "a changed phrase keeps its place, and can't take another's words" {
  var club = Club()
  expect club.teach("TR", "turn left", replacing: "TL") fails Refusal.taught_already("TR")
  club.teach("TL", "turn right", replacing: "TL")
  expect listed(club) == six.replace("turn left", "turn right")
}

test "a phrase that was removed while it was being changed is taught afresh" {
  var club = Club()
  club.remove("TL")
  club.teach("TL", "go left", replacing: "TL")
  expect listed(club) == "{six.trim_prefix("TL=turn left|")}|TL=go left"
}
