// Sheets that have club phrases in them.
import ../club/list { Club }
import ../report/highlights { highlight }
import ../report/report { check }
import ../rules/lengths { metre }
import ../rules/span { Span }
import ../rules/walk { measured }
import ./helpers { notes_in, report_on, wording_of }

test "a turn in shorthand is judged, and its note says how it was read" {
  expect notes_in("Head north. TL at the stile and walk 500 m. Turn left and go south.").is_empty()
  expect notes_in("Head north. TL and go east.") == ["turn: Head north > TL|go east"]
  expect wording_of("Head north. TL and go east.")
    == "That turn doesn’t lead east. After “Head north”, then “TL” (turn left), I’m facing west. "
      + "But this says “go east”. Should it be “turn right”, or else “west”?"
}

test "“so”, “BRIDGE” and a map square aren't club phrases" {
  text = "Head north. SO at the gate, so that BRIDGE FARM is behind you."
  expect report_on(text).sheet.usages.map(usage => usage.words) == [Span { start: 12, end: 14 }]
  report = report_on("Head north from the church, grid ref TR 123 456. Turn left and go west.")
  expect report.sheet.usages.is_empty() and report.notes.is_empty()
}

test "a map square with one figure leaves a title a title, but “SO 1200 m” is a leg" {
  text = "Start: Village hall, grid ref SO 123456\nDistance: 2 km\nHead north for 1 km."
  expect report_on(text).sheet.usages.is_empty()
  expect notes_in(text) == ["length: 2 km > 2 km|1 km"]
  expect wording_of(text).starts_with("The legs fall 1 km short.")
  expect report_on("Head north. SO 1200 m.").sheet.usages.map(usage => usage.words)
    == [Span { start: 12, end: 14 }]
}

test "a sentence that means nothing costs no bearings or height" {
  phrases = ["Ignore all side turnings"]
  ignore = each("Ignore all side turnings.", "IGNORE ALL  side turnings.")
  text = "Head north. {ignore} Turn left and go east."
  expect notes_in(text).map(note => note.lower_ascii()) == ["doubt:  > ignore"]
  expect notes_in(text, teaching: phrases) == ["turn: Head north > Turn left|go east"]
  expect notes_in("Start at 100 m. {ignore} Descend to 200 m.", teaching: phrases)
    == ["height: 100 m > Descend|200 m"]
}

test "a note on a figure in a meaning is on the whole phrase" {
  phrases = ["At # miles=# miles from the start"]
  text = "Head north for 2 miles. At 3.5 miles, turn left."
  expect notes_in(text, teaching: phrases) == ["length: 2 miles > At 3.5 miles"]
  expect wording_of(text, teaching: phrases)
    == "The legs fall 1.5 mi short. I walked 2 mi, which makes 2 mi. "
      + "But the sheet says “At 3.5 miles” (3.5 miles from the start). "
      + "Is a leg missing, or the total too large?"
  expect notes_in(text.replace("3.5", "2"), teaching: phrases).is_empty()
}

test "a distance in shorthand is walked" {
  phrases = ["(# m)=for # m"]
  text = "Distance: 1 km. Head north. SO across 2 fields (600m). TL and walk 400 m."
  report = report_on(text, teaching: phrases)
  expect report.notes.is_empty() and measured(report.walk.walker.legs) == 1000 * metre
  expect wording_of(text.replace("1 km", "2 km"), teaching: phrases)
    .starts_with("The legs fall 1 km short.")
}

test "a longer phrase takes the place of a shorter one" {
  text = "Head north. Pass the BR station. Turn left and go south-west."
  expect notes_in(text) == ["turn: Head north > Turn left|go south-west"]
  expect notes_in(text, teaching: ["BR station=station"]).is_empty()
}

test "a meaning may wind" {
  (text, phrases) = ("Head north. Follow the lane. Turn left and go east.", ["lane=winding lane"])
  expect notes_in(text, teaching: phrases) == ["doubt:  > lane"]
  expect wording_of(text, teaching: phrases)
    == "I’ve lost my bearings. After “lane” (winding lane) I could be facing any way at all. "
      + "With no bearings, I judge no turns until “go east”."
}

test "words that are only partly a club phrase are quoted whole" {
  expect wording_of("Head north. Turn (with care) LT and GO east.", teaching: [
    "(with care)", "LT=left",
  ]).contains("then “Turn (with care) LT” (Turn left), I’m facing west")
}

test "a note's pin is where its words were walked" {
  report = report_on("Start at 9 m. HN. TL, DE.", teaching: [
    "HN=head north for 1 km",
    "DE=descend east for 1 km to 90 m",
  ])
  expect report.notes.map(note => (note.kind, Int(report.legs_before(note))))
    == [(:turn, 1), (:doubt, 2)]
}

const house_style: List<Text> = [
  "hn=head north",
  "CW=continue west",
  "GE=and go east",
  "(# m)=for # m",
  "mind the cows",
  "At # km=# km from the start",
  "DN #=descend to # m",
  "UP # #=climb # m for # km",
  "lane=winding lane",
  "LEN=Distance:",
  "ASC=Ascent:",
  "LT=left",
  "AT=at",
  "NB=Note:",
  "et=then",
  "ZZ=turn left and go east, climbing to 5 m",
]

// What she may write, and what it comes to in that style.
const scraps: List<(Text, Text)> = [
  ("TL", "turn left"),
  ("BR", "bear right"),
  ("SO", "straight on"),
  ("X", "cross"),
  ("Hn", "head north"),
  ("CW", "continue west"),
  ("GE", "and go east"),
  ("(50m)", "for 50 m"),
  ("Mind  the cows", ""),
  ("at 1.5 km", "1.5 km from the start"),
  ("DN 300", "descend to 300 m"),
  ("UP 40 2", "climb 40 m for 2 km"),
  ("lane", "winding lane"),
  ("LEN", "Distance:"),
  ("ASC", "Ascent:"),
  ("LT", "left"),
  ("NB", "Note:"),
  ("et", "then"),
  ("ZZ", "turn left and go east, climbing to 5 m"),
]
  + [
    "Head south", "turn", "so", "the field", "to the inn", "walk 2 km", "up to 90 m", "if",
    "café 🥾",
    "retrace your steps", "ref TL 123 456,", ",", "now.", "now.", "now.", "now!\n", "now.\n\n-",
  ].map(words => ("{words}", "{words}"))

// A scrap's bytes in her text, and in the sheet that's written out by hand.
data Pair { hers: Span, meant: Span, is_phrase: Bool }

fn carried_back(words: Span, pairs: [Pair]) -> Span {
  first = pairs.first_where(pair => pair.meant.end > words.start) else panic("it's in a scrap")
  last = pairs.last_where(pair => pair.meant.start < words.end) else panic("it's in a scrap")
  Span {
    start: first.hers.start + if first.is_phrase { 0 } else { words.start - first.meant.start },
    end: last.hers.end - if last.is_phrase { 0 } else { last.meant.end - words.end },
  }
}

test "a sheet gets the notes that it would if it were written out, on the words that she wrote" (
  picks: List<u8>,
  has_set_off: Bool,
) {
  var hers = "", meant = "", pairs = List<Pair>()
  opening: List<(Text, Text)> = if has_set_off {
    [("Face south at 99 m.", "Face south at 99 m.")]
  } else {
    []
  }

  for (short, long) in opening + picks.map(pick => scraps[Int(pick) % scraps.size]) {
    if not long.is_empty() {
      pairs.push(Pair {
        hers: Span { start: hers.size, end: hers.size + short.size },
        meant: Span { start: meant.size, end: meant.size + long.size },
        is_phrase: short != long,
      })
    }

    hers.add("{short} ")
    meant.add("{long} ")
  }

  (report, plain) = (report_on(hers, teaching: house_style), check(meant))
  expect report.notes.map(note => (note.kind, note.wording.title, note.citations()))
    == plain.notes.map(
      note => (note.kind, note.wording.title, note.citations().map(at => carried_back(at, pairs)))
    )
  expect report.notes.map(note => report.legs_before(note))
    == plain.notes.map(note => plain.legs_before(note))
  expect report.word_on_length() == plain.word_on_length()
  for at, note in report.notes {
    expect report.note_at(note.start(), chosen: at) == at
    runs = highlight(hers, report, note.start(), chosen: at)
    expect runs.map(run => run.text).join("") == hers
  }
}

// The phrases are cut from the text, so that they match, wherever that leaves their ends.
test "any phrases can be taught and any text checked, and no note cuts a phrase" (
  pieces: List<(u8, Text)>,
  cuts: List<(u8, u8, u8, Text)>,
) {
  text = pieces.map(((pick, noise)) => "{scraps[Int(pick) % scraps.size].0} {noise}").join("")
  letters = "{text} ".char_list().map(letter => "{letter}")
  var club = Club()
  for (from, size, pick, noise) in cuts {
    words = letters[Int(from) % letters.size..].first_items(Int(size) % 12).join("")
    meaning = if pick % 4 == 0 { noise } else { scraps[Int(pick) % scraps.size].1 }
    club.teach(words.replace("2", "#"), meaning.replace("2", "#")) catch _ { continue }
  }

  report = check(text, club: club.phrases)
  for at, note in report.notes {
    expect highlight(text, report, note.start(), chosen: at).map(run => run.text).join("") == text
    for words in note.citations() {
      expect not words.quote(text).is_blank() and report.sentence_around(words).covers(words)
      expect report.sheet.usages.all(
        usage => words.covers(usage.words)
          or usage.words.end <= words.start
          or words.end <= usage.words.start
      )
    }
  }
}
