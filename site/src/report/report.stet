// Everything that the page shows about a sheet comes from this one function of its text, the
// club's phrases and the way that Pip starts facing.
import ../club/list { ClubPhrase }
import ../club/longhand { Longhand, write_out }
import ../club/matching { Usage }
import ../reading/reader { read_longhand }
import ../rules/compass { Point }
import ../rules/lengths { System }
import ../rules/moves { Sentence }
import ../rules/span { Places, Span }
import ../rules/sums { check_ascents, check_lengths }
import ../rules/walk { Stop, Walk, follow, measured, places_of }
import ./clashes {
  ascent_note, heading_note, height_note, length_note, points_at_ascent, points_at_heading,
  points_at_height, points_at_length,
}
import ./doubts { doubt_notes, is_admitted }
import ./note { Note }

// The notes are in the order that the walker comes to them. Their places are in her text, and so is
// any caret, but the walk's places are in the sheet's longhand.
pub data Report {
  sheet: Longhand,
  walk: Walk,
  notes: List<Note>,
  distances_in: System,
  heights_in: System,
}

pub fn check(text: Str, club: [ClubPhrase] = [], start: Point? = none) -> Report {
  claim identical(result.sheet, write_out(text, club))
  claim identical(result.walk, follow(read_longhand(result.sheet, start: start), start: start))

  // The notes are just those that the longhand earns, moved to her words.
  spec earned = find_notes(result.walk, result.sheet)
  claim accounts_for(earned, result.walk)
  claim is_permutation(result.notes, earned.map(note => note.in_her_words(result.sheet)))

  // Every run of words that a note points at lies within one sentence of her text, and that's the
  // sentence that is quoted with it.
  spec places = result.sheet.her_sentences()
  claim every note in result.notes { note.lies_in(places) }
  claim every words: Span {
    if places.hold(words) {
      words.end <= text.size and result.sentence_around(words).covers(words)
    }
  }

  // No note points at only a part of a club phrase.
  claim every note in result.notes { note.cuts_no_phrase(result.sheet) }

  // No unclear sentence or winding path goes by without a doubt on its words.
  claim every sentence in read_longhand(result.sheet, start: start) {
    are_doubts_admitted(sentence, earned)
  }

  claim every at in 1..result.notes.size {
    result.notes[at - 1].words.start <= result.notes[at].words.start
  }

  sheet = write_out(text, club)
  walk = follow(read_longhand(sheet, start: start), start: start)
  prove places_of(read_longhand(sheet, start: start)).spans == sheet.written_sentences().spans
  prove walk.lies_in(sheet.written_sentences())
  var notes = find_notes(walk, sheet).map(note => note.in_her_words(sheet))
  notes.sort_by(note => (note.words.start, note.as_read.start))

  // Many sheets give distances in miles and heights in metres, so each follows its own first
  // figure.
  moves = walk.moves()
  distances = moves.filter_map(move => move.distance)
  heights = moves.filter_map(move => move.start_height else move.height)
  Report {
    sheet,
    walk,
    notes,
    distances_in: distances.first()?.value.unit.system else :metric,
    heights_in: heights.first()?.value.unit.system else :metric,
  }
}

fn find_notes(walk: Walk, sheet: Longhand) -> List<Note> {
  claim accounts_for(result, walk)
  claim every places: Places {
    if walk.lies_in(places) {
      every note in result { note.lies_in(places) }
    }
  }

  notes = walk.walker.heading_clashes.map(clash => heading_note(clash, sheet))
    + walk.walker.height_clashes.map(clash => height_note(clash, sheet))
    + check_lengths(walk).filter_map(length => length_note(length, sheet))
    + check_ascents(walk).map(clash => ascent_note(clash, sheet))
    + doubt_notes(walk, sheet)
  prove every clash in walk.walker.heading_clashes { notes.has(heading_note(clash, sheet)) }
  prove every clash in walk.walker.height_clashes { notes.has(height_note(clash, sheet)) }
  prove every clash in check_ascents(walk) { notes.has(ascent_note(clash, sheet)) }
  prove every note in doubt_notes(walk, sheet) { notes.has(note) }
  prove every note in notes { note.kind == :doubt or has_clash_behind(note, walk) }
  notes
}

// Every clash and every loss of bearings has a note on its own words, and nothing else is called a
// contradiction.
spec fn accounts_for(notes: [Note], walk: Walk) -> Bool {
  (every clash in walk.walker.heading_clashes {
    any note in notes { points_at_heading(note, clash) }
  })
    and (every clash in walk.walker.height_clashes {
      any note in notes { points_at_height(note, clash) }
    })
    and (every length in check_lengths(walk) {
      length.verdict == :adds_up or any note in notes { points_at_length(note, length) }
    })
    and (every clash in check_ascents(walk) {
      any note in notes { points_at_ascent(note, clash) }
    })
    and (every loss in walk.walker.losses { is_admitted(loss.words, notes) })
    and (every note in notes { note.kind == :doubt or has_clash_behind(note, walk) })
}

spec fn has_clash_behind(note: Note, walk: Walk) -> Bool {
  (any clash in walk.walker.heading_clashes { points_at_heading(note, clash) })
    or (any clash in walk.walker.height_clashes { points_at_height(note, clash) })
    or (any length in check_lengths(walk) { points_at_length(note, length) })
    or (any clash in check_ascents(walk) { points_at_ascent(note, clash) })
}

spec fn are_doubts_admitted(sentence: Sentence, notes: [Note]) -> Bool {
  match sentence.sense {
    :unclear(doubt) => is_admitted(doubt.words, notes)
    :understood(moves, _) => every move in moves {
      if move.winding is some(words) { is_admitted(words, notes) }
    }
  }
}

// Which sentence a caret is in, or else the one before it.
pub fn Report.sentence_at(self, caret: Int) -> Size {
  @sheet.passages.find_last_where(passage => passage.source.start <= caret) else 0
}

pub fn Report.stop_at(self, caret: Int) -> read Stop? { @walk.stops.get(@sentence_at(caret)) }

// Where that sentence is in her text.
pub fn Report.place_at(self, caret: Int) -> Span? {
  @sheet.passages.get(@sentence_at(caret))?.source
}

pub fn Report.sentence_around(self, words: Span) -> Span {
  @sheet.passages[@sentence_at(words.start)].source
}

// The note whose highlight the caret is in, or else the first one in the caret's sentence. Where
// two highlights meet, it's the one that begins there. Several notes may rest on one club phrase,
// so the one that she has `chosen` is kept while the caret is in it.
pub fn Report.note_at(self, caret: Int, chosen: Int? = none) -> Int? {
  claim if not @sheet.passages.is_empty() and (any note in @notes { is_under(caret, note) }) {
    result is some(selected) and @notes.get(selected) is some(note) and is_under(caret, note)
  }

  sentence = try @place_at(caret)
  if chosen is some(at) and @notes.get(at)?.is_marked_at(caret) == true { return at }
  @notes.find_where(note => note.is_marked_at(caret))
    else @notes.find_where(note => note.marks().any(words => words.touches(caret)))
    else @notes.find_where(note => sentence.covers(note.words))
}

spec fn is_under(caret: Int, note: Note) -> Bool {
  note.words.start <= caret <= note.words.end
    or any words in note.suspects { words.start <= caret <= words.end }
}

pub fn Report.first_note_start(self) -> Size { @notes.first()?.start() else 0 }

// The club phrases that a note rests on.
pub fn Report.usages_behind(self, note: Note) -> List<Usage> {
  citations = note.citations()
  @sheet.usages.filter(usage => citations.any(words => words.covers(usage.words)))
}

// Where on the route a note belongs.
pub fn Report.legs_before(self, note: Note) -> Size {
  @walk.junctions.get(note.as_read)
    else @walk.stops[@walk.stop_index(note.as_read.start)].legs_walked
}

// Silence about the length could mean that it's right or that it wasn't found, so this says which.
pub fn Report.word_on_length(self) -> Text? {
  walked = measured(@walk.walker.legs)
  if walked == 0 { return none }
  sum = "The measured legs come to {@distances_in.distance(walked)}"
  whole = check_lengths(@walk).filter(length => length.total.sum == :whole_walk)
  first = whole.first() else return "{sum}. I found no advertised length to check that against."
  if whole.any(length => length.verdict != :adds_up) { return none }
  "{sum}, which fits the advertised {first.total.figure.value.label()}."
}

pub fn Report.verdict(self) -> Text {
  if @walk.stops.is_empty() { return "Nothing to walk yet." }
  clashes = @notes.count(note => note.kind.is_contradiction)
  doubts = @notes.size - clashes
  found = if clashes == 0 {
    "No contradictions"
  } else {
    clashes.with_noun("contradiction", "contradictions")
  }

  if doubts == 0 {
    "{found} found."
  } else {
    "{found} found, and {doubts.with_noun("doubt", "doubts")}."
  }
}
