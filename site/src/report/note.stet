// Something that the walker has to say about particular words.
import ../club/longhand { Longhand }
import ../rules/compass { Point }
import ../rules/span { Places, Span }

pub table Kind | is_contradiction: Bool {
  turn         | true
  height       | true
  length       | true
  doubt        | false
}

// A note can't be made without the words that it's about, and a contradiction can't be made without
// the earlier words that they disagree with.
pub type Note {
  pub readonly kind: Kind,
  pub readonly wording: Wording,
  pub readonly words: Span,
  pub readonly earlier: Span?,
  // Where `words` are in the longhand that Pip read.
  pub readonly as_read: Span,
  // Other words that may be the ones at fault, and are highlighted as brightly.
  pub suspects: List<Span> = [],
  // The words in between that the reasoning relies on.
  pub evidence: List<Span> = [],
  // The way that the walker expected to be going.
  pub expected: Point? = none,
  // Whether it's about a sentence that the walker couldn't follow.
  pub is_puzzle: Bool = false,
}
  claim if @kind.is_contradiction { @earlier is not none }

pub data Wording { title: Text, reason: Text, advice: Text }

pub fn Note.between(kind: Kind, take wording: Wording, earlier: Span, words: Span) -> Note {
  Note { kind, wording, words, earlier, as_read: words }
}

pub fn Note.doubt(take wording: Wording, words: Span) -> Note {
  Note { kind: :doubt, wording, words, earlier: none, as_read: words }
}

pub spec fn Note.lies_in(self, places: Places) -> Bool {
  places.hold(@words)
    and (if @earlier is some(words) { places.hold(words) })
    and (every words in @suspects { places.hold(words) })
    and (every words in @evidence { places.hold(words) })
}

pub spec fn Note.cuts_no_phrase(self, sheet: Longhand) -> Bool {
  sheet.cuts_no_phrase(@words)
    and (if @earlier is some(words) { sheet.cuts_no_phrase(words) })
    and (every words in @suspects { sheet.cuts_no_phrase(words) })
    and (every words in @evidence { sheet.cuts_no_phrase(words) })
}

// The words that are highlighted whether or not the note is selected.
pub fn Note.marks(self) -> List<Span> { @suspects + [@words] }

pub fn Note.is_marked_at(self, caret: Int) -> Bool {
  @marks().any(words => words.start <= caret < words.end)
}

// A place for the caret that selects this note.
pub fn Note.start(self) -> Size { (@suspects.first() else @words).start }

// Every run of words that the note rests on.
pub fn Note.citations(self) -> List<Span> {
  @marks() + @evidence + [@earlier].filter_map(words => words)
}

// The same note, moved from the longhand to the words that she wrote.
pub fn Note.in_her_words(self, sheet: Longhand) -> Note {
  claim result.kind == @kind and result.words == sheet.source_of(@words)
  claim result.earlier == @earlier.map(words => sheet.source_of(words))
  claim result.suspects == @suspects.map(words => sheet.source_of(words))
  claim result.evidence == @evidence.map(words => sheet.source_of(words))
  claim if @lies_in(sheet.written_sentences()) { result.lies_in(sheet.her_sentences()) }
  claim result.cuts_no_phrase(sheet)

  Note {
    ..self,
    words: sheet.source_of(@words),
    earlier: @earlier.map(words => sheet.source_of(words)),
    suspects: @suspects.map(words => sheet.source_of(words)),
    evidence: @evidence.map(words => sheet.source_of(words)),
  }
}

// The author's own words, on one line and in quotation marks.
pub fn quoted(words: Span, text: Str) -> Text { "“{on_one_line(words.quote(text))}”" }

// Her words for these ones in the longhand, and how they were read if that's different.
pub fn cited(words: Span, sheet: Longhand) -> Text {
  (source, reading) = (sheet.source_of(words), sheet.reading_of(words))
  hers = quoted(source, sheet.original)
  if reading == source.quote(sheet.original) { hers } else { "{hers} ({on_one_line(reading)})" }
}

pub fn on_one_line(words: Str) -> Text { words.words().list().join(" ") }
