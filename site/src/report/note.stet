// Something that the walker has to say about particular words.
import ../rules/compass { Point }
import ../rules/span { Places, Span }

pub table Kind | is_contradiction: Bool {
  turn         | true
  height       | true
  length       | true
  doubt        | false
}

// A note can't be made without the words that it's about, and a contradiction can't be made without
// the earlier words that they disagree with.
pub type Note {
  pub readonly kind: Kind,
  pub readonly wording: Wording,
  pub readonly words: Span,
  pub readonly earlier: Span?,
  // Other words that may be the ones at fault, and are highlighted as brightly.
  pub suspects: List<Span> = [],
  // The words in between that the reasoning relies on.
  pub evidence: List<Span> = [],
  // The way that the walker expected to be going.
  pub expected: Point? = none,
}
  claim if @kind.is_contradiction { @earlier is not none }

pub data Wording { title: Text, reason: Text, advice: Text }

pub fn Note.between(kind: Kind, take wording: Wording, earlier: Span, words: Span) -> Note {
  Note { kind, wording, words, earlier }
}

pub fn Note.doubt(take wording: Wording, words: Span) -> Note {
  Note { kind: :doubt, wording, words, earlier: none }
}

pub spec fn Note.lies_in(self, places: Places) -> Bool {
  places.hold(@words)
    and (if @earlier is some(words) { places.hold(words) })
    and (every words in @suspects { places.hold(words) })
    and (every words in @evidence { places.hold(words) })
}

// The words that are highlighted whether or not the note is selected.
pub fn Note.marks(self) -> List<Span> { @suspects + [@words] }

// A place for the caret that selects this note.
pub fn Note.start(self) -> Size { (@suspects.first() else @words).start }

// The author's own words, on one line and in quotation marks.
pub fn quoted(words: Span, text: Str) -> Text { "“{words.quote(text).words().list().join(" ")}”" }
