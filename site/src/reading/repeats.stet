// In "Walk 2 km. After 2 km turn left", the second distance is the first one said again. But of two
// "after" distances in a row, the second always counts.
import ../rules/lengths { Length }
import ../rules/moves { Move }
import ./phrases { Phrase }
import ./tokens { Token }
import ./vocabulary { after_words, further_words }

// The distance that an "after" may repeat, if there is one.
pub type LastLeg { length: Length? = none }

pub fn LastLeg.new() -> LastLeg { LastLeg {} }

// A leg can be repeated until the walker turns or sets off again, or an "after" tells a distance.
pub fn LastLeg.follow(edit self, move: Move) {
  if move.is_told_after {
    @length = none
  } else if move.goes_on() or move.is_steered() {
    @length = move.distance?.value
  }
}

// `move` is the one that's being read. In "turn left after 2 km", the distance comes before it.
pub fn LastLeg.is_repeated_by(
  self,
  phrase: Phrase,
  tokens: [Token],
  move: Move,
  waits_to_turn: Bool,
) -> Bool {
  if move.is_told_after or not says_after(phrase, tokens) or says_further(phrase, tokens) {
    return false
  }

  var last = copy self
  if not (waits_to_turn and phrase.meaning == :leg_before) { last.follow(move) }
  last.length is some(length) and length.ticks == phrase.slots.length?.value.ticks
}

// Marks how a move's latest distance was told, whether that was walked or only said again.
pub fn note_telling(edit move: Move, phrase: Phrase, tokens: [Token]) {
  if phrase.meaning is :leg | :leg_before | :bare_length {
    move.is_told_after = says_after(phrase, tokens)
  }
}

// A comma or an "and" may come first.
fn says_after(phrase: Phrase, tokens: [Token]) -> Bool {
  tokens[phrase.at..].first_items(2).any(token => token.is_among(after_words))
}

// The word may come just after the phrase, as in "after 2 km more".
fn says_further(phrase: Phrase, tokens: [Token]) -> Bool {
  tokens[phrase.at..].first_items(phrase.slots.size + 1).any(token => token.is_among(further_words))
}
