// "Turn left to take the track on your left" is probably one turn, but may be two.
import ../rules/compass { Turn }
import ../rules/moves { Move }
import ../rules/span { Said, Span }
import ./tokens { Token }

const sequence_words = """
  then first second third fourth fifth sixth seventh eighth ninth tenth eleventh twelfth last
  """

// The first "take" or "taking" among a sentence's moves that may only repeat the turn before it.
pub fn find_echo(moves: [Move], tokens: [Token]) -> Span? {
  claim if result is some(words) {
    any move in moves { move.turn?.words == words }
  }

  var last: Said<Turn>? = none
  for move in moves {
    if move.turn is some(turn) {
      if last is some(earlier) and echoes(turn, earlier, tokens) { return turn.words }
      last = turn
    }

    if is_stretch(move, tokens) { last = none }
  }

  none
}

// "Turn left and climb the hill" is one, but "turn left uphill" only says which way.
fn is_stretch(move: Move, tokens: [Token]) -> Bool {
  climbs = move.change is some(change)
    and not tokens[index_of(change.slope.words.start, tokens)].is_among("up down uphill downhill")
  climbs or move.distance is not none or move.has_destination or move.going() is not none
}

fn echoes(turn: Said<Turn>, earlier: Said<Turn>, tokens: [Token]) -> Bool {
  is_same_side = earlier.value != :around and turn.value.points * earlier.value.points > 0
  is_same_side
    and tokens[index_of(turn.words.start, tokens)].is_among("take taking")
    and not has_sequence_word(
      tokens[index_of(earlier.words.end, tokens)..index_of(turn.words.end, tokens)]
    )
}

fn index_of(place: Int, tokens: [Token]) -> Int {
  tokens.partition_point(token => token.place.start < place)
}

// "Then", an ordinal or "next" sets two turns apart, but "next to" doesn't.
fn has_sequence_word(tokens: [Token]) -> Bool {
  for at, token in tokens {
    after = tokens.get(at + 1)
    if token.is_among(sequence_words)
        or (token.text == "next" and after?.text != "to")
        or (token.kind == :number and after?.is_among("st nd rd th") == true) {
      return true
    }
  }

  false
}
