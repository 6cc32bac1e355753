// Reads a whole route sheet.
import ../club/list { ClubPhrase }
import ../club/longhand { Longhand, write_out }
import ../rules/compass { Point }
import ../rules/moves { Doubt, Move, Sense, Sentence, Total }
import ../rules/span { Said }
import ./echoes { find_echo }
import ./grammar { make_sense }
import ./landmarks { without_landmark_distances }
import ./measures { read_length }
import ./phrases { Phrase, begins_with, find_phrases, is_name }
import ./sides { recast_stray_turns }
import ./signs { doubt_sign_distances, without_quoted_signs }
import ./tokens { Token, are_in_order, span_of }
import ./vocabulary { whereabouts }
import ./wake { Wake }

// A sentence that begins with one of these and a colon isn't addressed to the walker.
const remark_labels = "note notes nb tip map maps time grade terrain parking refreshments leader"

pub fn read_sheet(text: Str, club: [ClubPhrase] = []) -> List<Sentence> {
  // The sentences lie in the longhand, one after another, and each fact lies in its own sentence.
  claim every sentence in result {
    sentence.place.end <= write_out(text, club).text.size and sentence.sense.lies_in(sentence.place)
  }

  claim every later in 0..result.size {
    every at in 0..later { result[at].place.end <= result[later].place.start }
  }

  read_longhand(write_out(text, club))
}

// The way that Pip starts facing may decide whether retraced steps go back along one straight line.
pub fn read_longhand(sheet: Longhand, start: Point? = none) -> List<Sentence> {
  // There's a sentence for each of hers, and each fact lies in its own sentence.
  claim result.size == sheet.passages.size
  claim every at, sentence in result {
    sentence.place == sheet.passages[at].place and sentence.sense.lies_in(sentence.place)
  }

  first = sheet.passages.find_where(passage => not passage.tokens.is_empty())
  last = sheet.passages.find_last_where(passage => not passage.tokens.is_empty())
  var sentences = List<Sentence>(), wake = Wake(start: start)
  for at, passage in sheet.passages {
    sense = read_sentence(passage.tokens, wake, may_be_title: at == first and at != last)
    wake.follow(sense)
    sentences.push(Sentence { place: passage.place, sense })
  }

  sentences
}

fn read_sentence(written: [Token], wake: Wake, may_be_title: Bool = false) -> Sense {
  proved require are_in_order(written)
  claim written.is_empty() or result.lies_in(span_of(written))

  // A sentence whose words all mean nothing is only a remark.
  if written.is_empty() { return :understood([], []) }
  place = span_of(written)
  tokens = without_quoted_signs(written)

  // A semicolon that ends an item of a list promises nothing more.
  phrases =
    find_phrases(tokens).filter(phrase => not (tokens[phrase.at..] is [last] and last.text == ";"))
  prove every token in tokens { place.covers(token.place) }
  if tokens is [label, colon, ..] and label.is_among(remark_labels) and colon.text == ":" {
    return :understood(windings(phrases), [])
  }

  if may_be_title and reads_as_title(tokens, phrases) {
    return :understood([], length_in_title(phrases, tokens))
  }

  sense = make_sense(sift(phrases, tokens), tokens, place, wake)
  if sense is :understood(moves, _) and find_echo(moves, tokens) is some(words) {
    return :unclear(Said { value: Doubt.echoed_turn, words })
  }

  sense
}

// Not every turn or distance in a sentence is the walker's. Landmarks come last, since a turn ends
// the leg that one lies within, and a lane's own turn mustn't. That pass is also the only one that
// leaves phrases out, and the first needs to see every distance.
fn sift(phrases: [Phrase], tokens: [Token]) -> List<Phrase> {
  claim every phrase in result {
    any other in phrases { phrase.words == other.words and phrase.slots == other.slots }
  }

  after_turns = recast_stray_turns(phrases, tokens)
  after_signs = doubt_sign_distances(after_turns, tokens)
  without_landmark_distances(after_signs, tokens)
}

// A path that's said to wind costs the walker its bearings, even in a remark.
fn windings(phrases: [Phrase]) -> List<Move> {
  phrases.filter(phrase => phrase.meaning == :winding).map(phrase => Move { winding: phrase.words })
}

fn reads_as_title(tokens: [Token], phrases: [Phrase]) -> Bool {
  // "Cross the field to the inn" is a stretch of the walk, and "Cross Fell to Dufton" is a name.
  if phrases is [verb, ..]
      and verb.at == 0
      and verb.meaning == :cross
      and not is_name(tokens, 1)
      and not tokens[0].is_capitals
      and (verb.names_way or phrases.any(phrase => phrase.meaning == :to_place)) {
    return false
  }

  has_stop = tokens[tokens.size - 1].is_among(". ! ?")
  opens_with_verb = phrases is [first, ..]
    and first.words.covers(tokens[0].place)
    and first.meaning is :travel | :new_path | :slope(_)

  // "Walk 14: The Downs" only seems to open with a verb.
  is_numbered = tokens.first_items(4).map(token => token.kind) == [:word, :number, :mark, :word]
  not has_stop
    and (is_numbered or not opens_with_verb)
    and not phrases.any(phrase => rules_out_title(phrase) or is_later_order(phrase, tokens))
}

// "From the inn, walk 2 km" has one, but "Bluebell Wood, walk 3" doesn't.
fn is_later_order(phrase: Phrase, tokens: [Token]) -> Bool {
  rest = tokens[phrase.at + 1..]
  phrase.at > 0
    and phrase.has_plain_verb
    and phrase.meaning is :travel | :new_path | :slope(_)
    and tokens[phrase.at].is_lower_case()
    and (rest.first()?.kind == :word or read_length(rest) is not none)
}

// "Round the Winding Lake" has phrases in it, but is still only a name. So is "The Right Stuff",
// whose side has no verb.
fn rules_out_title(phrase: Phrase) -> Bool {
  phrase.meaning is :turn(_, _)
      | :retrace
      | :straight
      | :head
      | :facing
      | :keep
      | :leg
      | :leg_before
      | :height
      | :to_height
      | :from_height
      | :total(:ascent)
    or (phrase.meaning == :puzzle(:loose_side) and phrase.slots.size > 1)
}

// A title such as "Bluebell Wood (5 km)" advertises the walk's length, but "4 miles from Leeds"
// doesn't.
fn length_in_title(phrases: [Phrase], tokens: [Token]) -> List<Total> {
  phrases.filter_map(phrase => {
    figure = try phrase.slots.length
    is_length = phrase.meaning is :total(_)
      or (figure.value.unit is :kilometres | :miles
        and not begins_with(whereabouts, tokens[phrase.end()..]))
    if is_length { some(Total { sum: :whole_walk, figure }) } else { none }
  })
}
