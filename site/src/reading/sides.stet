// Not every turn in a sentence is one that the walker is told to take.
import ./patterns { match_start }
import ./phrases { Phrase }
import ./tokens { Token }
import ./vocabulary {
  Meaning, a_path, before_objects, clause_ends, clause_links, definite_words, describing_words,
  new_subjects, onward_links, path_names, placing_verbs, relatives, subject_openers, swerve_ends,
  swerves, swerving, telling_words, turns_to_point, where_paths, where_words,
}

// In "Where the lane turns right, go straight on", the lane's turn is only scenery. There's no
// telling whether to take the one in "A track goes left", so that's a puzzle.
pub fn recast_stray_turns(phrases: [Phrase], tokens: [Token]) -> List<Phrase> {
  claim every phrase in result {
    any other in phrases { phrase.words == other.words and phrase.slots == other.slots }
  }

  var recast = List<Phrase>(), scenery_end = 0
  for at, phrase in phrases {
    if find_where(phrases, at, tokens) is some(opening) {
      end = end_of_swerve(phrases, at, tokens)
      if has_order_next(phrases[end..], tokens) {
        scenery_end = end
      } else if has_order_last(phrases[..opening], tokens, phrases[opening]) {
        scenery_end = at + 1
      }
    }

    meaning: Meaning = if at < scenery_end {
      :scenery
    } else if is_stray(phrase, tokens) {
      :puzzle(:loose_side)
    } else {
      phrase.meaning
    }

    recast.push(Phrase { ..phrase, meaning })
  }

  recast
}

// If this phrase is the turn in "where the lane turns right", which one is the "where" or "when".
fn find_where(phrases: [Phrase], at: Int, tokens: [Token]) -> Int? {
  turn = phrases[at]
  if not is_turn(turn, tokens) { return none }
  opening = try phrases[..at].find_last_where(phrase => tokens[phrase.at].is_among(where_words))
  clause = tokens[phrases[opening].at..turn.at]
  is_plural = match_start(where_paths, clause, telling_words)?.size == clause.size
  if not is_plural and not tokens[turn.at].is_among(swerves) { return none }
  for place, token in clause {
    // The comma in "where the wide, stony track" ends no clause.
    is_end = token.text == "," and clause.get(place + 1)?.is_among(subject_openers) == true
    if is_end or token.is_among(clause_ends) { return none }
  }

  has_ended =
    phrases[opening..at].any(phrase => phrase.has_plain_verb or says_which_way(phrase, tokens))
  if has_ended { none } else { opening }
}

fn is_turn(phrase: Phrase, tokens: [Token]) -> Bool {
  phrase.meaning is :turn(_, _)
    or (phrase.meaning == :head and tokens[phrase.at].is_among(turns_to_point))
}

// Whether the walker is told to turn, go back or go straight on. Nobody is in "with the church
// straight ahead".
fn says_which_way(phrase: Phrase, tokens: [Token]) -> Bool {
  if tokens[phrase.at].is_among(swerves) { return false }
  if phrase.meaning != :straight { return phrase.meaning == :retrace or is_turn(phrase, tokens) }
  start = tokens[..phrase.at].find_last_where(token => token.is_among(clause_links)) else 0
  tokens[phrase.at].text != "straight"
    or not tokens[start..phrase.at].any(token => token.is_among(describing_words))
}

// The phrase after "turns right and drops to the farm", all of which is said of the path.
fn end_of_swerve(phrases: [Phrase], at: Int, tokens: [Token]) -> Int {
  for end in at + 1..phrases.size {
    next = phrases[end]
    is_of_path = next.meaning is :to_place | :to | :sloping(_) | :along
      or (next.meaning is :slope(_) and tokens[next.at].text.ends_with("s"))
    is_apart = tokens[phrases[at].end()..next.end()].any(token => token.is_among(swerve_ends))
    if is_apart or not is_of_path { return end }
  }

  phrases.size
}

fn has_order_next(later: [Phrase], tokens: [Token]) -> Bool {
  order = later.find_where(phrase => says_which_way(phrase, tokens)) else return false
  not has_stretch(later[..order])
}

// "Go straight on through the wood, and when" has a stretch, but "through the gate where" doesn't.
fn has_order_last(earlier: [Phrase], tokens: [Token], opening: Phrase) -> Bool {
  order = earlier.find_last_where(phrase => says_which_way(phrase, tokens)) else return false
  goes_on = earlier[order].meaning == :retrace
    or (earlier[order].names_way and tokens[opening.at - 1].is_among(onward_links))
  not goes_on and not has_stretch(earlier[order + 1..])
}

// These phrases follow a turn. In "turns right after 500 m", the stretch comes before it.
fn has_stretch(phrases: [Phrase]) -> Bool {
  before_turn = match phrases.first_items(2).map(phrase => phrase.meaning) {
    [:leg_before, ..] => 1
    [:after, :duration] => 2
    else => 0
  }

  phrases[before_turn..].any(
    phrase => phrase.names_way
      or phrase.meaning is :leg
        | :leg_before
        | :bare_length
        | :duration
        | :travel
        | :along
        | :to_place
        | :to_height
        | :slope(_)
        | :winding
  )
}

// Whether this left or right is said of a side path, or of where something stands.
fn is_stray(phrase: Phrase, tokens: [Token]) -> Bool {
  if phrase.meaning is not (:turn(:left | :half_left | :sharp_left, _)) { return false }
  (verb, before) = (tokens[phrase.at], tokens[..phrase.at])
  if verb.text == "immediately" {
    last = before.last() else return false
    return last.is_among(placing_verbs)
      or (tokens.get(phrase.end())?.text == "of" and not last.is_among(onward_links))
  }

  if not verb.is_among("{swerves} {swerving}") { return false }
  between = after_a_path(before) else return false
  between.is_empty() or (verb.is_among(swerves) and keeps_subject(between))
}

// The words since the last path that has "a" or "an".
fn after_a_path(tokens: [Token]) -> [Token]? {
  for start in reverse 0..tokens.size {
    if match_start(a_path, tokens[start..], telling_words) is some(path) {
      return tokens[start + path.size..]
    }
  }

  none
}

// The track is still what turns after "a track from the farm", but not after "a track until it" or
// "at a track the lane".
fn keeps_subject(words: [Token]) -> Bool {
  for at, word in words {
    is_object = words.get(at - 1)?.is_among(before_objects) == true
    if word.is_among(new_subjects) or (word.is_among(definite_words) and not is_object) {
      return false
    }
  }

  // In "a lane to the track that", it's the second path.
  words.last()?.is_among(relatives) != true or not words.any(word => word.is_among(path_names))
}
