// In "Walk 2 km, passing a farm after 500 m", the 500 m only says where along the leg the farm is.
import ../rules/lengths { Length }
import ./phrases { Phrase }
import ./tokens { Token }
import ./vocabulary { clause_openers, halting_verbs, leg_continuers, passing_words }

// Leaves out each such distance or time. A distance that's longer than its leg becomes a puzzle.
pub fn without_landmark_distances(phrases: [Phrase], tokens: [Token]) -> List<Phrase> {
  claim every phrase in result {
    any other in phrases { phrase.words == other.words and phrase.slots == other.slots }
  }

  var kept = List<Phrase>(), leg: Length? = none, is_passing = false
  for phrase in phrases {
    if phrase.meaning is :leg | :leg_before | :bare_length and phrase.slots.length is some(length) {
      if not (is_passing and says_after(phrase, tokens)) {
        (leg, is_passing) = (length.value, false)
      } else if leg is some(whole) {
        if length.value.ticks > whole.ticks {
          kept.push(Phrase { ..phrase, meaning: :puzzle(:beyond_leg) })
        }

        continue
      }
    } else if phrase.meaning == :duration and is_passing and leg is not none {
      continue
    } else if starts_passing(phrase, tokens) {
      is_passing = true
    } else if starts_leg(phrase, tokens, is_passing) {
      (leg, is_passing) = (none, false)
    } else if ends_passing(phrase, tokens) {
      is_passing = false
    }

    kept.push(phrase)
  }

  kept
}

// After a comma, the distance may belong to what follows it, as in ", after 500 m turn left".
fn says_after(phrase: Phrase, tokens: [Token]) -> Bool {
  if tokens[phrase.at].text != "," { return tokens[phrase.at].text == "after" }
  next = tokens[phrase.end()..].first_where(token => token.kind != :mark)
  tokens[phrase.at + 1].text == "after" and (next?.is_among(leg_continuers) else true)
}

// Nothing is being crossed in "reach a level crossing after 500 m".
fn starts_passing(phrase: Phrase, tokens: [Token]) -> Bool {
  for at in phrase.at..phrase.end() {
    if tokens[at].is_among(passing_words) { return tokens.get(at + 1)?.text != "after" }
  }

  false
}

// "Follow the river" is another leg, but "following the river" and "that leads" only describe one.
// Nor is there a leg in "passing Beachy Head".
fn starts_leg(phrase: Phrase, tokens: [Token], is_passing: Bool) -> Bool {
  verb = tokens[phrase.at].text
  match phrase.meaning {
    :turn(_, _) | :retrace | :head | :keep | :then => true
    :travel | :new_path if is_passing and not opens_clause(phrase, tokens) => false
    :travel | :new_path => not verb.ends_with("ing") and not verb.ends_with("s")
    else => false
  }
}

// "Park" is a verb in "passing a farm, and park after 500 m", but not in "passing the car park".
fn ends_passing(phrase: Phrase, tokens: [Token]) -> Bool {
  may_be_verb = phrase.meaning is :landmark | :cross | :straight | :slope(_)
    or tokens[phrase.at].is_among(halting_verbs)
  (may_be_verb or phrase.meaning == :after) and opens_clause(phrase, tokens)
}

fn opens_clause(phrase: Phrase, tokens: [Token]) -> Bool {
  tokens.get(phrase.at - 1)?.is_among(clause_openers) else false
}
