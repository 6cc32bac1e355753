// What a sign says is told of other places, and isn't a direction.
import ./lines { list_marker_size }
import ./phrases { Phrase }
import ./tokens { Token }
import ./vocabulary {
  articles, double_quotes, linking, marks_after_wording, marks_before_wording, name_joiners,
  name_openers, path_names, plain_verbs, sign_verbs, sign_words, telling_words,
}

// Where a token stands to a sign's quotation. The mark that opens one is outside it.
pub type Quoting = outside | inside | closing

pub fn find_quoting(tokens: [Token]) -> List<Quoting> {
  claim result.size == tokens.size

  var quoting = List<Quoting>(), quote_end = -1
  for at in 0..tokens.size {
    if at > quote_end {
      quoting.push(:outside)
      quote_end = find_quote_end(tokens, at) else quote_end
    } else {
      quoting.push(if at < quote_end { :inside } else { :closing })
    }
  }

  quoting
}

// If a sign's quotation opens at this token, where it closes. That's on the same line or the next,
// so that a mark that's never closed can't hide the rest of the sheet.
fn find_quote_end(tokens: [Token], at: Int) -> Int? {
  is_single = tokens[at].text == "'"
  if not is_single and not tokens[at].is_among(double_quotes) { return none }
  sign = if tokens.get(at - 1)?.is_among(marks_before_wording) == true { at - 2 } else { at - 1 }
  if tokens.get(sign)?.is_among(sign_words) != true { return none }

  // The mark after "sign" may close some other quotation.
  if tokens[at].is_attached and not touches_next_word(tokens, at) { return none }

  var apostrophe: Int? = none, has_wrapped = false
  for end in at + 1..tokens.size {
    token = tokens[end]
    if token.starts_line {
      if has_wrapped or list_marker_size(tokens[end..]) > 0 { break }
      has_wrapped = true
    }

    if not token.is_among(if is_single { "'" } else { double_quotes }) { continue }
    if not token.is_attached and touches_next_word(tokens, end) { break }

    // The mark in "St James' Well" closes the quotation only if no other does.
    may_be_apostrophe = is_single
      and tokens[end - 1].text.ends_with("s")
      and tokens.get(end + 1) is some(next)
      and next.kind != :mark
      and not next.is_among(linking)
    if not may_be_apostrophe { return end }
    apostrophe = apostrophe else end
  }

  apostrophe
}

fn touches_next_word(tokens: [Token], at: Int) -> Bool {
  tokens.get(at + 1) is some(next) and next.kind != :mark and next.is_attached
}

// The quotation marks themselves stay, so that the words on either side don't run together.
pub fn without_quoted_signs(tokens: [Token]) -> List<Token> {
  claim every token in result { tokens.has(token) }

  var kept = List<Token>()
  for at, quoting in find_quoting(tokens) {
    if quoting != :inside { kept.push(tokens[at]) }
  }

  kept
}

// In "signed Otley 2 km", the distance may be the sign's or the walker's, so it becomes a puzzle.
pub fn doubt_sign_distances(phrases: [Phrase], tokens: [Token]) -> List<Phrase> {
  claim every phrase in result {
    any other in phrases { phrase.words == other.words and phrase.slots == other.slots }
  }

  phrases.map(phrase => if phrase.meaning == :bare_length and ends_in_wording(tokens[..phrase.at]) {
    Phrase { ..phrase, meaning: :puzzle(:loose_figure) }
  } else {
    phrase
  })
}

// Whether these tokens end in a sign's wording, with no quotation marks to show where that stops.
fn ends_in_wording(tokens: [Token]) -> Bool {
  sign = tokens.find_last_where(token => token.is_among(sign_words)) else return false
  after = tokens[sign + 1..]
  if after.count(token => token.is_among("' {double_quotes}")) > 1 { return false }
  wording = after.filter(token => token.kind != :mark or token.is_among(marks_after_wording))
  is_verb = tokens[sign].is_among(sign_verbs)
  first = wording.first() else return is_verb

  // "The signed Dales Way" and "a well-marked path" are only described.
  is_adjective = tokens.get(sign - 1)?.is_among(articles) == true
    or (first.is_among(path_names) and not first.is_capitalized)
  if is_verb and is_adjective { return false }
  for at, token in wording {
    is_in_name = token.is_capitalized
      or token.is_among(if at == 0 { name_openers } else { "the" })
      or (at > 0 and token.is_among(name_joiners) and wording.get(at + 1)?.is_capitalized == true)
    ends_name = token.kind == :mark
      or token.is_among("{linking} {plain_verbs}")
      or telling_words.has(token.text)
    if ends_name and not is_in_name { return false }
  }

  true
}
