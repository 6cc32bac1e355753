// Groups tokens into sentences, which end at a stop or at a line break.
import ./lines { ends_at_break, has_label, list_marker_size }
import ./signs { find_quote_end }
import ./tokens { Token, are_in_order, tokenize }

const abbreviations = "approx c ca st mt ref ht alt"
const stops = ". ! ? …"

pub fn split_sentences(text: Str) -> List<List<Token>> {
  claim every sentence in result { not sentence.is_empty() }
  claim are_laid_out(result, text.size)

  tokens = tokenize(text)
  var sentences = List<List<Token>>(), current = List<Token>(), line_start = 0, marker_end = 0
  var is_labelled = false, quote_end = -1, last_stop = -1
  for at, token in tokens {
    invariant are_laid_out(
      sentences,
      current.first()?.place.start else tokens.get(at)?.place.start else text.size,
    )
    invariant are_in_order(current) and ends_by(current, tokens.get(at)?.place.start else text.size)

    // No sentence ends inside a sign's quotation marks.
    if token.starts_line and at > quote_end {
      marker_end = at + list_marker_size(tokens[at..])
      if ends_at_break(tokens[line_start..at], tokens[at..], text, is_labelled) {
        sentences.push(replace(edit current, []))
      }

      // A labelled line may itself have been wrapped.
      is_labelled = has_label(tokens[marker_end..]) or (is_labelled and has_label(current))
      line_start = at
    }

    if at < marker_end { continue }
    current.push(token)
    if at > quote_end { quote_end = find_quote_end(tokens, at) else quote_end }
    if token.is_among(stops) { last_stop = at }

    // A sign's own stop ends the sentence in `signed "Otley." Walk`, but not in `"Danger!" and`.
    may_end =
      last_stop > quote_end or (at >= quote_end and (tokens.get(at + 1)?.has_capital() else true))
    if may_end and is_finished(current, tokens[at + 1..]) {
      sentences.push(replace(edit current, []))
    }
  }

  sentences.push(current)
  sentences.retain(sentence => sentence.any(token => token.kind != :mark))
  sentences
}

spec fn ends_by(tokens: [Token], end: Int) -> Bool {
  every token in tokens { token.place.end <= end }
}

// The sentences come one after another, and are over by `end`.
spec fn are_laid_out(sentences: [List<Token>], end: Int) -> Bool {
  every later, sentence in sentences {
    are_in_order(sentence)
      and ends_by(sentence, end)
      and if sentence.first() is some(first) {
        every at in 0..later { ends_by(sentences[at], first.place.start) }
      }
  }
}

fn is_finished(sentence: [Token], rest: [Token]) -> Bool {
  word_at = sentence.find_last_where(token => token.kind != :mark) else return false
  marks = sentence[word_at + 1..]
  if not marks.any(mark => mark.is_among(stops)) { return false }

  next = rest.first() else return true
  if marks[0].text == "."
      and sentence[word_at].is_among(abbreviations)
      and not ends_with_street(sentence[..word_at + 1], next) {
    return false
  }

  if marks is [stop] and stop.text == "." and is_initial(sentence[word_at], next) { return false }

  // A closing bracket or quote stays with the full stop that it touches.
  next.kind != :mark or next.place.start > marks[marks.size - 1].place.end
}

// "St." is a street in "along High St. Do not", but a saint in "to St. Mary's" and "Pass St.
// Mary's". Where it's all in capitals, there's no telling.
fn ends_with_street(words: [Token], next: Token) -> Bool {
  if words.size < 2 or words[words.size - 1].text != "st" { return false }
  name = words[words.size - 2]
  [name, next].all(token => token.has_capital())
    and (name.is_capitalized or next.is_capitalized)
    and words[..words.size - 2].any(token => token.kind != :mark)
}

// Neither stop in "N.W. for 1 km" ends its sentence.
fn is_initial(word: Token, next: Token) -> Bool {
  word.is_capitals
    and word.is_among("n e s w")
    and next.kind == :word
    and (next.is_attached or next.is_lower_case())
}
