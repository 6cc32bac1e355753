// Groups tokens into sentences, which end at a stop or at a line break.
import ./lines { ends_at_break, has_label, list_marker_size }
import ./signs { Quoting, find_quoting }
import ./tokens { Token, are_in_order, tokenize }

const abbreviations = "approx c ca st mt ref ht alt"
const stops = ". ! ? …"

// The tokens from `start` up to `end`.
data Run { start: Size, end: Size } where start <= end

pub fn split_sentences(text: Str) -> List<List<Token>> {
  claim every sentence in result { not sentence.is_empty() }
  claim are_laid_out(result, text.size)

  tokens = tokenize(text)
  find_sentences(tokens, text)
    .map(run => tokens[run.start..run.end].list())
    .filter(sentence => sentence.any(token => token.kind != :mark))
}

// A list's markers are left out.
fn find_sentences(tokens: [Token], text: Str) -> List<Run> {
  claim follow_on(result, tokens.size)

  quoting = find_quoting(tokens)
  var sentences = List<Run>(), start = 0, is_labelled = false
  lines = find_lines(tokens, quoting)
  for at, line in lines {
    invariant follow_on(sentences, start) and start <= (lines.get(at)?.start else tokens.size)

    first_word = min(line.start + list_marker_size(tokens[line.start..]), line.end)
    if first_word > line.start { start = first_word }

    // A labelled line may itself have been wrapped.
    is_labelled =
      has_label(tokens[first_word..]) or (is_labelled and has_label(tokens[start..first_word]))
    is_broken = ends_at_break(tokens[line.start..line.end], tokens[line.end..], text, is_labelled)
    for last in first_word..line.end {
      invariant follow_on(sentences, start) and start <= last

      sentence = Run { start, end: last + 1 }
      if (is_broken and sentence.end == line.end) or ends_at_stop(sentence, tokens, quoting) {
        sentences.push(sentence)
        start = sentence.end
      }
    }
  }

  sentences
}

// A line break inside a sign's quotation marks doesn't count.
fn find_lines(tokens: [Token], quoting: [Quoting]) -> List<Run> {
  claim follow_on(result, tokens.size)

  var lines = List<Run>(), start = 0
  for end in 1..=tokens.size {
    if end == tokens.size or (tokens[end].starts_line and quoting[end] == :outside) {
      lines.push(Run { start, end })
      start = end
    }
  }

  lines
}

// No sentence ends inside a sign's quotation marks. The sign's own stop ends one only before a
// capital, so it does in `signed "Otley." Walk`, but not in `signed "Danger!" and`.
fn ends_at_stop(run: Run, tokens: [Token], quoting: [Quoting]) -> Bool {
  (sentence, rest) = (tokens[run.start..run.end], tokens[run.end..])
  if quoting.get(run.end) is some(:inside | :closing) or not is_finished(sentence, rest) {
    return false
  }

  stop = sentence.find_last_where(token => token.is_among(stops)) else panic("it's finished")
  quoting[run.start + stop] == :outside or (rest.first()?.has_capital() else true)
}

// The runs come one after another, and are over by `end`.
spec fn follow_on(runs: [Run], end: Int) -> Bool {
  every later, run in runs {
    run.end <= end and every at in 0..later { runs[at].end <= run.start }
  }
}

spec fn ends_by(tokens: [Token], end: Int) -> Bool {
  every token in tokens { token.place.end <= end }
}

// The sentences come one after another, and are over by `end`.
spec fn are_laid_out(sentences: [List<Token>], end: Int) -> Bool {
  every later, sentence in sentences {
    are_in_order(sentence)
      and ends_by(sentence, end)
      and if sentence.first() is some(first) {
        every at in 0..later { ends_by(sentences[at], first.place.start) }
      }
  }
}

fn is_finished(sentence: [Token], rest: [Token]) -> Bool {
  word_at = sentence.find_last_where(token => token.kind != :mark) else return false
  marks = sentence[word_at + 1..]
  if not marks.any(mark => mark.is_among(stops)) { return false }

  next = rest.first() else return true
  if marks[0].text == "."
      and sentence[word_at].is_among(abbreviations)
      and not ends_with_street(sentence[..word_at + 1], next) {
    return false
  }

  if marks is [stop] and stop.text == "." and is_initial(sentence[word_at], next) { return false }

  // A closing bracket or quote stays with the full stop that it touches.
  next.kind != :mark or next.place.start > marks[marks.size - 1].place.end
}

// "St." is a street in "along High St. Do not", but a saint in "to St. Mary's" and "Pass St.
// Mary's". Where it's all in capitals, there's no telling.
fn ends_with_street(words: [Token], next: Token) -> Bool {
  if words.size < 2 or words[words.size - 1].text != "st" { return false }
  name = words[words.size - 2]
  [name, next].all(token => token.has_capital())
    and (name.is_capitalized or next.is_capitalized)
    and words[..words.size - 2].any(token => token.kind != :mark)
}

// Neither stop in "N.W. for 1 km" ends its sentence.
fn is_initial(word: Token, next: Token) -> Bool {
  word.is_capitals
    and word.is_among("n e s w")
    and next.kind == :word
    and (next.is_attached or next.is_lower_case())
}
