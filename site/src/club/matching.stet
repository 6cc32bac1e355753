// Finds the club's phrases in a sentence, letter by letter.
import unicode
import ../reading/tokens { char_at, is_space, scan }
import ../rules/span { Span }
import ./list { ClubPhrase }

// A place where she wrote a club phrase. `meaning` has its figures filled in, and `phrase` is the
// phrase's place in the list.
pub data Usage { words: Span, meaning: Text, phrase: Size }

type Piece = letter(Char) | spacing | figure

// `opening` is the first piece in small letters, by which most places are turned away at once.
pub type Pattern { pieces: List<Piece>, opening: Piece?, is_capitals: Bool, meaning: Text }

pub fn Pattern.new(phrase: ClubPhrase) -> Pattern {
  letters = phrase.words.char_list()
  is_capitals = not letters.any(unicode.is_lower)
  var pieces = List<Piece>()
  for c in letters {
    if not is_space(c) {
      pieces.push(if c == '#' { :figure } else { :letter(plain(c, is_capitals)) })
    } else if pieces.last() != Piece.spacing {
      pieces.push(:spacing)
    }
  }

  opening = letters.first().map(c => if c == '#' { Piece.figure } else { :letter(plain(c, false)) })
  Pattern { pieces, opening, is_capitals, meaning: phrase.meaning }
}

// A phone types a curly apostrophe where a sheet may have a straight one.
fn plain(c: Char, keeps_case: Bool) -> Char {
  if c is '’' | '‘' { '\'' } else if keeps_case { c } else { unicode.fold_char(c) }
}

pub spec fn are_apart(usages: [Usage]) -> Bool {
  every later in 0..usages.size {
    every at in 0..later { usages[at].words.end <= usages[later].words.start }
  }
}

pub fn find_usages(text: Str, sentence: Span, patterns: [Pattern]) -> List<Usage> {
  claim are_apart(result) and every usage in result { sentence.covers(usage.words) }

  var usages = List<Usage>(), at = sentence.start
  while at < sentence.end {
    invariant every usage in usages { sentence.covers(usage.words) and usage.words.end <= at }

    is_free = not is_word_letter(char_before(text, at))
    if is_free and best_usage(text, at, sentence.end, patterns) is some(usage) {
      at = usage.words.end
      usages.push(usage)
    } else {
      at = figure_end(text, at) else at + char_at(text, at).utf8_size()
    }
  }

  usages
}

// The longest match that starts here, and of those the one that was taught first.
fn best_usage(text: Str, start: Size, limit: Size, patterns: [Pattern]) -> Usage? {
  claim if result is some(usage) { usage.words.start == start and usage.words.end <= limit }

  opening = Piece.letter(plain(char_at(text, start), false))
  var best: Usage? = none
  for phrase, pattern in patterns {
    if pattern.opening != opening and pattern.opening != Piece.figure { continue }
    (end, figures) = pattern.match_at(text[..limit], start) else continue
    if end > (best?.words.end else start)
        and not is_word_letter(char_at(text, end))
        and not splits_figure(text, end)
        and not is_map_square(text[..limit], start, end) {
      best = Usage { words: Span { start, end }, meaning: fill(pattern.meaning, figures), phrase }
    }
  }

  best
}

// Where the match ends, and the figures in it.
fn Pattern.match_at(self, text: Str, start: Size) -> (Size, List<Text>)? {
  claim if result is some((end, _)) { end == start or end <= text.size }

  var at = start, figures = List<Text>()
  for piece in @pieces {
    if at >= text.size { return none }
    next = char_at(text, at)
    match piece {
      :letter(c) if plain(next, @is_capitals) == c => at += next.utf8_size()
      :spacing if is_space(next) => at = past_spacing(text, at)
      // There needn't be any at the edge of a figure.
      :spacing if next.is_digit() != char_before(text, at).is_digit() => {}
      :figure => {
        end = try figure_end(text, at)
        figures.push(text[at..end])
        at = end
      }
      else => return none
    }
  }

  (at, figures)
}

fn fill(meaning: Str, figures: [Text]) -> Text {
  var filled = ""
  for at, part in meaning.split('#').list() {
    if at > 0 { filled.add(figures[at - 1]) }
    filled.add(part)
  }

  filled
}

// "TL 123 456" and "SO 123456" are grid references, but "SO 1 1/2 miles" has only one short figure.
fn is_map_square(text: Str, start: Size, end: Size) -> Bool {
  if end - start != 2 or not text.bytes[start..end].all(c => c is 'A'..='Z') { return false }
  first = past_spacing(text, end)
  first_end = figure_end(text, first) else return false
  figure = text.bytes[first..first_end]
  if figure.size is 6 | 8 | 10 and figure.all(c => c.is_digit()) { return true }
  second = past_spacing(text, first_end)
  second_end = figure_end(text, second) else return false
  not text[second..second_end].has('/')
}

// A figure in digits is whatever Pip would read as one number, so "1.5" is never a 1 and a 5.
fn figure_end(text: Str, start: Size) -> Size? {
  claim if result is some(end) { start < end }

  if text.get(start) is not some('0'..='9' | '.') { return none }
  (kind, end) = scan(text, start)
  if kind == :number { end } else { none }
}

fn splits_figure(text: Str, at: Size) -> Bool {
  char_before(text, at).is_digit() and figure_end(text, at - 1) != at
}

fn past_spacing(text: Str, start: Size) -> Size {
  start + unicode.split_prefix_where(text[start..], is_space).0.size
}

fn char_before(text: Str, at: Size) -> Char {
  var before = text[..at]
  before.next_back() else ' '
}

// A soft hyphen or an accent is as much a part of its word as a letter is.
fn is_word_letter(c: Char) -> Bool {
  unicode.is_letter(c) or c is '0'..='9' | '¼' | '½' | '¾' | '\u{AD}' | '\u{300}'..='\u{36F}'
}
