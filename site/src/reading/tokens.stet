// Cuts the text into words, numbers and marks, each of which remembers its place.
import ../rules/span { Span }

pub type Kind = word | number | mark

// `text` is in lower case. A token `is_attached` if no space comes before it, as in "dry-stone".
pub data Token {
  kind: Kind,
  text: Text,
  place: Span,
  is_capitals: Bool,
  is_capitalized: Bool,
  starts_line: Bool,
  is_attached: Bool,
}

pub spec fn are_in_order(tokens: [Token]) -> Bool {
  every later in 0..tokens.size {
    every at in 0..later { tokens[at].place.end <= tokens[later].place.start }
  }
}

// Whether the words begin where one of these tokens does, and end where one does.
pub spec fn is_amid(words: Span, tokens: [Token]) -> Bool {
  (any token in tokens { token.place.start == words.start })
    and (any token in tokens { token.place.end == words.end })
}

pub fn tokenize(text: Str) -> List<Token> {
  claim are_in_order(result) and every token in result { token.place.end <= text.size }

  var tokens = List<Token>(), start = 0, starts_line = true, is_attached = false
  while start < text.size {
    invariant start <= text.size
      and are_in_order(tokens)
      and every token in tokens { token.place.end <= start }

    (kind, end) = scan(text, start)
    written = text[start..end]
    if edit tokens.last() is some(last) and is_dog_leg(last, written) {
      (last.text, last.place) = (last.text + written.lower_ascii(), Span { ..last.place, end })
    } else if kind is some(found) {
      tokens.push(Token {
        kind: found,
        text: written.lower_ascii().replace("’", "'").replace("‘", "'"),
        place: Span { start, end },
        is_capitals: written == written.upper_ascii(),
        is_capitalized: written[0] is 'A'..='Z' and written != written.upper_ascii(),
        starts_line,
        is_attached,
      })
    }

    starts_line = written == "\n" or (starts_line and kind is none)
    is_attached = not is_space(char_at(text, start))
    start = end
  }

  tokens
}

// "Dog-leg" is made one token, since neither half means anything alone.
fn is_dog_leg(last: Token, next: Str) -> Bool {
  last.text == "dog" and next.lower_ascii() is "leg" | "legs" | "legging" | "legged"
}

pub fn Token.is_lower_case(self) -> Bool { not @is_capitalized and not @is_capitals }

pub fn Token.has_capital(self) -> Bool { @kind == :word and not @is_lower_case() }

pub fn Token.is_among(self, words: Str) -> Bool {
  for word in words.words() {
    if word == @text { return true }
  }

  false
}

pub fn span_of(tokens: [Token]) -> Span {
  require not tokens.is_empty()

  tokens[0].place.through(tokens[tokens.size - 1].place)
}

// What begins at `start`, and where it ends. The kind is none for a separator. That includes the
// hyphens in "north-east" and "5-mile", but not the ones in "2-3 km" and "-20 m".
pub fn scan(text: Str, start: Size) -> (Kind?, Int) {
  first = char_at(text, start)
  next = start + width(first)
  is_attached = start > 0 and not text[start - 1].is_space()
  if is_letter(first) {
    return (:word, run_end(text, next, "'’‘", c => is_letter(c) or c.is_digit()))
  }

  if first.is_digit() or (first == '.' and not is_attached and char_at(text, next).is_digit()) {
    return (:number, run_end(text, next, ".,/", c => c.is_digit()))
  }

  if first is '¼' | '½' | '¾' { return (:number, next) }
  is_hyphen = first is ('-' | '‐' | '‑') and is_attached and is_letter(char_at(text, next))
  (if is_hyphen or is_space(first) { none } else { :mark }, next)
}

// The end of a run of characters that belong, which may have single joiners inside it.
fn run_end(text: Str, from: Int, joiners: Str, belongs: fn(Char) -> Bool) -> Int {
  var end = from
  loop {
    next = char_at(text, end)
    after = end + width(next)
    if not belongs(next) and not (joiners.contains("{next}") and belongs(char_at(text, after))) {
      return end
    }

    end = after
  }
}

// Past the end of the text there's only space.
pub fn char_at(text: Str, at: Int) -> Char {
  if at >= text.size { return ' ' }
  var rest = text[at..]
  rest.next_char() else ' '
}

fn width(c: Char) -> Int {
  if c < '\u{80}' { 1 } else { "{c}".size }
}

fn is_letter(c: Char) -> Bool {
  c is 'a'..='z' | 'A'..='Z' | '\u{C0}'..='\u{1FFF}' | '\u{3040}'..='\u{D7FF}'
}

// Word processors leave no-break and narrow spaces in what's pasted from them.
pub fn is_space(c: Char) -> Bool {
  c.is_space() or c is '\u{A0}' | '\u{2000}'..='\u{200B}' | '\u{202F}' | '\u{FEFF}'
}
