// A sheet with its club phrases written out. Pip reads this, and never her shorthand, so every
// place in a walk is a place in the longhand. `source_of` leads back to what she wrote.
import ../reading/sentences { list_marker_size, split_sentences }
import ../reading/tokens { Token, are_in_order, span_of, tokenize }
import ../rules/span { Places, Span }
import ./list { ClubPhrase, tidied }
import ./matching { Pattern, Usage, find_usages }

// One of her sentences, which is at `source` in her text and at `place` in the longhand. It has no
// tokens if all its words were passed over.
pub data Passage { source: Span, place: Span, tokens: List<Token> }

pub type Longhand {
  pub readonly original: Text,
  pub readonly text: Text = "",
  pub readonly passages: List<Passage> = [],
  pub readonly usages: List<Usage> = [],
  // For each byte of `text`, the byte of the original that it copies or the phrase that it's from.
  sources: List<Span> = [],
}

pub fn write_out(text: Str, club: [ClubPhrase]) -> Longhand {
  patterns = club.map(phrase => Pattern(phrase))
  var sheet = Longhand { original: text }
  for tokens in split_sentences(text) {
    sheet.add_sentence(tokens, find_usages(text, span_of(tokens), patterns))
  }

  sheet.copy_up_to(text.size)
  sheet
}

fn Longhand.add_sentence(edit self, tokens: [Token], usages: [Usage]) {
  source = span_of(tokens)
  @copy_up_to(source.start)
  start = @text.size
  for usage in usages {
    @copy_up_to(usage.words.start)
    @add_meaning(usage)
  }

  @copy_up_to(source.end)
  place = Span { start, end: @text.size }
  @passages.push(Passage {
    source,
    place,
    tokens: if usages.is_empty() {
      moved(tokens, start - source.start)
    } else {
      moved(cut_afresh(place.quote(@text), tokens[0].starts_line), start)
    },
  })
}

// How much of the original has been written out.
fn Longhand.reached(self) -> Size { @sources.last()?.end else 0 }

fn Longhand.copy_up_to(edit self, end: Size) {
  start = @reached()
  @text.add(@original[start..end])
  for at in start..end { @sources.push(Span { start: at, end: at + 1 }) }
}

// A space stands for words that mean nothing, and parts two meanings that would run together.
fn Longhand.add_meaning(edit self, usage: Usage) {
  needs_space = usage.meaning.is_empty() or @usages.last()?.words.end == usage.words.start
  written = if needs_space { " {usage.meaning}" } else { usage.meaning }
  @text.add(written)
  @sources.grow_by(written.size, usage.words)
  @usages.push(usage)
}

// A sentence's tokens once it's written out. As in any sheet, a list's marker isn't read, and nor
// are marks with no words.
fn cut_afresh(sentence: Str, starts_line: Bool) -> List<Token> {
  var tokens = tokenize(sentence)
  if edit tokens.first() is some(first) { first.starts_line = starts_line }
  if starts_line { tokens.remove_range(0, list_marker_size(tokens)) }
  if tokens.all(token => token.kind == :mark) { [] } else { tokens }
}

fn moved(tokens: [Token], by: Int) -> List<Token> {
  tokens.map(token => Token {
    ..token,
    place: Span { start: token.place.start + by, end: token.place.end + by },
  })
}

// The words that she wrote for these ones. Any part of a meaning leads back to its whole phrase.
pub fn Longhand.source_of(self, words: Span) -> Span {
  @sources[words.start].through(@sources[words.end - 1])
}

// What Pip read in place of `source_of(words)`.
pub fn Longhand.reading_of(self, words: Span) -> Str {
  var start = words.start, end = words.end
  while start > 0 and @sources[start - 1] == @sources[start] { start -= 1 }
  while end < @sources.size and @sources[end] == @sources[end - 1] { end += 1 }
  @text[start..end]
}

pub spec fn Longhand.her_sentences(self) -> Places {
  Places { spans: @passages.map(passage => passage.source) }
}

// How often these words would win a match in the text, if they were taught as `Club.teach` does.
pub fn count_matches(text: Str, club: [ClubPhrase], typed: Str, replacing: Str?) -> Int {
  phrase = ClubPhrase { words: tidied(typed), meaning: "" }

  // Words that are taught already would otherwise lose every match to themselves.
  var trial = club.filter(other => other.words == replacing or other.words != phrase.words)
  slot = trial.find_where(other => other.words == replacing) else trial.size
  if slot < trial.size { trial[slot] = phrase } else { trial.push(phrase) }
  write_out(text, trial).usages.count(usage => usage.phrase == slot)
}
