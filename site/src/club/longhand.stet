// A sheet with its club phrases written out. Pip reads this, and never her shorthand, so every
// place in a walk is a place in the longhand. `source_of` leads back to what she wrote.
import ../reading/lines { list_marker_size }
import ../reading/sentences { split_sentences }
import ../reading/tokens { Token, are_in_order, span_of, tokenize }
import ../rules/span { Places, Span }
import ./list { ClubPhrase, tidied }
import ./matching { Pattern, Usage, are_apart, find_usages }

// One of her sentences, which is at `source` in her text and at `place` in the longhand. It has no
// tokens if all its words were passed over.
pub type Passage {
  pub readonly source: Span,
  pub readonly place: Span,
  pub readonly tokens: List<Token>,
}
  claim are_in_order(@tokens) and every token in @tokens { @place.covers(token.place) }

pub type Longhand {
  pub readonly original: Text,
  pub readonly text: Text = "",
  pub readonly passages: List<Passage> = [],
  pub readonly usages: List<Usage> = [],
  // For each byte of `text`, the byte of the original that it copies or the phrase that it's from.
  sources: List<Span> = [],
}
  claim @sources.size == @text.size and never_go_back(@sources)
  claim end_of(@sources) <= @original.size

  // Every byte is her own, or else stands for a club phrase, and then for all of it.
  claim every at, source in @sources {
    (source.end == source.start + 1 and @text.get(at) == @original.get(source.start))
      or any usage in @usages { usage.words == source }
  }

  claim every usage in @usages {
    usage.words.end <= end_of(@sources)
      and every source in @sources { is_whole_in(source, usage.words) }
  }

  // The sentences come one after another, and each is written out from its own words.
  claim every later in 0..@passages.size {
    every at in 0..later {
      @passages[at].source.end <= @passages[later].source.start
        and @passages[at].place.end <= @passages[later].place.start
    }
  }

  claim every passage in @passages {
    passage.place.end <= @sources.size
      and passage.source.end <= end_of(@sources)
      and every at in passage.place.start..passage.place.end { passage.source.covers(@sources[at]) }
  }

spec fn never_go_back(sources: [Span]) -> Bool {
  every later in 0..sources.size {
    every at in 0..later {
      sources[at].start <= sources[later].start and sources[at].end <= sources[later].end
    }
  }
}

// The words have all of the phrase or none of it.
spec fn is_whole_in(words: Span, phrase: Span) -> Bool {
  words.covers(phrase) or words.end <= phrase.start or phrase.end <= words.start
}

pub fn write_out(text: Str, club: [ClubPhrase]) -> Longhand {
  claim result.original == text

  // Her sentences end where they would with no club phrases.
  claim result.passages.map(passage => passage.source)
    == split_sentences(text).map(tokens => span_of(tokens))

  patterns = club.map(phrase => Pattern(phrase))
  var sheet = Longhand { original: text }
  sentences = split_sentences(text)
  for at, tokens in sentences {
    invariant at == sentences.size or end_of(sheet.sources) <= sentences[at][0].place.start

    sheet.add_sentence(tokens, find_usages(text, span_of(tokens), patterns))
  }

  sheet.copy_up_to(text.size)
  sheet
}

fn Longhand.add_sentence(edit self, tokens: [Token], usages: [Usage]) {
  proved require not tokens.is_empty() and are_in_order(tokens)
  proved require end_of(@sources) <= tokens[0].place.start
  proved require are_apart(usages) and every usage in usages { span_of(tokens).covers(usage.words) }
  claim @original == old @original and end_of(@sources) == span_of(tokens).end
  claim @passages.map(passage => passage.source)
    == (old @passages).map(passage => passage.source) + [span_of(tokens)]

  source = span_of(tokens)
  @copy_up_to(source.start)
  start = @text.size
  for done, usage in usages {
    invariant start <= @sources.size
      and every at in start..@sources.size { source.covers(@sources[at]) }
    invariant end_of(@sources) == if done == 0 { source.start } else { usages[done - 1].words.end }
    invariant done > 0 or @sources.size == start

    @copy_up_to(usage.words.start)
    @add_meaning(usage)
  }

  @copy_up_to(source.end)
  place = Span { start, end: @text.size }
  @passages.push(Passage {
    source,
    place,
    tokens: if usages.is_empty() {
      moved(tokens, start - source.start)
    } else {
      moved(cut_afresh(place.quote(@text), tokens[0].starts_line), start)
    },
  })
}

// How much of the original has been written out.
fn end_of(sources: [Span]) -> Size { sources.last()?.end else 0 }

fn Longhand.copy_up_to(edit self, end: Size) {
  start = end_of(@sources)
  @text.add(@original[start..end])
  @sources.append(List.filled_by(end - start, n => Span { start: start + n, end: start + n + 1 }))
}

// A space stands for words that mean nothing, and parts two meanings that would run together.
fn Longhand.add_meaning(edit self, usage: Usage) {
  proved require usage.words.start == end_of(@sources)
  require usage.words.end <= @original.size

  needs_space = usage.meaning.is_empty() or @usages.last()?.words.end == usage.words.start
  written = if needs_space { " {usage.meaning}" } else { usage.meaning }
  @text.add(written)
  @sources.grow_by(written.size, usage.words)
  @usages.push(usage)
}

// A sentence's tokens once it's written out. As in any sheet, a list's marker isn't read, and nor
// are marks with no words.
fn cut_afresh(sentence: Str, starts_line: Bool) -> List<Token> {
  claim are_in_order(result) and every token in result { token.place.end <= sentence.size }

  var tokens = tokenize(sentence)
  if edit tokens.first() is some(first) { first.starts_line = starts_line }
  if starts_line { tokens.remove_range(0, list_marker_size(tokens)) }
  if tokens.all(token => token.kind == :mark) { [] } else { tokens }
}

fn moved(tokens: [Token], by: Int) -> List<Token> {
  tokens.map(token => Token {
    ..token,
    place: Span { start: token.place.start + by, end: token.place.end + by },
  })
}

// The words that she wrote for these ones. Any part of a meaning leads back to its whole phrase.
pub fn Longhand.source_of(self, words: Span) -> Span {
  claim every at in words.start..words.end { result.covers(@sources[at]) }
  claim result.start == @sources[words.start].start and result.end == @sources[words.end - 1].end
  claim @cuts_no_phrase(result)
  claim if @written_sentences().hold(words) { @her_sentences().hold(result) }
  claim every passage in @passages {
    if passage.place.covers(words) { passage.source.covers(result) }
  }

  @sources[words.start].through(@sources[words.end - 1])
}

// What Pip read in place of `source_of(words)`.
pub fn Longhand.reading_of(self, words: Span) -> Str {
  var start = words.start, end = words.end
  while start > 0 and @sources[start - 1] == @sources[start] { start -= 1 }
  while end < @sources.size and @sources[end] == @sources[end - 1] { end += 1 }
  @text[start..end]
}

pub spec fn Longhand.cuts_no_phrase(self, words: Span) -> Bool {
  opaque

  every usage in @usages { is_whole_in(words, usage.words) }
}

pub spec fn Longhand.written_sentences(self) -> Places {
  Places { spans: @passages.map(passage => passage.place) }
}

pub spec fn Longhand.her_sentences(self) -> Places {
  Places { spans: @passages.map(passage => passage.source) }
}

// How often these words would win a match in the text, if they were taught as `Club.teach` does.
pub fn count_matches(text: Str, club: [ClubPhrase], typed: Str, replacing: Str?) -> Int {
  phrase = ClubPhrase { words: tidied(typed), meaning: "" }

  // Words that are taught already would otherwise lose every match to themselves.
  var trial = club.filter(other => other.words == replacing or other.words != phrase.words)
  slot = trial.find_where(other => other.words == replacing) else trial.size
  if slot < trial.size { trial[slot] = phrase } else { trial.push(phrase) }
  write_out(text, trial).usages.count(usage => usage.phrase == slot)
}
