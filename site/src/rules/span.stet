// Every fact that the walker knows carries the place of the words that it came from.

// A run of the text, in bytes. It can't be empty, so it always points at something.
pub data Span { start: Size, end: Size } where start < end

pub data Said<T> { value: T, words: Span }

pub fn Span.quote(self, text: Str) -> Str { text[@start..@end] }

pub fn Span.covers(self, other: Span) -> Bool {
  claim result == every at in other.start..other.end { @start <= at < @end }

  @start <= other.start and other.end <= @end
}

// A caret at either edge counts.
pub fn Span.touches(self, caret: Int) -> Bool { @start <= caret <= @end }

pub fn Span.through(self, other: Span) -> Span {
  Span { start: min(@start, other.start), end: max(@end, other.end) }
}

// Some runs of the text, such as a sheet's sentences. It's only for proofs.
pub spec data Places { spans: [Span] }

pub spec fn Places.hold(self, words: Span) -> Bool {
  opaque

  any place in @spans { place.covers(words) }
}
