import ./span { Said, Span }

// A fact whose words are the one byte at `at`.
pub fn said<T>(take value: T, at: u8 = 0) -> Said<T> {
  Said { value, words: Span { start: at, end: Int(at) + 1 } }
}
