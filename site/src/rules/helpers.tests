import ./lengths { Length, metre }
import ./span { Said, Span }

// A fact whose words are the one byte at `at`.
pub fn said<T>(take value: T, at: u8 = 0) -> Said<T> {
  Said { value, words: Span { start: at, end: Int(at) + 1 } }
}

pub fn metres(count: u16, grain: u16 = 1, is_rough: Bool = false) -> Length {
  Length { ticks: Int(count) * metre, unit: :metres, grain: Int(grain) * metre, is_rough }
}
