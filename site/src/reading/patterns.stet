// A small pattern language, in which the walker's vocabulary is written.
//
//     [turn go]   any one of these words      sharp?    a word that may be left out
//     SIDE        left, right, L or R         POINT     a point of the compass
//     LENGTH      a figure and its unit       HEIGHT    the same, in metres or feet
//     NUMBER      any figure                  DEGREES   a bearing from 0 to 360
//     …           a few harmless words        END       no noun follows, as one does in "West Lane"
//     ^           the start of a line
//     ![up down]  what comes next doesn't match this piece
//     ~[to by]    up to three words that describe a noun, none of which is one of these
import ../rules/compass { Point }
import ../rules/lengths { Length }
import ../rules/span { Said, Span }
import ./measures { read_length }
import ./tokens { Token, is_amid, span_of }

const longest_gap = 6
const most_adjectives = 3
const not_nouns = """
  for along alongside to toward towards up down uphill downhill through across on onto over under
  and then until past from into at by beside between with following keeping heading climbing
  descending passing again straight ahead further more gently steeply steadily as in where when
  after back via north south east west northeast northwest southeast southwest n s e w ne nw se sw
  northwards southwards eastwards westwards due crossing
  """

pub type Piece =
  | word(choices: List<Text>, is_optional: Bool)
  | side
  | point
  | degrees
  | length
  | height
  | number
  | gap
  | adjectives(excluded: List<Text>)
  | end
  | line_start
  | unless(Piece)

pub fn compile(pattern: Str) -> List<Piece> {
  var pieces = List<Piece>(), piece = ""
  for word in pattern.words() {
    piece.add("{word} ")
    is_open = piece.contains("[") and not piece.contains("]")
    if not is_open { pieces.push(compile_piece(replace(edit piece, "").trim())) }
  }

  if not piece.is_empty() { panic("a pattern's bracket isn't closed") }
  pieces
}

fn compile_piece(piece: Str) -> Piece {
  if piece.strip_prefix("!") is some(other) { return :unless(compile_piece(other)) }
  if piece.strip_prefix("~") is some(words) { return :adjectives(split_choices(words)) }
  match piece {
    "SIDE" => :side
    "POINT" => :point
    "DEGREES" => :degrees
    "LENGTH" => :length
    "HEIGHT" => :height
    "NUMBER" => :number
    "…" => :gap
    "END" => :end
    "^" => :line_start
    else => :word(split_choices(piece.trim_suffix("?")), piece.ends_with("?"))
  }
}

fn split_choices(piece: Str) -> List<Text> { split_words(piece.trim_prefix("[").trim_suffix("]")) }

pub fn split_words(words: Str) -> List<Text> { words.words().list().map(word => "{word}") }

// How many tokens a pattern took, and what was in its slots.
pub data Match {
  size: Int = 0,
  is_left: Bool = false,
  point: Point? = none,
  length: Said<Length>? = none,
}

pub spec fn Match.is_read_from(self, tokens: [Token]) -> Bool {
  if @length is some(length) { is_amid(length.words, tokens) } else { true }
}

// A gap never passes over one of the `telling_words`, so it can't hide an instruction.
pub fn match_start(pattern: [Piece], tokens: [Token], telling_words: [Text]) -> Match? {
  match_from(Match {}, pattern, tokens, telling_words)
}

fn match_from(
  take so_far: Match,
  pattern: [Piece],
  tokens: [Token],
  telling_words: [Text],
) -> Match? {
  proved require so_far.is_read_from(tokens)
  claim if result is some(whole) { whole.is_read_from(tokens) }

  var found = so_far
  for at, piece in pattern {
    if piece is :adjectives(excluded) {
      for size in adjective_runs(tokens[found.size..], excluded) {
        past = Match { ..found, size: found.size + size }
        if match_from(past, pattern[at + 1..], tokens, telling_words) is some(whole) {
          return whole
        }
      }

      return none
    }

    if piece is not :gap {
      found.size += try found.read(piece, tokens[found.size..])
      continue
    }

    for _ in 0..=longest_gap {
      if match_from(found, pattern[at + 1..], tokens, telling_words) is some(whole) { return whole }
      skipped = try tokens.get(found.size)
      if skipped.kind != :word or telling_words.has(skipped.text) { return none }
      found.size += 1
    }

    return none
  }

  found
}

// How many of the first tokens could describe a noun, from none upward. "Dry-stone" is one word.
fn adjective_runs(tokens: [Token], excluded: [Text]) -> List<Int> {
  var sizes: List<Int> = [0], words = 0
  for at, token in tokens {
    if at > 0 and token.is_among(", and") { continue }
    if token.kind == :mark or read_length(tokens[at..]) is not none { break }
    if not token.is_attached {
      words += 1
      if words > most_adjectives or excluded.has(token.text) { break }
    }

    sizes.push(at + 1)
  }

  sizes
}

// Fills the piece's slot, if it has one, and returns how many tokens it takes.
fn Match.read(edit self, piece: Piece, rest: [Token]) -> Int? {
  claim @length == old @length or @is_read_from(rest)

  if piece is :unless(other) {
    return if @read(other, rest) is none { 0 } else { none }
  }

  next = rest.first() else return if piece is :end | :word(_, true) { 0 } else { none }
  match piece {
    :word(choices, _) if choices.has(next.text) => 1
    :word(_, true) => 0
    :number if next.kind == :number => 1
    :end if next.kind != :word or next.is_among(not_nouns) => 0
    :line_start if next.starts_line => 0
    :side if next.is_among("left right") or (next.is_capitals and next.is_among("l r")) => {
      @is_left = next.is_among("left l")
      1
    }
    :point | :degrees => {
      (point, size) = try (if piece is :point { read_point(rest) } else { read_degrees(next) })
      @point = point
      size
    }
    :length | :height => {
      (length, size) = try read_length(rest)
      if piece is :height and length.unit is not (:metres | :feet) { return none }
      @length = Said { value: length, words: span_of(rest[..size]) }
      size
    }
    else => none
  }
}

const run_together = Point.all.map(point => point.label.replace("-", ""))
const initials = Point.all.map(point => point.letters.lower_ascii())

// The last is a soft hyphen.
const joints = "- ‐ – — / . \u{AD}"

// Reads "north-east", "north east", "northeastwards", "NE" and "N.E." alike.
fn read_point(tokens: [Token]) -> (Point, Int)? {
  var spelled = "", is_capitals = true, longest: (Point, Int)? = none
  for at, token in tokens.first_items(5) {
    if at > 0 and token.is_attached and token.is_among(joints) { continue }
    if token.text[0] is not ('n' | 'e' | 's' | 'w') { break }
    spelled.add(token.text)
    is_capitals = is_capitals and token.is_capitals
    plain = spelled.trim_suffix("wards").trim_suffix("ward").trim_suffix("erly")
    index = run_together.find(plain) else (if is_capitals { initials.find(spelled) } else { none })
    if index is some(found) { longest = (Point.all[found], at + 1) }
  }

  longest
}

fn read_degrees(token: Token) -> (Point, Int)? {
  degrees = try token.text.to_int()
  if 0 <= degrees <= 360 { (Point.north.turned((degrees * 16 + 180) / 360), 1) } else { none }
}
