// What a line break means. Route sheets come as paragraphs, as numbered lists, and as lines that a
// PDF has wrapped.
import ./tokens { Token }
import ./vocabulary { plain_verbs }

// A line that ends in one of these goes on, however short it is.
const joining_words = ", a an the and then for to at of on after about turn bear head go"

// A full line that ends in one of these goes on, even if the next begins with a capital.
const before_names = """
  toward towards past through beyond by via into onto along alongside across beside near from with
  in until reach reaching pass passing cross crossing follow following enter join
  """

// A line of fewer tokens than this was probably ended on purpose.
const full_line = 9

// In words, as in "How to get there:".
const longest_label = 4

// Whether a sentence ends at the break between this line and the rest of the text.
pub fn ends_at_break(line: [Token], rest: [Token], text: Str, is_labelled: Bool) -> Bool {
  next = rest.first() else return true
  list_marker_size(rest) > 0
    or not is_wrapped(line, text[next.place.start] is 'a'..='z' | '0'..='9')
    or (is_labelled and ends_labelled_line(line, rest, text))
}

// How many tokens at the start of a line are a "3.", a "(3)" or a bullet.
pub fn list_marker_size(line: [Token]) -> Int {
  match line {
    [open, number, close, ..]
      if open.text == "(" and number.kind == :number and close.text == ")" => 3
    [number, stop, ..] if number.kind == :number and stop.is_among(". ) :") => 2
    [bullet, ..] if bullet.is_among("- * • – #") => 1
    else => 0
  }
}

fn is_wrapped(line: [Token], is_next_lower_case: Bool) -> Bool {
  last = line.last() else return false
  is_mid_word =
    last.is_attached and last.is_among("- ‐ \u{AD}") and line.get(line.size - 2)?.kind == :word
  is_mid_word
    or last.is_among(joining_words)
    or (line.size >= full_line and (is_next_lower_case or last.is_among(before_names)))
}

// Whether the line begins with a few words and a colon, which isn't the one in "10:30".
pub fn has_label(line: [Token]) -> Bool {
  var words = 0
  for at, token in line {
    if words > longest_label or (at > 0 and token.starts_line) { return false }
    if token.text == ":" {
      next = line.get(at + 1)
      is_time = next?.kind == :number and next?.is_attached == true
      return words > 0 and not (is_time and line[at - 1].kind == :number)
    }

    if token.kind != :mark { words += 1 }
  }

  false
}

// In "Grade: A" and "Refreshments: The King's Head", the last word only looks as if more must come.
fn ends_labelled_line(line: [Token], rest: [Token], text: Str) -> Bool {
  gap = text[line[line.size - 1].place.end..rest[0].place.start]
  if gap.count("\n") > 1 { return true }
  last = line.last_where(token => token.kind != :mark) else return false
  next = rest.first_where(token => token.kind != :mark) else return false
  last.has_capital()
    and (next.has_capital() or (line.size < full_line and next.is_among(plain_verbs)))
}
