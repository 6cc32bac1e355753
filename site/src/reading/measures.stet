// Reads lengths as people write them: "400m", "1½ miles", "about half a mile", "5 km (3 miles)".
import ../rules/lengths { Length, Ticks, Unit }
import ./tokens { Token }

const rough_words = "about around roughly approximately approx nearly almost some ~"
const number_words = "one two three four five six seven eight nine ten eleven twelve"
const tens_words = "ten twenty thirty forty fifty sixty seventy eighty ninety"

// Many rules ask for a length at every word, so it pays to turn most words away at once.
const openers = "{rough_words} {number_words} {tens_words} just of a another half quarter".words()
  .list()
  .map(word => "{word}")

// Both are in thousandths. `grain` is what the last written digit is worth.
data Figure { value: Int, grain: Int }

// The length that `tokens` begin with, and how many of them it takes up.
pub fn read_length(tokens: [Token]) -> (Length, Int)? {
  first = try tokens.first()
  if first.kind != :number and not openers.has(first.text) { return none }
  var rest = Cursor { tokens }
  length = try eat_length(edit rest)
  eat_conversion(edit rest, length)
  (length, tokens.size - rest.tokens.size)
}

fn eat_length(edit rest: Cursor) -> Length? {
  is_rough =
    rest.eat([rough_words, "."]) or rest.eat([rough_words]) or rest.eat(["just", "over under"])
  written = eat_figure(edit rest)
  has_article = rest.eat(["of", "a"]) or rest.eat(["a", "further"]) or rest.eat(["a another"])
  unit = try Unit.all.first_where(unit => rest.tokens.first()?.is_among(unit.spellings) else false)
  rest.skip(1)

  // "A mile" is a length, but "a foot" and "a yard" are likelier to be a bridge and a farm.
  if written is none and not (has_article and unit is :miles | :kilometres) { return none }
  var figure = written else Figure { value: 1000, grain: 1000 }
  if eat_remainder(edit rest) is some(part) {
    figure = Figure { ..part, value: figure.value + part.value }
  }

  Length {
    ticks: try Ticks.of(figure.value * unit.ticks / 1000),
    grain: try Ticks.of(figure.grain * unit.ticks / 1000),
    unit,
    is_rough,
  }
}

// The end of "a mile and a quarter", but not of "a mile and half way up" or "and a quarter of".
fn eat_remainder(edit rest: Cursor) -> Figure? {
  var ahead = rest
  if not ahead.eat(["and"]) or ahead.tokens.first()?.is_among("a three") != true { return none }
  fraction = try eat_fraction(edit ahead)
  if ahead.eat(["of"]) { return none }
  rest = ahead
  fraction
}

// The same length in other units isn't a second leg.
fn eat_conversion(edit rest: Cursor, length: Length) {
  var ahead = rest
  if not ahead.eat(["( / or"]) { return }
  other = eat_length(edit ahead) else return
  if other.unit == length.unit or (other.ticks - length.ticks).abs() > length.ticks / 4 { return }
  if rest.tokens[0].text == "(" { _ = ahead.eat([")"]) }
  rest = ahead
}

fn eat_figure(edit rest: Cursor) -> Figure? {
  if eat_fraction(edit rest) is some(fraction) { return fraction }
  if rest.eat(["a", "hundred"]) { return Figure { value: 100_000, grain: 1000 } }
  whole = try figure_of(try rest.tokens.first())
  rest.skip(1)
  if rest.eat(["hundred"]) { return Figure { ..whole, value: whole.value * 100 } }
  var ahead = rest
  _ = ahead.eat(["and"])
  fraction = eat_fraction(edit ahead) else return whole
  rest = ahead
  Figure { ..fraction, value: whole.value + fraction.value }
}

fn eat_fraction(edit rest: Cursor) -> Figure? {
  if rest.eat(["½ 1/2 half"]) or rest.eat(["a", "half"]) {
    Figure { value: 500, grain: 500 }
  } else if rest.eat(["¼ 1/4 quarter"]) or rest.eat(["a", "quarter"]) {
    Figure { value: 250, grain: 250 }
  } else if rest.eat(["¾ 3/4"]) or rest.eat(["three", "quarters"]) {
    Figure { value: 750, grain: 250 }
  } else {
    none
  }
}

fn figure_of(token: Token) -> Figure? {
  if token.kind == :number { return read_digits(token.text) }
  if token.is_among(number_words) {
    return Figure {
      value: 1000 * (1 + try number_words.words().list().find(token.text)),
      grain: 1000,
    }
  }

  if not token.is_among(tens_words) { return none }
  Figure { value: 10_000 * (1 + try tens_words.words().list().find(token.text)), grain: 1000 }
}

// A comma before three digits separates thousands, and any other is a decimal point.
fn read_digits(text: Str) -> Figure? {
  is_grouped = not text.starts_with("0")
    and text.cut('.').0.split(',').list()[1..].all(group => group.size == 3)
  plain = text.replace(",", if is_grouped { "" } else { "." })
  (whole, after_point) = plain.cut('.')
  decimals = after_point else ""
  if whole.size > 6 or decimals.size > 3 { return none }
  Figure {
    value: try "{whole}{decimals.pad_end(3, fill: '0')}".to_int(),
    grain: 10.pow(3 - decimals.size),
  }
}

// The tokens that haven't been read yet.
data Cursor { tokens: [Token] }

fn Cursor.skip(edit self, count: Int) { @tokens = @tokens[count..] }

// Takes one token for each of `choices`, or takes nothing.
fn Cursor.eat(edit self, choices: [Str]) -> Bool {
  if @tokens.size < choices.size { return false }
  for at, words in choices {
    if not @tokens[at].is_among(words) { return false }
  }

  @skip(choices.size)
  true
}
