fn cut(text: Str) -> Text { tokenize(text).map(token => token.text).join("|") }

expect cut("Head North-East for 1,200m.") == "head|north|east|for|1,200|m|."
expect cut("Don’t cross the A591, café-side") == "don't|cross|the|a591|,|café|side"
expect cut("1½\u{A0}miles, .5 km or 2-3 km") == "1|½|miles|,|.5|km|or|2|-|3|km"
expect tokenize("a b\n  c").map(token => token.starts_line) == [true, false, true]
expect tokenize("a b-c,").map(token => token.is_attached) == [false, false, true, true]

test "every token is the text at its place, and they're in order" (text: Text) {
  var reached = 0
  for token in tokenize(text) {
    expect token.place.start >= reached
    expect token.place.quote(text).lower_ascii().replace("’", "'").replace("‘", "'") == token.text
    reached = token.place.end
  }
}
