import ./helpers { taught }

// The sentence with each match in brackets beside its meaning.
fn marked(text: Str, teaching: [Str] = []) -> Text {
  patterns = taught(teaching).map(phrase => Pattern(phrase))
  var shown = "", at = 0
  for usage in find_usages(text, Span { start: 0, end: text.size }, patterns) {
    shown.add("{text[at..usage.words.start]}[{usage.words.quote(text)}={usage.meaning}]")
    at = usage.words.end
  }

  shown + text[at..]
}

fn is_unmatched(text: Str, teaching: [Str] = []) -> Bool { marked(text, teaching) == text }

test "no letter or digit may touch either end" {
  expect marked("(TL), X-ing 🥾TR") == "([TL=turn left]), [X=cross]-ing 🥾[TR=turn right]"
  expect is_unmatched("BRIDGE ATL TL2 2TL éX Xé X\u{301} X½ TR\u{AD}ACK")
  expect is_unmatched("fields(600m) or (600m)s", ["(# m)=for # m"])
}

test "a phrase with no small letters matches only capitals, and any other either case" {
  expect marked("SO, so, So") == "[SO=straight on], so, So"
  expect marked("CAFÉ café Café", ["Café=inn"]) == "[CAFÉ=inn] [café=inn] [Café=inn]"
  expect marked("É é", ["É=east"]) == "[É=east] é"
  expect marked("Don’t dawdle", ["don't dawdle"]) == "[Don’t dawdle=]"
}

test "a space matches any spacing, or none beside a figure" {
  gap = each(" ", "  ", "\t", "\r\n", "\u{A0}")
  expect marked("kissing{gap}gate", ["kissing  gate=gate"]) == "[kissing{gap}gate=gate]"
  expect is_unmatched("kissinggate kissing-gate", ["kissing gate=gate"])
  expect marked("WP3 (600m)", ["WP #", "(# m)=for # m"]) == "[WP3=] [(600m)=for 600 m]"
  expect marked("B6265", ["B 6265=road"]) == "[B6265=road]"
  expect is_unmatched("GR 12", ["GR # #", "GR 1 2"])
  expect is_unmatched("(600 m)", ["(#m)"])
}

test "a “#” stands for one whole figure in digits" {
  figure = each("3", "1.5", "5,200", ".5", "1/2")
  expect marked("go {figure} k, 2", ["# k=# km"]) == "go [{figure} k={figure} km], 2"
  expect marked("WP {figure}, 2", ["WP #"]) == "[WP {figure}=], 2"
  expect is_unmatched("two k, ½ k, # k, A1.5 k, WP 1½", ["# k=# km", "WP #"])
}

test "no match begins or ends inside a figure" {
  expect is_unmatched("1.5 bar and route 1,200", ["5 bar", "route 1"])
  expect marked("route 1, 5 bar", ["5 bar", "route 1"]) == "[route 1=], [5 bar=]"
}

test "each “#” in the meaning takes the next figure" {
  expect marked("UP 300/ 2 (7)", ["UP #/ # (#)=climb # m for # km"])
    == "[UP 300/ 2 (7)=climb 300 m for 2 km]"
}

test "the match that starts first wins, then the longest, then the one taught first" {
  expect marked("old mill lane end", ["mill lane end=b", "old mill=a"]) == "[old mill=a] lane end"
  expect marked("BR station, BR", ["BR station=station"]) == "[BR station=station], [BR=bear right]"
  expect marked("BR stationer", ["BR station=station"]) == "[BR=bear right] stationer"
  expect marked("TL tl", ["tl=b", "Tl=c"]) == "[TL=turn left] [tl=b]"
}

expect marked("KL", ["KL=TL or KL"]) == "[KL=TL or KL]"

test "two capitals before two figures are a map square" {
  expect is_unmatched("grid ref TL 123 456, SO\u{A0}1234\n5678", ["tl"])
  expect marked("ref TL 123 456", ["TL # #"]) == "ref [TL 123 456=]"
  expect marked("TL 200 m") == "[TL=turn left] 200 m"
  expect marked("SO 1 1/2 miles") == "[SO=straight on] 1 1/2 miles"
  expect marked("X 2 3") == "[X=cross] 2 3"
  expect marked("tl 123 456", ["tl"]) == "[tl=] 123 456"
}

test "two capitals before one figure are a map square just if it has six, eight or ten digits" {
  digits = each(1..=12)
  expect is_unmatched("ref SO {"012345678901"[..digits]}.") == [6, 8, 10].has(digits)
}

test "a long figure makes a map square only of two capitals, and only if it's all digits" {
  expect is_unmatched("(SO\u{A0}123456), TL 12345678, by the inn")
  for figure in ["12,000", "123,456", "1609.5", "1609.34", "123/45"] {
    expect marked("SO {figure} m") == "[SO=straight on] {figure} m"
  }

  expect marked("SO, 123456") == "[SO=straight on], 123456"
  expect marked("X 123456") == "[X=cross] 123456"
  expect marked("so 123456", ["so"]) == "[so=] 123456"
  expect marked("ref SO 123456", ["SO #"]) == "ref [SO 123456=]"
}

test "a match stays within its sentence" {
  text = "Go north\nTL\n12 34"
  patterns = taught(["north TL"]).map(phrase => Pattern(phrase))
  expect find_usages(text, Span { start: 0, end: 8 }, patterns).is_empty()
  expect find_usages(text, Span { start: 9, end: 11 }, patterns).map(usage => usage.phrase) == [0]
}
