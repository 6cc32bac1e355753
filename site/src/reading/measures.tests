import ./tokens { tokenize }

// The length that the whole of `text` spells.
fn spelled(text: Str) -> Length? {
  tokens = tokenize(text)
  (length, count) = try read_length(tokens)
  if count == tokens.size { length } else { none }
}

test "lengths are read as people write them" {
  (text, label) = each(
    ("400m", "400 m"),
    ("1,200 metres", "1,200 m"),
    ("1,5 km", "1.5 km"),
    (".75 km", "0.75 km"),
    ("1½ miles", "1.5 mi"),
    ("2 1/4 miles", "2.25 mi"),
    ("half a mile", "0.5 mi"),
    ("three quarters of a mile", "0.75 mi"),
    ("a mile and a half", "1.5 mi"),
    ("two and a half kilometres", "2.5 km"),
    ("three hundred yards", "300 yd"),
    ("fifty feet", "50 ft"),
    ("5 km (3 miles)", "5 km"),
  )
  expect spelled(text)?.label() == label
}

test "what isn't one length is refused" {
  text = each(
    "400",
    "a foot",
    "2-3 km",
    "1.2.3 km",
    "5 km (300 m)",
    "999999 hundred miles",
    "99999999999999999999 m",
  )
  expect spelled(text) is none
}

expect spelled("approx. 2 km")?.is_rough == true
expect spelled("2 km")?.is_rough == false
expect spelled("2.0 km")?.grain == spelled("100 m")?.ticks
expect spelled("1760 yards")?.ticks == spelled("5,280 ft")?.ticks

test "any whole number reads back in any unit" (count: u8, unit: Unit) {
  for spelling in unit.spellings.words() {
    length = spelled("{count} {spelling}") else panic("it should be read")
    expect length.ticks == Int(count) * unit.ticks
  }
}
