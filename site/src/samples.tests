import ./cases/helpers { notes_in }

test "each sample has just the flaws that were planted in it" {
  expect notes_in(heron_crag) == [
    "turn: Head north > turn left|go east",
    "height: 410 m > descend|460 m",
    "doubt:  > zigzags",
    "length: 8 km > 8 km|1.5 km",
  ]
  expect notes_in(smugglers) == [
    "height: 20 ft > climb 200 ft|200 ft|320 ft",
    "turn: Walk west > continue south",
    "turn: continue south > Turn sharp right|head north-west",
    "length: 3 miles > 3 miles|a mile",
  ]
  expect notes_in(bluebell) == [
    "height: 85 m > climb|40 m",
    "length: 700 m > 2 km",
    "doubt:  > Potter about until you find Gerald’s favourite oak.",
    "doubt:  > winding",
    "turn: Head north-east > Turn right|go north-west",
  ]
  expect notes_in(drovers) == [
    "turn: Head north > TL|go east",
    "doubt:  > Ignore",
    "turn: Head south > BL|head north-west",
    "doubt: 5 km > 5 km|300 m",
  ]
  expect notes_in(three_tarns).is_empty()
}
