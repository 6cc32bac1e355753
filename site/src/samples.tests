import ./cases/helpers { notes_in, titles_in }

test "each sample has just the flaws that were planted in it" {
  expect notes_in(heron_crag) == [
    "turn: Head north > turn left|go east",
    "height: 410 m > descend|460 m",
    "doubt:  > zigzags",
    "length: 8 km > 8 km|1.5 km",
  ]
  expect notes_in(smugglers) == [
    "height: 20 ft > climb 200 ft|200 ft|320 ft",
    "turn: Walk west > continue south",
    "turn: continue south > Turn sharp right|head north-west",
    "length: 3 miles > 3 miles|a mile",
  ]
  expect notes_in(bluebell) == [
    "height: 85 m > climb|40 m",
    "length: 700 m > 2 km",
    "doubt:  > Potter about until you find Gerald’s favourite oak.",
    "doubt:  > winding",
    "turn: Head north-east > Turn right|go north-west",
  ]
  expect notes_in(drovers) == [
    "turn: Head north > TL|go east",
    "doubt:  > Ignore",
    "turn: Head south > BL|head north-west",
    "doubt: 5 km > 5 km|300 m",
  ]
  expect notes_in(three_tarns).is_empty()
}

const mill_walk = """
  Mill Walk
  Distance: 4 km
  Head north for 1 km to the cairn at 300 m.
  Turn left and go east, descending for 1 km to the mill at 350 m.
  The lane winds for 1 km to the inn.
  """

test "the sheet in README.md gets the notes that are shown there, and can be mended" {
  expect titles_in(mill_walk) == [
    "That turn doesn’t lead east",
    "This descent ends higher than it began",
    "I’ve lost my bearings",
    "The legs fall 1 km short",
  ]
  mended = mill_walk.replace("left", "right").replace("350 m", "250 m").replace("4 km", "3 km")
  expect notes_in(mended) == ["doubt:  > winds"]
}
