import ../reading/reader { read_sheet }
import ./lengths { metre }

fn walked(text: Str) -> Walker { follow(read_sheet(text)).walker }

// The words that are blamed for each clash.
fn blamed(text: Str) -> Text {
  walker = walked(text)
  places = walker.heading_clashes.map(clash => clash.stated.words)
    + walker.height_clashes.map(clash => clash.stated.words)
  places.map(place => "{place.quote(text)}").join("|")
}

test "a heading is judged against the turn that it describes" {
  (rest, words) = each(
    ("Turn left and go east.", "go east"),
    ("Turn left and go west.", ""),
    ("Turn left. Go east.", "Go east"),
    ("Turn left at the gate and walk 1 km east.", "east"),
    ("Turn left. At the church, go east.", ""),
    ("Turn left and walk 1 km. Go east.", ""),
    ("Turn left. Walk 1 km. Turn left and go east.", "go east"),
    ("Cross the stile. Continue south.", "Continue south"),
  )
  expect blamed("Head north. {rest}") == words
}

test "after losing its bearings, the walker judges no turn until it has a heading" {
  muddle =
    each("The path winds uphill.", "The lane winds north.", "Wiggle a bit.", "Join the lane.")
  turns = "Turn right. Turn left and go east. Turn left and go south."
  expect blamed("Head north. {muddle} {turns}") == "go south"
  expect walked("Head north. {muddle} Turn right.").is_lost()
}

expect blamed("Head north. Turn left after the zigzags, heading east.") == ""

test "a height is judged against the slope that leads to it" {
  (rest, words) = each(
    ("Descend to 300 m.", "300 m"),
    ("Descend to 300 ft.", ""),
    ("Descend for 1 km. The path levels out. The farm is at 250 m.", ""),
    ("Descend for 1 km. The ford is at 250 m above sea level.", "250 m"),
    ("Descend steeply. After 1 km reach the ford at 250 m.", "250 m"),
    ("Descend for 1 km. The ford is at 250 m.", "250 m"),
    ("Descend for 1 km. Walk 3 km to the farm at 250 m.", ""),
    ("Climb through the wood. Descend to 300 m.", ""),
    ("Wiggle a bit. Descend to 300 m.", ""),
    ("Climb 100 m to the summit at 450 m.", "450 m"),
  )
  expect blamed("Start at 200 m. {rest}") == words
}

test "each stretch of walking is one leg, measured or not" {
  (text, legs) = each(
    ("Head north. After 500 m turn left. Walk 1 km.", "N 500 m, W 1 km"),
    ("Head north. Turn left. Turn left at the inn and walk 1 km.", "N ?, W ?, S 1 km"),
    ("Go east to the church. Continue for 300 m. Turn left into the car park.", "E ?, E 300 m"),
    ("Facing north, turn left and immediately right for 1 km.", "N 1 km"),
    ("Walk 2 km.", "? 2 km"),
  )
  shown =
    walked(text).legs.map(leg => "{leg.heading?.letters else "?"} {leg.distance?.label() else "?"}")
  expect shown.join(", ") == legs
}

test "the walker's place is noted after each sentence" {
  walk = follow(read_sheet("Start at 50 m. Go east for 1 km, climbing 30 m. Wiggle."))
  expect walk.stops.map(stop => stop.facing) == [none, some(:east), none]
  expect walk.stops.map(stop => stop.height) == [some(50 * metre), some(80 * metre), none]
  expect [0, 14, 15, 99].map(caret => walk.stop_at(caret)) == [0, 0, 1, 2]
}
