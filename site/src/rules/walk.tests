import ../cases/helpers { blamed, legs_in }
import ../reading/reader { read_sheet }
import ./lengths { metre }

test "what's only seen, passed or named doesn't move the walker" {
  rest = each(
    "Walk 200 m with views east. Continue north.",
    "Pass a cottage facing south. Continue north.",
    "Pass a track that turns left. Continue north.",
    "Descend for 1 km, with views of the summit (900 m).",
    "Walk to Ditchling Down at 250 m.",
    "Rest and sit down. Walk to the cairn at 250 m.",
  )
  expect blamed("Start at 200 m. Head north. {rest}") == ""
}

test "a first line that crosses to a place is walked, unless it's a name" {
  expect legs_in("Cross the field to the inn\nGo east for 1 km") == "? ?, E 1 km"
  expect legs_in("Cross two fields\nGo east for 1 km") == "? ?, E 1 km"
  expect legs_in("Cross Fell to Dufton\nGo east for 1 km") == "E 1 km"
}

test "a first line that gives a leg isn't a title, though its verb comes late" {
  expect legs_in("From the inn, walk 2 km\nGo east for 1 km") == "? 2 km, E 1 km"
}

test "the walker's place is noted after each sentence" {
  walk = follow(read_sheet("Start at 50 m. Go east for 1 km, climbing 30 m. Dawdle."))
  expect walk.stops.map(stop => stop.facing) == [none, some(:east), none]
  expect walk.stops.map(stop => stop.height) == [some(50 * metre), some(80 * metre), none]
  expect [0, 14, 15, 99].map(caret => walk.stop_at(caret)) == [0, 0, 1, 2]
}
