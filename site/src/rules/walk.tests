import ../reading/reader { read_sheet }
import ./lengths { metre }

test "the walker's place is noted after each sentence" {
  walk = follow(read_sheet("Start at 50 m. Go east for 1 km, climbing 30 m. Dawdle."))
  expect walk.stops.map(stop => stop.facing) == [none, some(:east), none]
  expect walk.stops.map(stop => stop.height) == [some(50 * metre), some(80 * metre), none]
  expect [0, 14, 15, 99].map(place => walk.stop_index(place)) == [0, 0, 1, 2]
}
