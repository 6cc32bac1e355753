import ../cases/helpers { blamed, legs_in }
import ../reading/reader { read_sheet }
import ./lengths { metre }

test "what's only seen, passed or named doesn't move the walker" {
  rest = each(
    "Walk 200 m with views east. Continue north.",
    "Pass a cottage facing south. Continue north.",
    "Pass a track that turns left. Continue north.",
    "Descend for 1 km, with views of the summit (900 m).",
    "Walk to Ditchling Down at 250 m.",
    "Rest and sit down. Walk to the cairn at 250 m.",
  )
  expect blamed("Start at 200 m. Head north. {rest}") == ""
}

test "each stretch of walking is one leg, measured or not" {
  (text, legs) = each(
    ("Head north. After 500 m turn left. Walk 1 km.", "N 500 m, W 1 km"),
    ("Head north. Turn left. Turn left at the inn and walk 1 km.", "N ?, W ?, S 1 km"),
    ("Go east to the church. Continue for 300 m. Turn left into the car park.", "E ?, E 300 m"),
    ("Facing north, turn left and immediately right for 1 km.", "N 1 km"),
    ("Walk 2 km.", "? 2 km"),
  )
  expect legs_in(text) == legs
}

test "a stretch to a place isn't measured by the leg before it or after it" {
  (text, legs) = each(
    ("After 500 m, cross the field to the inn.", "N 500 m, N ?"),
    ("After 500 m climb to the inn.", "N 500 m, N ?"),
    ("Walk 500 m. Turn around. Retrace your steps south.", "N 500 m, S ?"),
    ("Walk for 500 m before crossing the field to the inn.", "N 500 m, N ?"),
    ("Walk 500 m. Climb the ladder stile to the inn.", "N 500 m, N ?"),
    ("Turn left to the church after 500 m.", "N 500 m, W ?"),
    ("Turn left at the gate to Park Farm and climb for 500 m.", "W ?, W 500 m"),
    ("Follow the lane to the inn and go straight on for 500 m.", "N ?, N 500 m"),
    ("Retrace your steps. After 500 m turn left.", "S ?, S 500 m"),
    ("Crossing the moor, reach the inn. Walk 500 m.", "N ?, N 500 m"),
    ("Follow the lane. Cross the field for 500 m.", "N ?, N 500 m"),
    ("Follow the lane. At the bridge follow the river for 500 m.", "N ?, N 500 m"),
    ("Climb through the wood. Follow the river for 500 m.", "N ?, N 500 m"),
  )
  expect legs_in("Face north. {text}") == legs
}

test "no stretch is invented beside a measured one" {
  (text, legs) = each(
    ("Turn left on to Mill Lane and walk 1 km.", "W 1 km"),
    ("Turn left to face the church. Walk 1 km.", "W 1 km"),
    ("Turn left to cross the stile and walk 1 km.", "W 1 km"),
    ("Turn left to reach the church after 1 km.", "W 1 km"),
    ("Turn left, keeping to the wall, and walk 1 km.", "W 1 km"),
    ("Cross the stile and enjoy the view to the sea. Walk 1 km.", "N 1 km"),
    ("Walk to Kings Cross for 1 km.", "N 1 km"),
    ("Cross the field to the inn for 1 km.", "N 1 km"),
    ("Walk 1 km, crossing the field to the inn.", "N 1 km"),
    ("Follow the lane for 1 km as it climbs to the inn.", "N 1 km"),
    ("Walk 1 km with a steep climb to the inn.", "N 1 km"),
    ("Walk 1 km to the bench, where you can spend a few minutes.", "N 1 km"),
    ("Start at 10 hrs. Walk 1 km.", "N 1 km"),
    ("Walk 1 km (20 minutes), passing a farm after 5 minutes.", "N 1 km"),
    ("Cross the stile next to the gate and rest for 10 minutes. Walk 1 km.", "N 1 km"),
    ("Retrace your steps and walk 1 km to the inn.", "S 1 km"),
    ("Walk 1 km, crossing two fields.", "N 1 km"),
    ("Go north, crossing two fields. After 1 km turn left.", "N 1 km"),
    (
      "Cross the field boundary. Cross Moor Lane. Cross the stile into the field. Walk 1 km.",
      "N 1 km",
    ),
    ("Follow the lane. Follow it for 1 km.", "N 1 km"),
    ("Follow the lane. Continue along the lane for 1 km.", "N 1 km"),
    ("Follow the lane, following the river for 1 km.", "N 1 km"),
    ("Turn left down Mill Lane. Follow the lane for 1 km.", "W 1 km"),
    ("Walk through the gate and follow the river for 1 km.", "N 1 km"),
  )
  expect legs_in("Face north. {text}") == legs
}

test "a first line that crosses to a place is walked, unless it's a name" {
  expect legs_in("Cross the field to the inn\nGo east for 1 km") == "? ?, E 1 km"
  expect legs_in("Cross two fields\nGo east for 1 km") == "? ?, E 1 km"
  expect legs_in("Cross Fell to Dufton\nGo east for 1 km") == "E 1 km"
}

test "a first line that gives a leg isn't a title, though its verb comes late" {
  expect legs_in("From the inn, walk 2 km\nGo east for 1 km") == "? 2 km, E 1 km"
}

test "the walker's place is noted after each sentence" {
  walk = follow(read_sheet("Start at 50 m. Go east for 1 km, climbing 30 m. Dawdle."))
  expect walk.stops.map(stop => stop.facing) == [none, some(:east), none]
  expect walk.stops.map(stop => stop.height) == [some(50 * metre), some(80 * metre), none]
  expect [0, 14, 15, 99].map(caret => walk.stop_at(caret)) == [0, 0, 1, 2]
}
