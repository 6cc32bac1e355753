// Which words are a stretch of walking, and which distance measures it.
import ./helpers { legs_in, titles_in }

test "each stretch of walking is one leg, measured or not" {
  (text, legs) = each(
    ("Head north. After 500 m turn left. Walk 1 km.", "N 500 m, W 1 km"),
    ("Head north. Turn left. Turn left at the inn and walk 1 km.", "N ?, W ?, S 1 km"),
    ("Go east to the church. Continue for 300 m. Turn left into the car park.", "E ?, E 300 m"),
    ("Facing north, turn left and immediately right for 1 km.", "N 1 km"),
    ("Walk 2 km.", "? 2 km"),
  )
  expect legs_in(text) == legs
}

test "a stretch to a place isn't measured by the leg before it or after it" {
  (text, legs) = each(
    ("After 500 m, cross the field to the inn.", "N 500 m, N ?"),
    ("After 500 m climb to the inn.", "N 500 m, N ?"),
    ("Walk 500 m. Turn around. Retrace your steps south.", "N 500 m, S ?"),
    ("Walk for 500 m before crossing the field to the inn.", "N 500 m, N ?"),
    ("Walk 500 m. Climb the ladder stile to the inn.", "N 500 m, N ?"),
    ("Turn left to the church after 500 m.", "N 500 m, W ?"),
    ("Turn left at the gate to Park Farm and climb for 500 m.", "W ?, W 500 m"),
    ("Follow the lane to the inn and go straight on for 500 m.", "N ?, N 500 m"),
    ("Retrace your steps. After 500 m turn left.", "S ?, S 500 m"),
    ("Crossing the moor, reach the inn. Walk 500 m.", "N ?, N 500 m"),
    ("Follow the lane. Cross the field for 500 m.", "N ?, N 500 m"),
    ("Follow the lane. At the bridge follow the river for 500 m.", "N ?, N 500 m"),
    ("Climb through the wood. Follow the river for 500 m.", "N ?, N 500 m"),
  )
  expect legs_in("Face north. {text}") == legs
}

test "no stretch is invented beside a measured one" {
  (text, legs) = each(
    ("Turn left on to Mill Lane and walk 1 km.", "W 1 km"),
    ("Turn left to face the church. Walk 1 km.", "W 1 km"),
    ("Turn left to cross the stile and walk 1 km.", "W 1 km"),
    ("Turn left to reach the church after 1 km.", "W 1 km"),
    ("Turn left, keeping to the wall, and walk 1 km.", "W 1 km"),
    ("Cross the stile and enjoy the view to the sea. Walk 1 km.", "N 1 km"),
    ("Walk to Kings Cross for 1 km.", "N 1 km"),
    ("Cross the field to the inn for 1 km.", "N 1 km"),
    ("Walk 1 km, crossing the field to the inn.", "N 1 km"),
    ("Follow the lane for 1 km as it climbs to the inn.", "N 1 km"),
    ("Walk 1 km with a steep climb to the inn.", "N 1 km"),
    ("Walk 1 km to the bench, where you can spend a few minutes.", "N 1 km"),
    ("Start at 10 hrs. Walk 1 km.", "N 1 km"),
    ("Walk 1 km (20 minutes), passing a farm after 5 minutes.", "N 1 km"),
    ("Cross the stile next to the gate and rest for 10 minutes. Walk 1 km.", "N 1 km"),
    ("Retrace your steps and walk 1 km to the inn.", "S 1 km"),
    ("Walk 1 km, crossing two fields.", "N 1 km"),
    ("Go north, crossing two fields. After 1 km turn left.", "N 1 km"),
    (
      "Cross the field boundary. Cross Moor Lane. Cross the stile into the field. Walk 1 km.",
      "N 1 km",
    ),
    ("Follow the lane. Follow it for 1 km.", "N 1 km"),
    ("Follow the lane. Continue along the lane for 1 km.", "N 1 km"),
    ("Follow the lane, following the river for 1 km.", "N 1 km"),
    ("Turn left down Mill Lane. Follow the lane for 1 km.", "W 1 km"),
    ("Walk through the gate and follow the river for 1 km.", "N 1 km"),
  )
  expect legs_in("Face north. {text}") == legs
}

test "a last stretch with no distance makes a shortfall a doubt" {
  ending =
    each("Turn left to the car park.", "Cross the field to the car park.", "Retrace your steps.")
  expect titles_in("Distance: 4 km. Walk north for 2 km. {ending}") == ["I can’t account for 2 km"]
}

test "a stretch that's timed, or that's next to a measured one, makes a shortfall a doubt" {
  ending = each(
    ". Cross the moor for an hour.",
    ". After 20 minutes turn left.",
    " to the gate and descend to the car park.",
    " and go straight on to the car park.",
  )
  expect titles_in("Distance: 4 km. Walk north for 2 km{ending}") == ["I can’t account for 2 km"]
}

test "a stretch isn't measured by a leg that can't be the same one" {
  stretch = each("Walk for two hours.", "Climb through the wood.")
  expect titles_in("Distance: 4 km. {stretch} Descend for 2 km.") == ["I can’t account for 2 km"]
}

test "a side after a path's destination may be the path's or the place's" {
  expect titles_in("Distance: 4 km. Walk north for 2 km. Take the path to the inn on your left.")
    == ["I can’t account for 2 km", "I couldn’t follow this sentence"]
}

test "a heading after a turn to a place doesn't describe that turn" {
  text = "Distance: 4 km. Walk north for 2 km. Turn left to the church. Head south for 1 km."
  expect titles_in(text) == ["I can’t account for 1 km"]
}

test "a crossing or a turn covers ground only if it's to a place" {
  text = "Distance: 4 km. Walk north for 2 km. Cross the stile. "
    + "Turn to the left and walk 1 km to the car park."
  expect titles_in(text) == ["The legs fall 1 km short"]
  expect titles_in(text.replace("the stile", "the moor to the inn")) == ["I can’t account for 1 km"]
}

test "fields that are crossed, and a lane that's left for a river, are unmeasured stretches" {
  expect titles_in("Distance: 3 km. Walk north for 2 km. Cross two fields.")
    == ["I can’t account for 1 km"]
  expect titles_in("Distance: 3 km. Head north. Follow the lane. Follow the river for 1 km.")
    == ["I can’t account for 2 km"]
}
