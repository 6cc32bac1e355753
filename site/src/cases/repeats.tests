// Distances and turns that may be said twice.
import ../report/report { check }
import ./helpers { metres_walked, notes_in, titles_in }
import ./routes { Far, Link, how_far, metre }

test "a distance that's said again is walked once" {
  text = "Distance: 3 km. Walk north for 2 km. After 2 km, turn left and walk 1 km."
  expect titles_in(text).is_empty() and metres_walked(text) == 3000
  expect titles_in(text.replace("After", "After another")) == ["The legs run 2 km over"]
}

test "a second “after 500 m” is a leg of its own" {
  text =
    "Distance: 2 km. Head north. After 500 m cross a stile. After 500 m turn left and walk 1 km."
  expect titles_in(text).is_empty()
  expect titles_in(text.replace(": 2 km", ": 1.5 km")) == ["The legs run 500 m over"]
  expect titles_in(
    "Distance: 1 km. Head north for 500 m. After 500 m cross a stile. After 500 m turn left."
  ).is_empty()
}

test "of three “after” distances, only the first may repeat the leg before them" {
  legs = "Head north for 500 m. After 500 m X a stile. In 500 m X a gate. After 500 m TL."
  expect titles_in("Distance: 1.5 km. {legs}").is_empty()
  expect titles_in("Distance: 2 km. {legs}") == ["The legs fall 500 m short"]
  expect titles_in("Distance: 1 km. {legs}") == ["The legs run 500 m over"]
}

table Interlude | is_new_leg: Bool | words: Str {
  stop          | false            | ". "
  then          | false            | ", then "
  place         | false            | " to the gate. "
  sight         | false            | ". Enjoy the view. Note: there's a bench. "
  stile         | false            | ". Cross the stile. "
  turn          | true             | ". Turn right. "
  heading       | true             | ". Head east. "
  onward        | true             | ". Follow the river. "
  slope         | true             | ". Climb steeply. "
  unclear       | true             | ". Dawdle a bit. "
}

table Reminder | may_repeat: Bool | words: Str {
  first        | true             | "after _, turn left"
  last         | true             | "turn left after _"
  within       | true             | "in _ turn left"
  landmark     | true             | "reach the ford after _"
  another      | false            | "after another _, turn left"
  further      | false            | "after a further _, turn left"
  further_on   | false            | "after _ further, turn left"
  later        | false            | "_ later, turn left"
  turned       | false            | "turn left and after _ turn right"
  order        | false            | "walk for _"
}

test "a distance isn't walked again just when it only repeats the leg before it" (
  leg: Far,
  other: Far?,
  interlude: Interlude,
  reminder: Reminder,
) {
  again = other else leg
  text = "Walk north{how_far(leg)}{interlude.words}"
    + reminder.words.replace("_", again.measure.words(again.count))
  is_repeat = again.length() == leg.length() and reminder.may_repeat and not interlude.is_new_leg
  expect check("{text}.").walk.walker.legs
      .filter_map(walked => walked.distance?.ticks)
      .sum(ticks => Int(ticks))
    == leg.length() + if is_repeat { 0 } else { again.length() }
}

// None of these turns, so only the way that each tells its distance decides whether it's walked.
table Telling | is_after: Bool | may_repeat: Bool | words: Str {
  order       | false          | false            | "walk for _"
  bare        | false          | false            | "go _"
  stile       | true           | true             | "after _ cross a stile"
  ford        | true           | true             | "reach a ford after _"
  within      | true           | true             | "in _ pass a barn"
  another     | true           | false            | "after another _ pass a barn"
}

test "an “after” distance repeats only a leg that wasn't itself told with one" (
  tellings: List<(Telling, Bool, Link)>,
  ending: Bool,
) {
  var text = "Head north. ", metres = 0, repeatable: Int? = none
  for (telling, is_long, link) in tellings {
    length = if is_long { 800 } else { 500 }
    text.add("{telling.words.replace("_", "{length} m")}{link.words}")
    if not (telling.may_repeat and repeatable == length) { metres += length }
    repeatable = if telling.is_after { none } else { length }
  }

  text.add(if ending { "after 500 m turn left." } else { "rest. Turn left after 500 m." })
  if repeatable != 500 { metres += 500 }
  walked = check(text).walk.walker.legs.sum(leg => Int(leg.distance?.ticks else 0))
  expect (text, walked / metre) == (text, metres)
}

test "Pip can't follow a turn that may be said twice" {
  text = "Head north. Turn left to take the track on your left. Continue west."
  expect titles_in(text) == ["I couldn’t follow this sentence"]
  expect notes_in(text) == ["doubt:  > take the track on your left"]
  expect titles_in("Head north. Turn left, then take the track on your left. Continue south.")
    .is_empty()
}

table Between | is_apart: Bool | words: Str {
  to          | false          | " to take the"
  also        | false          | " and take the"
  taking      | false          | ", taking the"
  clause      | false          | "; take the"
  at_gate     | false          | " at the gate and take the"
  next_to     | false          | " next to the church and take the"
  stile       | false          | ", cross the stile and take the"
  set_off     | false          | " and set off west, taking the"
  uphill      | false          | " uphill, taking the"
  climbed     | true           | ", climb the hill and take the"
  then        | true           | ", then take the"
  second      | true           | " and take the second"
  fifth       | true           | " and take the fifth"
  next        | true           | " and take the next"
  third_gate  | true           | " and at the 3rd gate take the"
  measured    | true           | " and after 200 m take the"
  timed       | true           | " for ten minutes and take the"
  to_a_place  | true           | " to the church and take the"
  followed    | true           | " and follow the lane, taking the"
  stop        | true           | ". Take the"
}

test "a turn and a “take” puzzle Pip just when they may be the same turn" {
  (first, second) = (each("left", "right"), each("left", "right"))
  order = each("Turn _", "Bear _", "Turn sharp _", "Take the first _")
  for between in Between.all {
    text = "{order.replace("_", first)}{between.words} track on your {second}."
    turns = check(text).walk.moves().count(move => move.turn is not none)
    expect (text, turns) == (text, if first == second and not between.is_apart { 0 } else { 2 })
  }
}
