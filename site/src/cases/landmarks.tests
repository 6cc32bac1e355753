// Landmarks that are passed partway along a leg.
import ../report/report { check }
import ./helpers { metres_walked, notes_in, reading, titles_in }
import ./routes { Far, Sight }

test "a landmark along a leg adds nothing to it, and can't lie beyond it" {
  text = "Distance: 2 km. Walk north for 2 km, passing a farm after 500 m."
  expect titles_in(text).is_empty()
  expect check(text).word_on_length()
    == "The measured legs come to 2 km, which fits the advertised 2 km."
  expect titles_in(text.replace(": 2 km", ": 2.5 km")) == ["The legs fall 500 m short"]
  expect notes_in(text.replace(": 2 km", ": 2.5 km")) == ["length: 2.5 km > 2.5 km|2 km"]
  expect titles_in(text.replace("500 m", "3 km")) == ["I couldn’t follow this sentence"]
  expect notes_in(text.replace("500 m", "3 km")) == ["doubt:  > after 3 km"]
}

test "a distance before a turn still adds on" {
  text = "Distance: 2.5 km. Walk north for 2 km. After 500 m, turn left."
  expect titles_in(text).is_empty()
  expect check(text).word_on_length()
    == "The measured legs come to 2.5 km, which fits the advertised 2.5 km."
}

test "a distance lies within a leg only if something is passed or crossed after it" {
  (text, moves) = each(
    ("Walk 2 km, passing a farm after 500 m and a barn after 1 mile.", "2 km"),
    ("Walk 2 km, following the river, passing a farm after 500 m.", "2 km"),
    ("Walk 2 km, passing a farm, after 500 m.", "2 km"),
    ("Walk 2 km, passing a church on your left after 500 m.", "2 km"),
    ("Walk 2 km, crossing a wet, muddy field after 500 m.", "2 km"),
    ("Walk 2 km, passing Beachy Head after 500 m.", "2 km"),
    ("After 2 km, passing a farm after 500 m, turn left.", "2 km, left"),
    ("Walk 1 km, passing a farm after 1 mile.", "?after 1 mile"),
    ("Walk 2 km, passing a farm after 500 m, and after 300 m turn left.", "2 km, 300 m, left"),
    ("Walk 2 km, passing a farm, after 500 m turn left.", "2 km, 500 m, left"),
    ("Walk 2 km, passing a farm, and turn left after 500 m.", "2 km, 500 m, left"),
    ("Walk 2 km, passing a farm to reach the inn after 500 m.", "2 km, 500 m"),
    ("Walk 2 km and pass a farm after 500 m.", "2 km, 500 m"),
    ("Walk 2 km, passing a farm in 500 m.", "2 km, 500 m"),
    ("Walk 2 km and reach a level crossing after 500 m.", "2 km, 500 m"),
    ("Walk 2 km and turn left, passing a farm after 500 m.", "2 km, left 500 m"),
    ("Walk 2 km and follow the lane, passing a farm after 500 m.", "2 km, 500 m"),
    ("Walk 2 km. Continue, passing a farm after 500 m.", "2 km, 500 m"),
    ("Go north, passing a farm after 500 m and crossing a ford after 1 km.", "N 500 m, 1 km"),
  )
  expect reading(text) == moves
}

test "a landmark puzzles Pip just when it's beyond the end of its leg" (
  sight: Sight,
  leg: Far,
  landmark: Far,
) {
  (whole, part) = (leg.measure.words(leg.count), landmark.measure.words(landmark.count))
  titles = check("Distance: {whole}. Walk for {whole}{sight.words} after {part}.").notes
    .map(note => note.wording.title)
  expect titles.join("|")
    == if landmark.length() > leg.length() { "I couldn’t follow this sentence" } else { "" }
}

test "a lane's own turn doesn't end the leg that a landmark lies within" {
  text = "Walk 2 km, passing a farm where the lane turns right after 500 m, and go straight on."
  expect metres_walked(text) == 2000
}
