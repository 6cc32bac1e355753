// What's only seen, passed or named, and neither moves nor steers Pip.
import ../report/report { check }
import ../rules/compass { Point }
import ../rules/lengths { metre }
import ./helpers { blamed, metres_walked, notes_in, reading, titles_in }

test "what's only seen, passed or named doesn't move the walker" {
  rest = each(
    "Walk 200 m with views east. Continue north.",
    "Pass a cottage facing south. Continue north.",
    "Pass a track that turns left. Continue north.",
    "Descend for 1 km, with views of the summit (900 m).",
    "Walk to Ditchling Down at 250 m.",
    "Rest and sit down. Walk to the cairn at 250 m.",
  )
  expect blamed("Start at 200 m. Head north. {rest}") == ""
}

test "what's only beside the path isn't taken for the way to go" {
  expect reading("Take the path with the wall on your left.") == ""
  expect reading("Pass a track heading north.") == "?Pass a track heading north"
  expect reading("Cross the field, heading north.") == "N"
}

test "a bench that faces south and a view for 20 miles are scenery" {
  sight = each("There is a bench facing south.", "You can see for 20 miles.")
  text = "Distance: 2 km. Head north for 1 km. {sight} Turn left and go west for 1 km."
  expect titles_in(text).is_empty() and metres_walked(text) == 2000
}

// The heading and height after a level leg northward, with these words added to it.
fn after_seeing(sight: Str) -> (Point?, Int?) {
  stop = check("Start at 200 m. Head north. Walk 1 km, {sight}.").walk.stops[2]
  (stop.facing, stop.height.map(height => height / metre))
}

test "looking any way leaves Pip's heading and height as they were" {
  looking = each("looking", "and look", "with views", "with a fine view", "looking back")
  for way in Point.all.map(point => "{point.label}") + ["up", "down", "uphill", "downhill"] {
    expect after_seeing("{looking} {way} over the vale") == (some(:north), some(200))
  }
}

test "the way that a bench or a building faces is scenery" {
  frame = each("_", "There is _", "There's _", "Pass _", "Rest at _", "You reach _")
  thing = each("a bench", "the old stone seat", "two benches", "a white cottage", "an old sign")
  for point in Point.all {
    report = check("Head north. {frame.replace("_", thing)} facing {point.label}.")
    expect report.notes.is_empty() and report.walk.stops[1].facing == :north
  }
}

test "the way that Pip faces is still a heading" {
  sentence = each(
    "Start at the church facing east.",
    "Start at a church facing east.",
    "Start from a car park facing east.",
    "Stand by the bench, facing east.",
    "Cross the field facing east.",
    "Leave by a gate facing east.",
    "Walk for an hour facing east.",
  )
  expect check("Head north. {sentence}").walk.stops[1].facing == :east
}

expect check("Head north. There is the trough facing east.").walk.stops[1].facing == :north
expect notes_in("Head north. A bench facing south stands here. Continue north.").is_empty()

test "how far Pip can see isn't walked, but a leg with a view is" {
  far = each("20 miles", "about 30 km", "over ten miles", "up to 20 miles", "miles")
  for seeing in [
    "you can see for",
    "you can see",
    "you see across the vale for",
    "the view extends for",
  ] {
    report = check("Walk 1 km to the top, where {seeing} {far}. Enjoy the view for 2 km.")
    expect report.notes.is_empty()
    expect report.walk.walker.legs.map(leg => leg.distance?.label() else "?") == ["1 km", "2 km"]
  }
}

test "a hill that's in view isn't stood on" {
  seeing = each("with views of", "with a view to", "with views towards", "to see")
  hill = each("the summit (900 m)", "Beacon Hill (900 m)", "the far peak at 900 m")
  expect after_seeing("{seeing} {hill}") == (some(:north), some(200))
  expect after_seeing("for the view from {hill}").1 == 900
}

test "a word for a slope in a name is no slope" {
  for word in "Down Rise Rising Drop Ascent Climbing".split(' ') {
    expect after_seeing("to Badger {word}") == (some(:north), some(200))
    expect after_seeing("to the {word} Inn") == (some(:north), some(200))
  }
}

test "Pip doubts the way of something that it passes, and doesn't take it" {
  passing = each("pass", "passing", "past", "cross", "crossing")
  way = each(
    "facing east",
    "that faces east",
    "which goes east",
    "that turns left",
    "which forks right",
  )
  expect after_seeing("{passing} a drive {way}").0 is none
}
