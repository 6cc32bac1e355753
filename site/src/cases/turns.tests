// Turns, and the headings that are judged against them.
import ../report/report { check }
import ../rules/compass { Point }
import ./helpers { blamed, notes_in, reading, titles_in, wording_of }

test "a wrong turn is explained with the words that led to it" {
  text = "Head north. Turn right for 1 km. Turn left and go south."
  expect notes_in(text) == ["turn: Head north > Turn left|go south"]
  expect wording_of(text)
    == "That turn doesn’t lead south. After “Head north”, then “Turn right”, then "
      + "“Turn left”, I’m facing north. But this says “go south”. "
      + "Should it be “turn right”, or else “north”?"
}

test "a heading that can't be continued suggests the missing turn" {
  text = "Head north. Continue west."
  expect notes_in(text) == ["turn: Head north > Continue west"]
  expect check(text).notes[0].wording.advice == "Is “turn left” missing, or should it be “north”?"
}

test "a heading is judged against the turn that it describes" {
  (rest, words) = each(
    ("Turn left and go east.", "go east"),
    ("Turn left and go west.", ""),
    ("Turn left. Go east.", "Go east"),
    ("Turn left and cross the field facing east.", "facing east"),
    ("Turn left at the gate and walk 1 km east.", "east"),
    ("Turn left. At the church, go east.", ""),
    ("Turn left and walk 1 km. Go east.", ""),
    ("Turn left. Walk 1 km. Turn left and go east.", "go east"),
    ("Cross the stile. Continue south.", "Continue south"),
  )
  expect blamed("Head north. {rest}") == words
}

test "a heading that's continued along a new path isn't judged against the old one" {
  rest = each("Join the lane and continue east.", "Go back and continue south.")
  expect blamed("Head north. {rest}") == ""
  expect blamed("Head north. {rest} Continue west.") == "Continue west"
}

test "no word that takes, forbids or hides a turn is passed over as scenery" {
  rest = each(
    "At the gate go R for 200 m. Continue east.",
    "The path doesn't turn left here. Continue north.",
    "There is no need to turn left. Continue north.",
    "Follow the curved path. Continue east.",
    "Follow the river, which changes direction. Continue east.",
  )
  expect blamed("Head north. {rest}") == ""
}

test "a point of the compass that's written in parts isn't taken for its first" {
  point = each("north–west", "N-W", "N.W.", "north-\nwest")
  expect blamed("Head north. Turn left and go {point} for 1 km.") == ""
}

test "every point of the compass is read whole, however its parts are joined" {
  joint = each("", " ", "-", "–", "—", "/", "\u{AD}", "-\n", "- ")
  for point in Point.all {
    letters = List.filled_by(point.letters.size, at => "{point.letters[at..at + 1]}")
    spellings: List<Text> = [
      point.label.replace("-", joint),
      letters.join(joint),
      "{letters.join(".")}.",
    ]
    for spelling in spellings {
      expect reading("Go {spelling} for 1 km.") == "{point.letters} 1 km"
    }
  }
}

test "two points that aren't plainly one are never taken for the first" {
  link = each("-", "–", "by", "to", "and")
  expect reading("Go north {link} west for 1 km.")
    == if link == "to" { "?to west" } else { "?west" }
}

test "a side's initial means what the side does" {
  frame = each(
    "Turn _.",
    "Go _ at the gate.",
    "Fork _.",
    "Bear half-_.",
    "Turn sharp _.",
    "Take the path on your _.",
    "Keep the wall on your _.",
    "Follow the _-hand edge.",
    "Follow the lane as it bends _.",
    "Follow the lane _.",
  )
  (side, initial) = each(("left", "L"), ("right", "R"))
  text = "Face north. {frame}"
  (long, short) = (check(text.replace("_", side)), check(text.replace("_", initial)))
  expect short.walk.stops[1].facing == long.walk.stops[1].facing
  expect short.verdict() == long.verdict()
}

test "a turn that's denied is never taken, whatever the verb or the apostrophe" {
  apostrophe = each("'", "’", "‘", "")
  for stem in "do does did wo would ca could must should need sha is are has have".split(' ') {
    word = "{stem}n{apostrophe}t"
    text = "Head north. You {word} turn left. Continue north."
    expect titles_in(text) == ["I couldn’t follow this sentence"]
    expect notes_in(text) == ["doubt:  > {word}"]
  }
}

test "a “right” that may mean “all the way” puzzles Pip, and any other is a turn" {
  verb = each("Go", "Walk", "The path goes", "Turn", "Bear")
  side = each("right", "left", "R")
  for way in [
    "through the wood", "up to the wall", "to the end", "to the very end", "to the inn",
    "at the inn",
  ] {
    is_idiom = verb is not ("Turn" | "Bear") and side == "right" and not way.ends_with("inn")

    // A first line with no full stop mustn't pass for a title.
    for stop in [". ", "\n"] {
      first = check("{verb} {side} {way}{stop}Rest.").walk.stops[0].sentence
      expect (first.sense is :unclear(_)) == is_idiom
      expect first.moves().any(move => move.turn is not none) == not is_idiom
    }
  }
}

test "“go right through” may not be a turn" {
  text = "Head north. Go right through the wood. Continue north."
  expect titles_in(text) == ["I couldn’t follow this sentence"]
  expect notes_in(text) == ["doubt:  > Go right through"]
  expect notes_in(text.replace("Go right", "Turn right"))
    == ["turn: Head north > Turn right|Continue north"]
}
