// A left or a right that isn't an order to turn.
import ../rules/compass { Point }
import ./helpers { facings_in, legs_in, notes_in, titles_in }

const north = "Head north for 1 km."

test "where the lane turns, Pip obeys only the order" {
  text = "{north} Where the lane turns right, go straight on for 500 m."
  expect notes_in("{text} Continue north.").is_empty()
  expect notes_in("{text} Continue east.") == ["turn: Head north > Continue east"]
  expect notes_in("{north} Where the road turns left, turn right and go east.").is_empty()
  expect notes_in("{north} Go straight on where the lane turns right. Continue north.").is_empty()
}

test "with no order, Pip turns with the lane" {
  expect notes_in("{north} Where the lane turns right, follow it for 500 m. Continue east.")
    .is_empty()
  expect legs_in("{north} The lane turns right.") == "N 1 km"
  expect facing_after("The lane turns right.") == "E"
}

test "keeping to a bank or an edge is no turn, but keeping left at a fork is" {
  bank = "{north} Keep to the right bank of the river for 500 m. Bear left and go west."
  expect notes_in(bank).is_empty() and legs_in(bank).starts_with("N 1 km, N 500 m,")
  expect notes_in(
    "{north} Keep to the left-hand edge of the field for 500 m. Turn left and go south."
  ) == ["turn: Head north > Turn left|go south"]
  expect legs_in("{north} Keep to the left at the fork.") == "N 1 km"
  expect facing_after("Keep to the left at the fork.") == "NW"
}

test "keeping to a bank doesn't measure the lane before it, as “Continue” does" {
  lane = "Distance: 3 km. Head north. Follow the lane."
  expect titles_in("{lane} Keep to the left bank for 1 km.") == ["I can’t account for 2 km"]
  expect titles_in("{lane} Continue for 1 km.") == ["The legs fall 2 km short"]
}

test "a track that's only passed gets a doubt, and isn't taken" {
  expect notes_in("{north} Pass a track turning left. Continue north.")
    == ["doubt:  > turning left"]
  expect notes_in("{north} Pass a towpath turning left. Continue north.")
    == ["doubt:  > turning left"]
  expect notes_in("{north} A farm track goes left here. Continue north.") == ["doubt:  > goes left"]
  expect notes_in("{north} The church is immediately left of the path. Continue north.")
    == ["doubt:  > immediately left"]
  expect notes_in("{north} Pass the church, turning left. Continue west.").is_empty()
}

// The rest put such words together, and know the right answer from what each part means.

type Side = left | right

// `points` is how far Pip turns if its side is the right, in sixteenths of a circle.
table Order | points: Int | words: Str {
  straight  | 0           | "go straight on"
  ahead     | 0           | "keep ahead"
  over      | 0           | "leave it and continue straight on through the gate"
  turn      | 4           | "turn _"
  stile     | 4           | "cross the stile and turn _"
  bear      | 2           | "bear _"
  sharp     | 6           | "turn sharp _"
  track     | 4           | "take the track on your _"
  around    | 8           | "turn around"
}

table Swerve | points: Int | words: Str {
  turns      | 4           | "turns _"
  goes       | 4           | "goes _"
  longer     | 4           | "turns to the _"
  sharp      | 6           | "turns sharply _"
  bears      | 2           | "bears _"
  forks      | 2           | "forks off to the _"
}

table Subject | words: Str {
  lane        | "the lane"
  pronoun     | "it"
  name        | "Mill Lane"
  described   | "the wide, stony track"
  signed      | "the main road from Otley"
}

// In each, # is the path's turn and @ is the order.
table Frame  | is_apart: Bool | words: Str {
  first      | false          | "Where #, @."
  when       | false          | "When # @ for 500 m."
  last       | false          | "@ where #."
  comma      | false          | "At the barn @, when #."
  to_a_place | false          | "Where # to the farm, @."
  climbing   | false          | "Where # and climbs to the farm, @."
  later      | false          | "Where # after 500 m, @."
  then       | false          | "Walk 200 m, and where #, then @."
  twice      | false          | "Where # and the wall turns left, @."
  measured   | true           | "Where #, follow it for 500 m and @."
  followed   | true           | "Where #, follow it and then @."
  after      | true           | "Where #, after 500 m @."
  walked     | true           | "@ for 500 m, where #."
  reached    | true           | "@ and walk to where #."
  timed      | true           | "@ for ten minutes, when #."
  stop       | true           | "Rest where #. @."
}

fn turned(points: Int, side: Side) -> Int {
  if side == :left { -points } else { points }
}

fn facing_after(sentence: Str) -> Text { facings_in("{north} {sentence}").last() else "" }

test "Pip turns with a path just when a stretch parts that from the order" (
  subject: Subject,
  swerve: Swerve,
  its_side: Side,
  order: Order,
  side: Side,
) {
  for frame in Frame.all {
    sentence = frame.words
      .replace("#", "{subject.words} {swerve.words.replace("_", its_side.name)}")
      .replace("@", order.words.replace("_", side.name))
    points = turned(order.points, side)
      + if frame.is_apart { turned(swerve.points, its_side) } else { 0 }
    expect (sentence, facing_after(sentence)) == (sentence, Point.north.turned(points).letters)
  }
}

test "whose turn it is goes by the words around it" {
  (sentence, facing) = each(
    ("Where the lane turns east, go straight on.", "N"),
    ("Where the lane turns right, turn west. Continue west.", "W"),
    ("Where the two paths turn right, go straight on.", "N"),
    ("Where a track turns right, go straight on.", "N"),
    ("Go straight on through the wood, and when the lane turns right follow it.", "E"),
    ("Where the wood ends, the lane turns right and you go straight on.", "E"),
    ("When you reach the farm the lane turns right, so keep ahead.", "E"),
    ("Where there are two tracks turn right and go straight on.", "E"),
    ("Where the lane turns right, with a gate straight ahead, follow it.", "E"),
    ("Where the lane turns right after ten minutes, SO.", "N"),
    ("Go straight on through the gate where the lane turns right.", "N"),
    ("Where the wood ends, follow the lane, which turns right, and go straight on.", "E"),
    ("Where the wood ends follow the lane until it turns right and go straight on.", "E"),
    ("The lane turns right, so go straight on.", "E"),
  )
  expect notes_in("{north} {sentence}").is_empty() and facing_after(sentence) == facing
}

test "keeping to a side is walked just as following it is" (side: Side, has_hand: Bool) {
  way = "{side.name}{if has_hand { "-hand" } else { "" }}"
  for thing in ["edge", "side of the road", "bank", "verge", "field edge", "along the wall"] {
    for frame in [
      "_.", "_ for 500 m.", "At the bridge _ to the inn.", "Follow the lane. _ for 1 km.",
      "_. Follow the river for 1 km.", "Turn left and _. Head north.", "Walk 1 km and _.",
    ] {
      text = "Distance: 9 km. Start at 100 m. {north} {frame} Descend to 200 m."
      (kept, followed) =
        (text.replace("_", "keep to the {way} {thing}"), text.replace("_", "follow the bank"))
      expect (kept, legs_in(kept), facings_in(kept), notes_in(kept))
        == (kept, legs_in(followed), facings_in(followed), notes_in(followed))
    }
  }
}

test "keeping to a side bears only if no edge comes next" {
  (sentence, facing) = each(
    ("Keep left along the hedge.", "N"),
    ("Keep left.", "NW"),
    ("Keep to the left at the edge of the wood.", "NW"),
    ("Keep to the left-hand path.", "NW"),
    ("Keep to the left fork, river bank ahead.", "NW"),
    ("Bear left along the hedge.", "NW"),
    ("Keep to the left winding edge.", "?"),
  )
  expect facing_after(sentence) == facing
}

table SidePath | words: Str {
  track        | "a track"
  farm         | "a farm track"
  old          | "an old, stony bridleway"
  uphill       | "an uphill path"
  lane         | "a one-way street"
}

test "any path with “a” that goes to one side gets a doubt, and turns Pip no way" (
  path: SidePath,
  swerve: Swerve,
  side: Side,
) {
  goes = swerve.words.replace("_", side.name)
  going = "{["turning", "bearing", "forking", "veering"][Int(swerve) % 4]} {side.name}"
  for sentence in [
    "{path.words} {goes} here.",
    "Walk 500 m, where {path.words} also {goes}.",
    "There is {path.words} that {goes}.",
    "Reach {path.words}, which {goes}.",
    "At the gate {path.words} from the old farm {goes}.",
    "Here {path.words} leaves the lane and {goes}.",
    "Pass {path.words} {going}.",
    "Cross {path.words} {going} to the farm.",
  ] {
    notes = notes_in("{north} {sentence} Continue north.")
    expect (sentence, notes.size, notes.all(note => note.starts_with("doubt")))
      == (sentence, 1, true)
    expect facing_after(sentence) == "?"
  }
}

test "a turn is still Pip's own, though a path with “a” comes before it" (path: SidePath) {
  for frame in [
    "At _ turn left.",
    "Reach _, turning left.",
    "At _ the lane turns left.",
    "Follow _ until it turns left.",
    "Follow _ to the lane that turns left.",
    "Follow _ to the gate turning left.",
    "Cross _ and immediately left of the barn go on.",
    "At _ turn immediately left of the barn.",
  ] {
    sentence = frame.replace("_", path.words)
    expect (sentence, facing_after(sentence)) == (sentence, "W")
  }
}

test "what's immediately to one side doesn't turn Pip" (side: Side) {
  for frame in [
    "The church is _ of the path.",
    "The inn stands _.",
    "Pass the barn _ of the gate.",
  ] {
    words = "immediately {side.name}"
    expect notes_in("{north} {frame.replace("_", words)} Continue north.") == ["doubt:  > {words}"]
  }
}
