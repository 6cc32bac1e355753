// What the ground does between two heights, with and without a word on each stretch of it.
import ../report/report { check }
import ./helpers { notes_in, titles_in, wording_of }
import ./winding { forms_of }

table Stretch    | is_told: Bool | words: Str {
  measured       | false         | "Walk 1 km."
  to_a_place     | false         | "Follow the track to the summit."
  timed          | false         | "Walk for an hour."
  followed       | false         | "Follow the track."
  along          | false         | "Walk along the ridge."
  headed_through | false         | "Head north through the wood."
  turn_to_place  | false         | "Turn left to the church."
  winding        | false         | "The path zigzags."
  before_turn    | false         | "After a further 300 m turn right."
  field          | false         | "Cross the field."
  down_the_lane  | false         | "Walk down the lane."
  slope_then_way | false         | "Descend through the wood. Follow the track for 2 km."
  late_slope     | false         | "Walk 1 km and descend 5 m."
  before_slope   | false         | "Walk for 1 km before descending 5 m."
  place_first    | false         | "Follow the track to the summit before dropping 5 m."
  level_crossing | false         | "Walk 1 km over a level crossing."
  flat_place     | false         | "Walk 1 km to the broad flat summit."
  flat_sight     | false         | "Walk 1 km, passing a flat rock."
  past_flat      | false         | "Walk 1 km past a big flat rock."
  towards_flat   | false         | "Walk 1 km towards the flat summit."
  from_flat      | false         | "From the flat summit walk 1 km."
  level_twice    | true          | "Follow the level track for 1 km to the level crossing."
  levels_at_end  | false         | "Walk 1 km until the path levels out."
  levels_after   | false         | "The path levels out after a further 700 m."
  level          | true          | "Follow the level track for 2 km."
  flat           | true          | "Follow the flat towpath to the inn."
  on_the_level   | true          | "Walk 1 km to the inn on level ground."
  level_first    | true          | "The ground is flat. Walk 1 km."
  level_followed | true          | "Follow the level lane. After 800 m turn left."
  levels_out     | true          | "The path levels out for 1 km."
  downhill       | true          | "Walk downhill for 1 km."
  down_first     | true          | "Descend steeply. After 900 m reach the ford."
  climb          | true          | "Climb 5 m to the barn."
  stile          | true          | "Cross the stile."
  view           | true          | "Enjoy the view."
}

type Stretches = List<Stretch> where it.size <= 6

test "two heights contradict each other just when all the ground between them is told" (
  earlier: Stretches,
  between: Stretches,
) {
  (ending, marks) = each(
    ("Descend to the tarn at 300 m.", "Descend"),
    ("Climb 50 m to the cairn at 300 m.", "Climb 50 m|50 m"),
  )
  text = "{earlier.map(stretch => stretch.words).join(" ")} Reach the gate at 100 m. "
    + "{between.map(stretch => stretch.words).join(" ")} {ending}"
  is_told = between.all(stretch => stretch.is_told)
  expect notes_in(text).last()
    == if is_told { "height: 100 m > {marks}|300 m" } else { "doubt: 100 m > 300 m" }
}

test "each stretch tells the ground or doesn't, even alone" {
  for stretch in Stretch.all {
    expect notes_in("Start at 100 m. {stretch.words} Descend to 300 m.").last()
      == if stretch.is_told { "height: 100 m > Descend|300 m" } else { "doubt: 100 m > 300 m" }
  }
}

fn to_the_tarn(way: Str, height: Int = 300) -> Text {
  "Start at 100 m. {way} Descend to the tarn at {height} m."
}

test "heights that disagree across ground with no slope are only a doubt" {
  way = "Follow the track for 2 km to the summit."
  expect notes_in(to_the_tarn(way)) == ["doubt: 100 m > 300 m"]
  expect wording_of(to_the_tarn(way)).contains("the ground between may rise or fall")
  expect notes_in(to_the_tarn(way, height: 50)).is_empty()
  expect notes_in(to_the_tarn("Follow the level track for 2 km."))
    == ["height: 100 m > Descend|300 m"]
  expect notes_in(to_the_tarn("Follow the track for 2 km to the summit at 250 m. Cross the stile."))
    == ["height: 250 m > Descend|300 m"]
}

test "a doubt about a height costs no bearings" {
  expect notes_in("{to_the_tarn("Head north for 2 km.")} Turn left and go east.")
    == ["doubt: 100 m > 300 m", "turn: Head north > Turn left|go east"]
}

test "there's no slope in “down the lane”, “end up” or “climb two stiles”" {
  sentence = each(
    "Walk down the lane for 1 km to the church, at 130 m.",
    "You end up at the church, at 70 m.",
    "Climb two stiles and continue to the church, at 70 m.",
  )
  expect titles_in("Start at 100 m. {sentence}").is_empty()
}

test "“down” a bridleway is a descent, though “down” a street isn't" {
  text = "Start at 100 m. Walk down the bridleway for 1 km to the church, at 130 m."
  expect notes_in(text) == ["height: 100 m > down|130 m"]
  expect notes_in(text.replace("bridleway", "street")).is_empty()
}

fn slopes_in(text: Str) -> Text {
  check(text).walk.moves().filter_map(move => move.change?.slope.value.name).join(" ")
}

test "“up” or “down” a road is a stretch like any other, with no slope" {
  road = each(
    "the lane",
    "a quiet road",
    "the High Street",
    "Mill Lane",
    "Cross Street",
    "the old winding road",
    "High St",
  )
  frame = each(
    "Walk _ for 1 km.",
    "Walk 1 km _ to the inn.",
    "Turn left _ to the inn.",
    "Go east _.",
    "Cross the stile, then walk back _.",
  )
  plain = check("Face north. {frame.replace("_", "along {road}")}")
  for way in ["up", "down", "up and down"] {
    text = "Face north. {frame.replace("_", "{way} {road}")}"
    expect slopes_in(text) == "" and check(text).verdict() == plain.verdict()
    expect check(text).walk.walker.legs.map(leg => (leg.heading, leg.distance))
      == plain.walk.walker.legs.map(leg => (leg.heading, leg.distance))
  }
}

test "a road may still be said to slope, and so may the way to one" {
  (sentence, slope) = each(
    ("Climb up the lane.", "up"),
    ("Climb down the lane.", "down"),
    ("Descend the road.", "down"),
    ("Walk downhill on the lane.", "down"),
    ("Walk down the lane, climbing at the end.", "up"),
    ("Walk down to the lane.", "down"),
    ("Walk up the hill to the road.", "up"),
    ("Walk up the 1st field and join road.", "up"),
    ("Walk up St. Catherine's Hill.", "up"),
  )
  expect slopes_in(sentence) == slope
}

test "no form of “end up” is a slope" {
  for verb in forms_of("end") {
    expect notes_in("Start at 100 m. The path {verb} up at the ford, at 70 m.").is_empty()
  }
}
