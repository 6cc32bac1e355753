// Draws the ground between two heights, with and without a word on what each stretch of it does.
import ./helpers { notes_in }

table Stretch    | is_told: Bool | words: Str {
  measured       | false         | "Walk 1 km."
  to_a_place     | false         | "Follow the track to the summit."
  timed          | false         | "Walk for an hour."
  followed       | false         | "Follow the track."
  along          | false         | "Walk along the ridge."
  headed_through | false         | "Head north through the wood."
  turn_to_place  | false         | "Turn left to the church."
  winding        | false         | "The path zigzags."
  before_turn    | false         | "After a further 300 m turn right."
  field          | false         | "Cross the field."
  down_the_lane  | false         | "Walk down the lane."
  slope_then_way | false         | "Descend through the wood. Follow the track for 2 km."
  late_slope     | false         | "Walk 1 km and descend 5 m."
  before_slope   | false         | "Walk for 1 km before descending 5 m."
  place_first    | false         | "Follow the track to the summit before dropping 5 m."
  level_crossing | false         | "Walk 1 km over a level crossing."
  flat_place     | false         | "Walk 1 km to the broad flat summit."
  flat_sight     | false         | "Walk 1 km, passing a flat rock."
  past_flat      | false         | "Walk 1 km past a big flat rock."
  towards_flat   | false         | "Walk 1 km towards the flat summit."
  from_flat      | false         | "From the flat summit walk 1 km."
  level_twice    | true          | "Follow the level track for 1 km to the level crossing."
  levels_at_end  | false         | "Walk 1 km until the path levels out."
  levels_after   | false         | "The path levels out after a further 700 m."
  level          | true          | "Follow the level track for 2 km."
  flat           | true          | "Follow the flat towpath to the inn."
  on_the_level   | true          | "Walk 1 km to the inn on level ground."
  level_first    | true          | "The ground is flat. Walk 1 km."
  level_followed | true          | "Follow the level lane. After 800 m turn left."
  levels_out     | true          | "The path levels out for 1 km."
  downhill       | true          | "Walk downhill for 1 km."
  down_first     | true          | "Descend steeply. After 900 m reach the ford."
  climb          | true          | "Climb 5 m to the barn."
  stile          | true          | "Cross the stile."
  view           | true          | "Enjoy the view."
}

type Stretches = List<Stretch> where it.size <= 6

test "two heights contradict each other just when all the ground between them is told" (
  earlier: Stretches,
  between: Stretches,
) {
  (ending, marks) = each(
    ("Descend to the tarn at 300 m.", "Descend"),
    ("Climb 50 m to the cairn at 300 m.", "Climb 50 m|50 m"),
  )
  text = "{earlier.map(stretch => stretch.words).join(" ")} Reach the gate at 100 m. "
    + "{between.map(stretch => stretch.words).join(" ")} {ending}"
  is_told = between.all(stretch => stretch.is_told)
  expect notes_in(text).last()
    == if is_told { "height: 100 m > {marks}|300 m" } else { "doubt: 100 m > 300 m" }
}

test "each stretch tells the ground or doesn't, even alone" {
  for stretch in Stretch.all {
    expect notes_in("Start at 100 m. {stretch.words} Descend to 300 m.").last()
      == if stretch.is_told { "height: 100 m > Descend|300 m" } else { "doubt: 100 m > 300 m" }
  }
}
