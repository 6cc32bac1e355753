import ../report/report { check }
import ../rules/lengths { metre }
import ../rules/sums { check_ascents }
import ./sketch { lay_out }

table Arrival | words: Str {
  measured    | "Walk 1 km to the barn at"
  unmeasured  | "Follow the lane to the barn at"
  reached     | "Reach the barn at"
  left        | "Set off from the barn at"
}

test "every height along the way is in the profile and the ascent, however it's reached" (
  stops: List<(Arrival, u8)>,
) {
  var text = "Ascent: 0 m. Start at 0 m. Climb to 20 m.", last = 20, highest = 20, climbed = 20
  for (arrival, height) in stops {
    text.add(" {arrival.words} {height} m.")
    climbed += max(0, Int(height) - last)
    (last, highest) = (Int(height), max(highest, Int(height)))
  }

  walk = check(text).walk
  expect profile_of(lay_out(walk.walker.legs), walk.walker.heights)?.highest == highest * metre
  expect check_ascents(walk).map(clash => clash.climbed) == [climbed * metre]
}
