import ../reading/reader { read_sheet }
import ./walk { follow }

fn verdicts(text: Str) -> List<Verdict> {
  check_lengths(follow(read_sheet(text))).map(check => check.verdict)
}

fn understated(text: Str) -> List<Int> {
  check_ascents(follow(read_sheet(text))).map(clash => clash.climbed / metre)
}

test "the advertised length is checked wherever it's written" {
  expect verdicts("Distance: 5 km. Walk 2 km. Walk 2 km.") == [:too_short]
  expect verdicts("Walk 2 km. Walk 4 km. That's 5 km in total.") == [:too_long]
  expect verdicts("A 5 km walk. Walk 2 miles. Walk 1,800 m.") == [:adds_up]
  expect verdicts("Distance: 5 km.").is_empty()
}

test "a total isn't walked as a leg, and a leg isn't taken for the total" {
  out = "Distance: 3 km. Walk 2 km."
  so_far = each("You have walked for 2 km.", "Running total: 2 km.")
  expect verdicts("{out} {so_far} Walk 1 km.") == [:adds_up, :adds_up]
  expect verdicts("{out} Follow the lane for a total of 1 km.") == [:adds_up]
  expect verdicts("The walk covers a distance of 3 km. Walk 4 km.") == [:too_long]
  expect understated("Ascent 100 m. Climb 300 m.") == [300]
}

test "a shortfall isn't certain while some of the way is unmeasured or unclear" {
  gap = each("Follow the lane to the inn.", "Dawdle a bit.")
  expect verdicts("Distance: 5 km. Walk 2 km. {gap}") == [:unsure]
}

test "a distance so far counts only the legs before it" {
  expect verdicts("Walk 2 km. You have now walked 2 km. Walk 3 km.") == [:adds_up]
  expect verdicts("Walk 2 km. You have now walked 5 km. Walk 3 km. Dawdle.") == [:too_short]
}

test "a distance so far isn't faulted for a leg that its sentence goes on to" {
  (sentence, verdict): (Str, Verdict) = each(
    ("You have now walked 2 km, so turn left and walk 1 km.", :adds_up),
    ("At the gate, 2 km from the start, turn left and walk 1 km.", :adds_up),
    ("Walk 1 km to the gate, 3 km from the start, then walk 4 km.", :adds_up),
    ("Reach the gate, 3 km from the start, after 1 km.", :adds_up),
    ("Reach the gate, 3 km from the start, after 1 km, then walk 4 km.", :adds_up),
    ("You have now walked 1 km, so turn left and walk 1 km.", :too_long),
    ("You have now walked 4 km, so turn left and walk 5 km.", :too_short),
  )
  expect verdicts("Walk 2 km. {sentence}") == [verdict]
}

test "the way to a distance so far isn't measured by a leg that comes after it" {
  onward = each("Walk 1 km.", "After 1 km turn left.", "Continue to the inn.", "Keep straight on.")
  expect verdicts("Walk 1 km. Follow the lane. You have now walked 2 km. {onward}") == [:unsure]
  expect verdicts("Follow the lane. Walk 1 km. You have now walked 2 km. {onward}") == [:too_short]
}

test "an ascent is faulted only for being less than the climbs" {
  climbs = "Start at 100 m. Climb to 300 m. Descend to 200 m. Climb 150 m."
  expect understated("Ascent: 200 m. {climbs}") == [350]
  expect understated("Ascent: {each(350, 900)} m. {climbs}").is_empty()
  expect understated("Ascent: 100 m. Climb 80 m. Descend 30 m. Climb 70 m.") == [150]
  expect understated("Ascent: 200 m. {climbs} Descend to 900 m.").is_empty()
}

test "any ascent may be exceeded by 10% plus 10 m, and no more" (ascent: u16) {
  most = Int(ascent) + ascent / 10 + 10
  climb = each("Climb _ m.", "Start at 0 m. Climb to _ m.")
  expect understated("Ascent: {ascent} m. {climb.replace("_", "{most}")}").is_empty()
  expect understated("Ascent: {ascent} m. {climb.replace("_", "{most + 1}")}") == [most + 1]
}

test "a doubt about a height doesn't excuse the ascent" {
  expect understated("Ascent: 50 m. Start at 100 m. Walk 1 km. Descend to 300 m.") == [200]
}

test "a summit counts toward the ascent, though another height comes before the next leg" {
  text = "Ascent: 100 m. Start at 100 m. Climb to the summit (500 m). Reach the inn at 120 m."
  expect understated(text) == [400]
}

test "the heights that a sheet opens with aren't climbed" {
  range = "Least height 100 m. Greatest height 500 m."
  expect understated("Ascent: 400 m. {range} Start at 100 m. Climb to 500 m.").is_empty()
}
