import ../reading/reader { read_sheet }
import ./walk { follow }

fn verdicts(text: Str) -> List<Verdict> {
  check_lengths(follow(read_sheet(text))).map(check => check.verdict)
}

test "the advertised length is checked wherever it's written" {
  expect verdicts("Distance: 5 km. Walk 2 km. Walk 2 km.") == [:too_short]
  expect verdicts("Walk 2 km. Walk 4 km. That's 5 km in total.") == [:too_long]
  expect verdicts("A 5 km walk. Walk 2 miles. Walk 1,800 m.") == [:adds_up]
  expect verdicts("Distance: 5 km.").is_empty()
}

test "a total isn't walked as a leg, and a leg isn't taken for the total" {
  out = "Distance: 3 km. Walk 2 km."
  so_far = each("You have walked for 2 km.", "Running total: 2 km.")
  expect verdicts("{out} {so_far} Walk 1 km.") == [:adds_up, :adds_up]
  expect verdicts("{out} Follow the lane for a total of 1 km.") == [:adds_up]
  expect verdicts("The walk covers a distance of 3 km. Walk 4 km.") == [:too_long]
}

test "a shortfall isn't certain while some of the way is unmeasured or unclear" {
  gap = each("Follow the lane to the inn.", "Dawdle a bit.")
  expect verdicts("Distance: 5 km. Walk 2 km. {gap}") == [:unsure]
}

test "a distance so far counts only the legs before it" {
  expect verdicts("Walk 2 km. You have now walked 2 km. Walk 3 km.") == [:adds_up]
  expect verdicts("Walk 2 km. You have now walked 5 km. Walk 3 km. Dawdle.") == [:too_short]
}

test "a distance so far isn't faulted for a leg that its sentence goes on to" {
  (sentence, verdict): (Str, Verdict) = each(
    ("You have now walked 2 km, so turn left and walk 1 km.", :adds_up),
    ("At the gate, 2 km from the start, turn left and walk 1 km.", :adds_up),
    ("Walk 1 km to the gate, 3 km from the start, then walk 4 km.", :adds_up),
    ("Reach the gate, 3 km from the start, after 1 km.", :adds_up),
    ("Reach the gate, 3 km from the start, after 1 km, then walk 4 km.", :adds_up),
    ("You have now walked 1 km, so turn left and walk 1 km.", :too_long),
    ("You have now walked 4 km, so turn left and walk 5 km.", :too_short),
  )
  expect verdicts("Walk 2 km. {sentence}") == [verdict]
}

test "the way to a distance so far isn't measured by a leg that comes after it" {
  onward = each("Walk 1 km.", "After 1 km turn left.", "Continue to the inn.", "Keep straight on.")
  expect verdicts("Walk 1 km. Follow the lane. You have now walked 2 km. {onward}") == [:unsure]
  expect verdicts("Follow the lane. Walk 1 km. You have now walked 2 km. {onward}") == [:too_short]
}
