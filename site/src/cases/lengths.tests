// The advertised length and the distances so far, and the legs that have to add up to them.
import ../reading/reader { read_sheet }
import ../report/report { check }
import ../rules/lengths { Unit }
import ../rules/sums { check_lengths }
import ../rules/tally { Verdict }
import ../rules/walk { follow }
import ./helpers { notes_in, reading, titles_in, wording_of }

test "a wrong total shows its sum, and cites whichever came first" {
  text = "Distance: 5 km. Walk 2 km. Walk 800 m."
  expect notes_in(text) == ["length: 5 km > 5 km|800 m"]
  expect wording_of(text)
    == "The legs fall 2.2 km short. I walked 2 km + 800 m, which makes 2.8 km. "
      + "But the sheet says “5 km”. Is a leg missing, or the total too large?"
  expect notes_in("Walk 2 km. Walk 800 m. Total: 2 km.") == ["length: 800 m > 2 km"]
}

fn verdicts(text: Str) -> List<Verdict> {
  check_lengths(follow(read_sheet(text))).map(check => check.verdict)
}

test "the advertised length is checked wherever it's written" {
  expect verdicts("Distance: 5 km. Walk 2 km. Walk 2 km.") == [:too_short]
  expect verdicts("Walk 2 km. Walk 4 km. That's 5 km in total.") == [:too_long]
  expect verdicts("A 5 km walk. Walk 2 miles. Walk 1,800 m.") == [:adds_up]
  expect verdicts("Distance: 5 km.").is_empty()
}

test "a total isn't walked as a leg, and a leg isn't taken for the total" {
  out = "Distance: 3 km. Walk 2 km."
  so_far = each("You have walked for 2 km.", "Running total: 2 km.")
  expect verdicts("{out} {so_far} Walk 1 km.") == [:adds_up, :adds_up]
  expect verdicts("{out} Follow the lane for a total of 1 km.") == [:adds_up]
  expect verdicts("The walk covers a distance of 3 km. Walk 4 km.") == [:too_long]
}

test "a shortfall isn't certain while some of the way is unmeasured or unclear" {
  gap = each("Follow the lane to the inn.", "Dawdle a bit.")
  expect verdicts("Distance: 5 km. Walk 2 km. {gap}") == [:unsure]
}

test "a shortfall that unmeasured legs might make up is only a doubt" {
  text = "Distance: 5 km. Walk 2 km. Follow the lane to the inn."
  expect check(text).verdict() == "No contradictions found, and 1 doubt."
  expect titles_in(text) == ["I can’t account for 3 km"]
}

test "no part of a distance is dropped" {
  leg = each("Walk another mile. Walk 1320 yards.", "Walk for a mile and three quarters.")
  expect titles_in("Distance: 2.75 miles. Go north for 1 mile. {leg}").is_empty()
}

test "a fraction counts whether it comes before its unit or after it" {
  (words, figure) = each(("a quarter", "25"), ("a half", "5"), ("three quarters", "75"))
  for unit in ["mi", "km"] {
    expect reading("Walk two and {words} {unit}.") == "2.{figure} {unit}"
    expect reading("Walk two {unit} and {words}.") == "2.{figure} {unit}"
    expect reading("Walk two {unit} and {words} of a {unit} later turn left.")
      == "2 {unit}, 0.{figure} {unit}, left"
  }
}

test "a word for a mile or a kilometre is either walked or puzzled over" {
  unit = each(Unit.miles, Unit.kilometres)
  for spelling in unit.spellings.words() {
    for lead in ["a", "another", "a further"] {
      expect reading("After {lead} {spelling} turn left.") == "{unit.write(unit.ticks)}, left"
    }

    for lead in ["the next", "a good", "a couple of"] {
      expect reading("After {lead} {spelling} turn left.") == "?{spelling}"
    }
  }
}

test "what a figure sums up depends on its verb, and not on the words that lead to it" {
  lead = each("", "a total of", "a distance of", "a total distance of", "a length of")
  (start, role) = each(
    ("Follow the lane for", ""),
    ("Walk", ""),
    ("After", ""),
    ("You have now walked", "so_far "),
    ("You've walked for", "so_far "),
    ("The walk covers", "whole_walk "),
    ("This route is", "whole_walk "),
  )
  expect reading("{start} {lead} 2 km.") == "{role}2 km"
}

test "a label's figure is never walked, whatever comes between them" {
  (label, moves) = each(
    ("Distance", "whole_walk 900 m"),
    ("Running total", "so_far 900 m"),
    ("Distance so far", "so_far 900 m"),
    ("Ascent", "ascent 900 m"),
    ("Total ascent", "ascent 900 m"),
    ("Height gain", "ascent 900 m"),
    ("Total elevation gain", "ascent 900 m"),
    ("Descent", ""),
    ("Total descent", ""),
  )
  expect reading("{label}{each("", ":", " -", " =")} 900 m") == moves
}

test "a distance so far counts only the legs before it" {
  expect verdicts("Walk 2 km. You have now walked 2 km. Walk 3 km.") == [:adds_up]
  expect verdicts("Walk 2 km. You have now walked 5 km. Walk 3 km. Dawdle.") == [:too_short]
}

test "a distance so far isn't faulted for a leg that its sentence goes on to" {
  (sentence, verdict): (Str, Verdict) = each(
    ("You have now walked 2 km, so turn left and walk 1 km.", :adds_up),
    ("At the gate, 2 km from the start, turn left and walk 1 km.", :adds_up),
    ("Walk 1 km to the gate, 3 km from the start, then walk 4 km.", :adds_up),
    ("Reach the gate, 3 km from the start, after 1 km.", :adds_up),
    ("Reach the gate, 3 km from the start, after 1 km, then walk 4 km.", :adds_up),
    ("You have now walked 1 km, so turn left and walk 1 km.", :too_long),
    ("You have now walked 4 km, so turn left and walk 5 km.", :too_short),
  )
  expect verdicts("Walk 2 km. {sentence}") == [verdict]
}

test "the way to a distance so far isn't measured by a leg that comes after it" {
  onward = each("Walk 1 km.", "After 1 km turn left.", "Continue to the inn.", "Keep straight on.")
  expect verdicts("Walk 1 km. Follow the lane. You have now walked 2 km. {onward}") == [:unsure]
  expect verdicts("Follow the lane. Walk 1 km. You have now walked 2 km. {onward}") == [:too_short]
}
