// The advertised ascent, and Pip's count of the climbing.
import ../reading/reader { read_sheet }
import ../rules/lengths { metre }
import ../rules/sums { check_ascents }
import ../rules/walk { follow }
import ./helpers { notes_in, reading, titles_in }

fn understated(text: Str) -> List<Int> {
  check_ascents(follow(read_sheet(text))).map(clash => clash.climbed / metre)
}

expect understated("Ascent 100 m. Climb 300 m.") == [300]
expect notes_in("Ascent: 50 m. Climb 90 m.") == ["height: 50 m > 50 m|90 m"]

test "an ascent is faulted only for being less than the climbs" {
  climbs = "Start at 100 m. Climb to 300 m. Descend to 200 m. Climb 150 m."
  expect understated("Ascent: 200 m. {climbs}") == [350]
  expect understated("Ascent: {each(350, 900)} m. {climbs}").is_empty()
  expect understated("Ascent: 100 m. Climb 80 m. Descend 30 m. Climb 70 m.") == [150]
  expect understated("Ascent: 200 m. {climbs} Descend to 900 m.").is_empty()
}

test "any ascent may be exceeded by 10% plus 10 m, and no more" (ascent: u16) {
  most = Int(ascent) + ascent / 10 + 10
  climb = each("Climb _ m.", "Start at 0 m. Climb to _ m.")
  expect understated("Ascent: {ascent} m. {climb.replace("_", "{most}")}").is_empty()
  expect understated("Ascent: {ascent} m. {climb.replace("_", "{most + 1}")}") == [most + 1]
}

test "an ascent is faulted when the climbing is over 10% plus 10 m more" {
  text = "Ascent: 300 m. Start at 100 m. Climb to the summit at 441 m."
  expect titles_in(text) == ["There’s more climbing than advertised"]
  expect titles_in(text.replace("441", "440")).is_empty()
}

test "a doubt about a height doesn't excuse the ascent" {
  expect understated("Ascent: 50 m. Start at 100 m. Walk 1 km. Descend to 300 m.") == [200]
}

test "a summit counts toward the ascent, though another height comes before the next leg" {
  text = "Ascent: 100 m. Start at 100 m. Climb to the summit (500 m). Reach the inn at 120 m."
  expect understated(text) == [400]
}

test "the heights that a sheet opens with aren't climbed" {
  range = "Least height 100 m. Greatest height 500 m."
  expect understated("Ascent: 400 m. {range} Start at 100 m. Climb to 500 m.").is_empty()
}

test "a walk that “has” so much ascent advertises it" {
  text = "The walk has 100 m of ascent. Start at 100 m. Climb for 1 km to the top at 200 m."
  expect titles_in(text).is_empty()
  expect titles_in(text.replace("100 m of", "50 m of")) == ["There’s more climbing than advertised"]
}

test "what the outing has is advertised, and never climbed" {
  (subject, length) = each(
    ("The walk", ""),
    ("This route", ""),
    ("The whole circuit", ""),
    ("This easy circular walk", ""),
    ("This 5 km walk", "whole_walk 5 km, "),
    ("The walk is 5 km long and", "whole_walk 5 km, "),
  )
  verb = each("has", "involves", "includes")
  amounts = [
    "300 m of ascent",
    "about 300 m of climbing",
    "a total of 300 m of ascent",
    "an ascent of 300 m",
    "a total ascent of 300 m",
    "300 m of ascent and descent",
    "300 m of ascent and 200 m of descent",
  ]
  for amount in amounts {
    expect reading("{subject} {verb} {amount}.") == "{length}ascent 300 m"
  }

  expect reading("{subject} {verb} 300 m of descent.") == length.trim_suffix(", ")
}

expect reading("The next section has 90 m of ascent.") == "up by 90 m"
expect reading("Walk 2 km with 90 m of ascent.") == "2 km up by 90 m"
expect reading("Walk 2 km (ascent 90 m).") == "2 km up by 90 m"
