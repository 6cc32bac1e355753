// What a signpost says isn't a direction.
import ./helpers { found_in, route_in }
import ./report { check }

const signed =
  "Distance: 5 km\nHead north for 3 km. Turn left, signed \"Otley 2 km\", and walk 2 km."

test "a sign's distance isn't walked" {
  expect found_in(signed).is_empty()
  too_long = signed.replace("5 km", "7 km")
  expect found_in(too_long) == ["length: 7 km > 2 km"]
  expect check(too_long).notes[0].wording.title == "The legs fall 2 km short"
}

test "with no quotation marks it gets a doubt, and nothing is faulted" {
  expect found_in(signed.replace("\"", "")) == ["doubt: 5 km > 3 km", "doubt:  > 2 km"]
}
