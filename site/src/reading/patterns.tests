import ./tokens { tokenize }

fn found(pattern: Str, text: Str) -> Match? {
  match_start(compile(pattern), tokenize(text), ["turn"])
}

expect found("[turn go] sharp? SIDE", "Go left now")?.size == 2
expect found("[turn go] sharp? SIDE", "Turn sharp right")?.is_left == false
expect found("[turn go] sharp? SIDE", "Turn sharp") is none
expect found("to HEIGHT", "to 300 m")?.length?.words.start == 3
expect found("to HEIGHT", "to 3 km") is none
expect found("DEGREES", "350")?.point == :north
expect found("DEGREES", "361") is none

test "a point is read however it's spelled" {
  text = each("north-east", "North East", "northeastwards", "north-easterly", "NE")
  expect found("POINT END", text)?.point == :north_east
}

test "every point reads back from its name and its letters" (point: Point) {
  expect found("POINT", each(point.label, point.letters))?.point == point
}

test "the name of a place isn't a heading" {
  expect found("POINT END", "West Wycombe") is none
  expect found("POINT END", "west along the lane")?.size == 1
}

test "a gap passes over scenery, but not over an instruction or a figure" {
  expect found("pass … SIDE", "Pass the old barn on your left")?.size == 7
  expect found("pass … SIDE", each("Pass the barn turn left", "Pass 3 barns on your left")) is none
}

test "a piece can say what mustn't come next, and takes no words" {
  expect found("to ![go see] !HEIGHT", each("to the inn", "to"))?.size == 1
  expect found("to ![go see] !HEIGHT", each("to see the inn", "to 300 m")) is none
}

test "up to three words may describe a noun" {
  fitting = each("", "old", "low, old and mossy", "low broken-down dry-stone", "2nd")
  expect found("the ~down wall", "the {fitting} wall") is not none
  unfitting = each("low old dry stone", "way down", "hill and", "hill,", "(old)", "two mile")
  expect found("the ~down wall", "the {unfitting} wall") is none
}
