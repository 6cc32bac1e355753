fn meanings(title: Str) -> List<Text> {
  topic = topics.first_where(other => other.title == title) else panic("no such topic")
  topic.examples.map(example => gist(example).join(", "))
}

test "every example means what a reader would take it to" {
  expect meanings("Headings")
    == ["face north", "face south-east", "face north-north-west", "face west", "still west"]
  expect meanings("Turns") == [
    "turn left, face west",
    "bear right",
    "turn left",
    "turn sharp left",
    "turn right",
    "go straight on",
    "turn around, walk some way",
    "turn right",
    "turn left, turn left",
    "go straight on",
  ]
  expect meanings("Distances") == [
    "walk 800 m",
    "walk 1.2 km, turn right",
    "walk 0.5 mi",
    "walk 300 yd",
    "walk 2 km",
    "walk 1 km",
    "turn left, walk some way",
    "walk some way",
    "walk some way",
    "walk some way",
    "walk 1 km",
    "walk 500 m",
    "walk 2 km, turn left",
    "walk 2 km, walk 2 km, turn left",
    "walk 500 m, walk 500 m, turn left",
  ]
  expect meanings("Climbs and descents") == [
    "height 120 m",
    "up some way, height 400 m",
    "up 400 m",
    "walk 400 m, up some way",
    "up some way",
    "height 900 ft, down some way, height 650 ft",
    "walk 1 km, up 80 m",
    "height 540 m",
    "down some way, height 300 m",
    "walk 2 km, level",
  ]
  expect meanings("Totals") == [
    "whole walk 8 km", "whole walk 5 mi", "whole walk 6 mi", "so far 3 km", "so far 4 km",
    "all climbs 350 m", "all climbs 300 m",
  ]
  expect meanings("Scenery and remarks").all(meaning => meaning == "no change of course")
  expect meanings("What gets me lost")
    .all(meaning => meaning.ends_with("lose bearings") or meaning == not_understood)
}
