// Retraced steps, which turn Pip around only if the way out was one straight line.
import ../report/report { check }
import ../rules/compass { Point }
import ./helpers { blamed, legs_in, notes_in, report_on, titles_in }

test "turning around to retrace your steps is one turn" {
  expect legs_in("Go north for 2 km. Turn around and retrace your steps.") == "N 2 km, S ?"
  expect blamed("Go north for 2 km. Turn around and retrace your steps south.") == ""
}

test "turning around and retracing your steps is one turn, even with a stop between them" {
  link = each(". ", ", then ")
  expect blamed("Go north for 2 km. Turn around{link}retrace your steps south.") == ""
}

test "steps that are retraced round a corner lose Pip, but not those along a straight line" {
  expect notes_in(
    "Head north for 1 km. Turn right and walk 1 km. Retrace your steps for 2 km. Turn left and go east."
  ) == ["doubt:  > Retrace your steps"]
  expect notes_in(
    "Head north for 1 km. Turn around. Retrace your steps for 1 km. Turn left and go west."
  ) == ["turn: Head north > Turn left|go west"]
}

test "retracing winds just when the walk before it wasn't one straight line" {
  (out, is_straight) = each(
    ("Head north for 1 km. Go straight on to the inn. Continue north for 2 km.", true),
    ("Face east. Turn left and walk 1 km. Cross the stile. Head north for 2 km.", true),
    ("Face east. Turn left. Go north for 1 km.", true),
    ("Walk 1 km. Continue north for 2 km.", true),
    ("Walk 1 km. Head north for 2 km.", false),
    ("Head north-east for 1 km. Continue north for 2 km.", false),
    ("Head east. Turn left and walk 1 km.", false),
    ("Face south. Turn left. Turn left and walk 1 km.", false),
    ("Head north for 1 km. Turn left for 20 m. Turn right for 1 km.", false),
    ("Head south for 1 km. Turn around and walk 500 m.", false),
    ("Head south for 1 km. Retrace your steps for 500 m.", false),
    ("Head north for 1 km. The path winds. Head north for 2 km.", false),
    ("Head north for 1 km. Note: the path winds. Head north for 2 km.", false),
    ("Head north for 1 km. Join the lane. Head north for 2 km.", false),
    ("Dawdle a bit. Head north for 2 km.", false),
  )
  back = each("Retrace", "Turn around and retrace", "Turn around. Retrace")
  text = "{out} {back} your steps for 1 km. Turn left and go west."
  last = check(text).notes.last()?.words.quote(text).lower_ascii()
  expect last == if is_straight { "go west" } else { "retrace your steps" }
}

test "whether retraced steps follow one straight line goes by the chosen way" {
  (start, out, is_straight) = each(
    (Point.north, "Walk 1 km. Head north for 2 km.", true),
    (Point.east, "Walk 1 km. Head north for 2 km.", false),
    (Point.north, "Walk 1 km. Continue north for 2 km.", true),
    (Point.east, "Walk 1 km. Continue north for 2 km.", false),
    (Point.east, "Turn left and walk 1 km. Head north for 2 km.", true),
    (Point.east, "Head north for 2 km.", true),
    (Point.north, "Join the lane for 1 km. Head north for 2 km.", false),
  )
  text = "{out} Retrace your steps for 1 km. Turn left and go west."
  last = report_on(text, start: start).notes.last()?.words.quote(text)
  expect last == if is_straight { "go west" } else { "Retrace your steps" }
}

test "retraced steps are unmeasured until they're given a distance" {
  out = "Distance: 6 km. Head north for 1 km. Bear right and walk 2 km to the beacon."
  expect titles_in("{out} Retrace your steps to the car park.")
    == ["I can’t account for 3 km", "I’ve lost my bearings"]
  expect titles_in("{out} Retrace your steps for 3 km to the car park.")
    == ["I’ve lost my bearings"]
}

test "steps that are retraced from a summit don't stay at its height" {
  text = "Start at 100 m. Head north and climb to the summit at 500 m. "
    + "Retrace your steps to the car park. Climb to the church at 150 m."
  expect titles_in(text).is_empty()
}
