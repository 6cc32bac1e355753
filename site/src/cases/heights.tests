// Heights, and the slopes that they're judged against.
import ./helpers { blamed, notes_in, reading, wording_of }

test "a descent that ends higher gives both heights" {
  text = "Start at 200 m. Climb 20 m. Descend to 300 m."
  expect notes_in(text) == ["height: 200 m > Descend|300 m"]
  expect wording_of(text)
    == "This descent ends higher than it began. I was at 220 m before “Descend”. "
      + "But “300 m” is 80 m higher. Is one of the heights wrong, or is this really a climb?"
}

test "a miscounted climb shows its working" {
  expect wording_of("Start at 200 ft. Climb 100 ft to 450 ft.")
    == "This climb doesn’t add up. "
      + "From 200 ft I went up 100 ft, which makes 300 ft. But this says “450 ft”. "
      + "One of those figures is out by 150 ft."
}

test "a height that's “about” so much may be 20 m further out" {
  descent = "Start at 300 m. Descend to the tarn at about 320 m."
  expect notes_in(descent).is_empty()
  expect notes_in(descent.replace("320", "321")) == ["height: 300 m > Descend|about 321 m"]
  climb = "Start at about 100 m. Climb 250 m to the summit at about 400 m."
  expect notes_in(climb).is_empty()
  expect notes_in(climb.replace("250", "249"))
    == ["height: about 100 m > Climb 249 m|249 m|about 400 m"]
}

test "a height is judged against the slope that leads to it" {
  (rest, words) = each(
    ("Descend to 300 m.", "300 m"),
    ("Descend to 300 ft.", ""),
    ("Descend for 1 km. The path levels out. The farm is at 250 m.", ""),
    ("Descend for 1 km. The ford is at 250 m above sea level.", "250 m"),
    ("Descend steeply. After 1 km reach the ford at 250 m.", "250 m"),
    ("Descend for 1 km. The ford is at 250 m.", "250 m"),
    ("Descend for 1 km. Walk 3 km to the farm at 250 m.", ""),
    ("Climb through the wood. Descend to 300 m.", ""),
    ("Dawdle a bit. Descend to 300 m.", ""),
    ("Retrace your steps for 1 km and descend to 300 m.", ""),
    ("Retrace your steps downhill to 300 m.", "300 m"),
    ("Climb 100 m to the summit at 450 m.", "450 m"),
  )
  expect blamed("Start at 200 m. {rest}") == words
}

test "to climb down is to descend" {
  expect blamed("Start at 400 m. Climb down 100 m to the ledge at 300 m.") == ""
  expect blamed("Start at 400 m. Climb down to the ledge at 500 m.") == "500 m"
}

test "a slope with a distance of its own isn't spent on the leg before it" {
  (rest, words) = each(
    ("Walk for 500 m and descend for 300 m to the barn at 250 m.", "250 m?"),
    ("Walk downhill for 500 m and descend to the barn at 250 m.", "250 m"),
    ("Walk for 500 m and climb 20 m for 300 m to the barn at 250 m.", "250 m?"),
    ("Walk for 500 m, descending, and after 300 m reach the barn at 250 m.", ""),
    ("Descend for 500 m and after 300 m reach the barn at 250 m.", ""),
  )
  expect blamed("Start at 200 m. {rest}") == words
}

test "heights are tied to the right end of their slope" {
  (text, moves) = each(
    ("Descend from the top at 500 m to the col at 300 m.", "from 500 m down at 300 m"),
    ("Drop from 500 m to 300 m.", "from 500 m down at 300 m"),
    ("At 500 m, descend to 300 m.", "at 500 m, down at 300 m"),
    ("Climb uphill for 1 km, gaining 80 m.", "1 km up by 80 m"),
    ("Climb 80 m to the summit (540 m).", "up by 80 m at 540 m"),
    ("Climb to 300 m and climb another 50 m.", "up at 300 m, up by 50 m"),
  )
  expect reading(text) == moves
}

test "a slope is read once, the right way and by its amount, however its words combine" {
  (verb, adverb, way) = each(
    ("climb", "", "up"),
    ("climb", "up", "up"),
    ("climbing", "uphill", "up"),
    ("ascend", "", "up"),
    ("climb", "down", "down"),
    ("climbs", "downhill", "down"),
    ("climbing", "down", "down"),
    ("descending", "", "down"),
    ("drop", "down", "down"),
  )
  manner = each("", "steeply")
  expect reading("{verb} {manner} {adverb} to 90 m.") == "{way} at 90 m"
  for lead in ["", "by", "another", "a further"] {
    expect reading("{verb} {manner} {adverb} {lead} 40 m to 90 m.") == "{way} by 40 m at 90 m"
  }
}
