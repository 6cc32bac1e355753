import ../cases/helpers { reading }

test "moves come in the order that they're walked" {
  (text, moves) = each(
    ("Walk 500 m north.", "N 500 m"),
    ("Walk 500 m and head north.", "500 m, N"),
    ("After 200 m turn left and go east for 1 km.", "200 m, left E 1 km"),
    ("Turn left after 200 m and go east for 1 km.", "200 m, left E 1 km"),
    ("Turn left and after 200 m turn right.", "left 200 m, right"),
    ("Turn left through the gate and go east.", "left E"),
    ("Walk north on a sinuous path.", "N winds"),
    ("Turn left, then right.", "left, right"),
    ("Head north after 200 m.", "200 m, N"),
    ("Heading north, bear right.", "N, half_right"),
    ("Walk 500 m north and 300 m east.", "N 500 m, E 300 m"),
    ("Follow the winding lane south for 1 km.", "S winds 1 km"),
    ("After the zigzags, head south.", "winds, S"),
  )
  expect reading(text) == moves
}

test "a sentence is given up on at the words that can't be placed" {
  (text, words) = each(
    ("Do not turn left.", "?not"),
    ("If it's wet, go east.", "?If"),
    ("The pub is 200 m north.", "?200 m"),
    ("Walk to the gate (300 m).", "?(300 m)"),
    ("Slither through the gap.", "?Slither through the gap."),
    ("Walk 2-3 km.", "?2"),
    ("Go north, then dawdle about.", "?then dawdle about."),
    ("Dawdle to the pond.", "?Dawdle to the pond."),
  )
  expect reading(text) == words
}

test "titles and remarks aren't walked" {
  expect reading("Round the North Lake (5 km)\nGo east.") == "whole_walk 5 km, E"
  expect reading("Walk 14: The Downs – 6½ miles (10.5 km)\nGo east.") == "whole_walk 6.5 mi, E"
  expect reading("Walk 2 km\nGo east") == "2 km, E"
  expect reading("Note: do not turn left. Total ascent: 300 m.") == "ascent 300 m"
}

test "a title's distance from somewhere is never its length, and doesn't hide that" {
  far = each("4 miles", "about 6 km", "half a mile", "4 miles (6.4 km)")
  place =
    each("from Leeds", "north-west of Leeds", "due south of Leeds", "outside Leeds", "out of town")
  expect reading("Otley Chevin, {far} {place}\nGo east") == "E"
  expect reading("Otley Chevin (5 km), {far} {place}\nGo east") == "whole_walk 5 km, E"
  expect reading("{far} {place}: Otley Chevin, 5 km\nGo east") == "whole_walk 5 km, E"
  expect reading("A 5 km walk {place}\nGo east") == "whole_walk 5 km, E"
}

expect reading("Otley Chevin: 5 km of moorland\nGo east") == "whole_walk 5 km, E"

test "an order in the first line is read the same without its full stop" {
  opening = each("", "From the inn, ", "Park at the inn and ", "Meet at the inn, then ")
  order = each(
    "walk 2 km",
    "follow the lane north",
    "follow the winding lane",
    "climb 50 m",
    "take the lane",
  )
  expect reading("{opening}{order}\nGo east") == reading("{opening}{order}.\nGo east")
}

test "a title may have a verb's word after a comma or an “and”" {
  title = each(
    "Bluebell Wood, Walk 3",
    "Bluebell Wood, walk 3",
    "Heron Crag and Climb",
    "A pub lunch and walk",
  )
  expect reading("{title} (5 km)\nGo east") == "whole_walk 5 km, E"
}

test "what's only beside the path isn't taken for the way to go" {
  expect reading("Take the path with the wall on your left.") == ""
  expect reading("Pass a track heading north.") == "?Pass a track heading north"
  expect reading("Cross the field, heading north.") == "N"
}
