import ../cases/helpers { reading }
import ../rules/lengths { Unit }

test "moves come in the order that they're walked" {
  (text, moves) = each(
    ("Walk 500 m north.", "N 500 m"),
    ("Walk 500 m and head north.", "500 m, N"),
    ("After 200 m turn left and go east for 1 km.", "200 m, left E 1 km"),
    ("Turn left after 200 m and go east for 1 km.", "200 m, left E 1 km"),
    ("Turn left and after 200 m turn right.", "left 200 m, right"),
    ("Turn left through the gate and go east.", "left E"),
    ("Walk north on a sinuous path.", "N winds"),
    ("Turn left, then right.", "left, right"),
    ("Head north after 200 m.", "200 m, N"),
    ("Heading north, bear right.", "N, half_right"),
    ("Walk 500 m north and 300 m east.", "N 500 m, E 300 m"),
    ("Follow the winding lane south for 1 km.", "S winds 1 km"),
    ("After the zigzags, head south.", "winds, S"),
  )
  expect reading(text) == moves
}

test "a fraction counts whether it comes before its unit or after it" {
  (words, figure) = each(("a quarter", "25"), ("a half", "5"), ("three quarters", "75"))
  for unit in ["mi", "km"] {
    expect reading("Walk two and {words} {unit}.") == "2.{figure} {unit}"
    expect reading("Walk two {unit} and {words}.") == "2.{figure} {unit}"
    expect reading("Walk two {unit} and {words} of a {unit} later turn left.")
      == "2 {unit}, 0.{figure} {unit}, left"
  }
}

test "a word for a mile or a kilometre is either walked or puzzled over" {
  unit = each(Unit.miles, Unit.kilometres)
  for spelling in unit.spellings.words() {
    for lead in ["a", "another", "a further"] {
      expect reading("After {lead} {spelling} turn left.") == "{unit.write(unit.ticks)}, left"
    }

    for lead in ["the next", "a good", "a couple of"] {
      expect reading("After {lead} {spelling} turn left.") == "?{spelling}"
    }
  }
}

test "a distance lies within a leg only if something is passed or crossed after it" {
  (text, moves) = each(
    ("Walk 2 km, passing a farm after 500 m and a barn after 1 mile.", "2 km"),
    ("Walk 2 km, following the river, passing a farm after 500 m.", "2 km"),
    ("Walk 2 km, passing a farm, after 500 m.", "2 km"),
    ("Walk 2 km, passing a church on your left after 500 m.", "2 km"),
    ("Walk 2 km, crossing a wet, muddy field after 500 m.", "2 km"),
    ("Walk 2 km, passing Beachy Head after 500 m.", "2 km"),
    ("After 2 km, passing a farm after 500 m, turn left.", "2 km, left"),
    ("Walk 1 km, passing a farm after 1 mile.", "?after 1 mile"),
    ("Walk 2 km, passing a farm after 500 m, and after 300 m turn left.", "2 km, 300 m, left"),
    ("Walk 2 km, passing a farm, after 500 m turn left.", "2 km, 500 m, left"),
    ("Walk 2 km, passing a farm, and turn left after 500 m.", "2 km, 500 m, left"),
    ("Walk 2 km, passing a farm to reach the inn after 500 m.", "2 km, 500 m"),
    ("Walk 2 km and pass a farm after 500 m.", "2 km, 500 m"),
    ("Walk 2 km, passing a farm in 500 m.", "2 km, 500 m"),
    ("Walk 2 km and reach a level crossing after 500 m.", "2 km, 500 m"),
    ("Walk 2 km and turn left, passing a farm after 500 m.", "2 km, left 500 m"),
    ("Walk 2 km and follow the lane, passing a farm after 500 m.", "2 km, 500 m"),
    ("Walk 2 km. Continue, passing a farm after 500 m.", "2 km, 500 m"),
    ("Go north, passing a farm after 500 m and crossing a ford after 1 km.", "N 500 m, 1 km"),
  )
  expect reading(text) == moves
}

test "a sentence is given up on at the words that can't be placed" {
  (text, words) = each(
    ("Do not turn left.", "?not"),
    ("If it's wet, go east.", "?If"),
    ("The pub is 200 m north.", "?200 m"),
    ("Walk to the gate (300 m).", "?(300 m)"),
    ("Slither through the gap.", "?Slither through the gap."),
    ("Walk 2-3 km.", "?2"),
    ("Go north, then dawdle about.", "?then dawdle about."),
    ("Dawdle to the pond.", "?Dawdle to the pond."),
  )
  expect reading(text) == words
}

test "what a figure sums up depends on its verb, and not on the words that lead to it" {
  lead = each("", "a total of", "a distance of", "a total distance of", "a length of")
  (start, role) = each(
    ("Follow the lane for", ""),
    ("Walk", ""),
    ("After", ""),
    ("You have now walked", "so_far "),
    ("You've walked for", "so_far "),
    ("The walk covers", "whole_walk "),
    ("This route is", "whole_walk "),
  )
  expect reading("{start} {lead} 2 km.") == "{role}2 km"
}

test "a label's figure is never walked, whatever comes between them" {
  (label, moves) = each(
    ("Distance", "whole_walk 900 m"),
    ("Running total", "so_far 900 m"),
    ("Distance so far", "so_far 900 m"),
    ("Ascent", "ascent 900 m"),
    ("Total ascent", "ascent 900 m"),
    ("Height gain", "ascent 900 m"),
    ("Total elevation gain", "ascent 900 m"),
    ("Descent", ""),
    ("Total descent", ""),
  )
  expect reading("{label}{each("", ":", " -", " =")} 900 m") == moves
}

test "titles and remarks aren't walked" {
  expect reading("Round the North Lake (5 km)\nGo east.") == "whole_walk 5 km, E"
  expect reading("Walk 14: The Downs – 6½ miles (10.5 km)\nGo east.") == "whole_walk 6.5 mi, E"
  expect reading("Walk 2 km\nGo east") == "2 km, E"
  expect reading("Note: do not turn left. Total ascent: 300 m.") == "ascent 300 m"
}

test "a title's distance from somewhere is never its length, and doesn't hide that" {
  far = each("4 miles", "about 6 km", "half a mile", "4 miles (6.4 km)")
  place =
    each("from Leeds", "north-west of Leeds", "due south of Leeds", "outside Leeds", "out of town")
  expect reading("Otley Chevin, {far} {place}\nGo east") == "E"
  expect reading("Otley Chevin (5 km), {far} {place}\nGo east") == "whole_walk 5 km, E"
  expect reading("{far} {place}: Otley Chevin, 5 km\nGo east") == "whole_walk 5 km, E"
  expect reading("A 5 km walk {place}\nGo east") == "whole_walk 5 km, E"
}

expect reading("Otley Chevin: 5 km of moorland\nGo east") == "whole_walk 5 km, E"

test "an order in the first line is read the same without its full stop" {
  opening = each("", "From the inn, ", "Park at the inn and ", "Meet at the inn, then ")
  order = each(
    "walk 2 km",
    "follow the lane north",
    "follow the winding lane",
    "climb 50 m",
    "take the lane",
  )
  expect reading("{opening}{order}\nGo east") == reading("{opening}{order}.\nGo east")
}

test "a title may have a verb's word after a comma or an “and”" {
  title = each(
    "Bluebell Wood, Walk 3",
    "Bluebell Wood, walk 3",
    "Heron Crag and Climb",
    "A pub lunch and walk",
  )
  expect reading("{title} (5 km)\nGo east") == "whole_walk 5 km, E"
}

test "what's only beside the path isn't taken for the way to go" {
  expect reading("Take the path with the wall on your left.") == ""
  expect reading("Pass a track heading north.") == "?Pass a track heading north"
  expect reading("Cross the field, heading north.") == "N"
}
