// Titles and remarks, which aren't walked.
import ./helpers { legs_in, metres_walked, reading, titles_in }

test "titles and remarks aren't walked" {
  expect reading("Round the North Lake (5 km)\nGo east.") == "whole_walk 5 km, E"
  expect reading("Walk 14: The Downs – 6½ miles (10.5 km)\nGo east.") == "whole_walk 6.5 mi, E"
  expect reading("Walk 2 km\nGo east") == "2 km, E"
  expect reading("Note: do not turn left. Total ascent: 300 m.") == "ascent 300 m"
}

test "a title's distance from somewhere is never its length, and doesn't hide that" {
  far = each("4 miles", "about 6 km", "half a mile", "4 miles (6.4 km)")
  place =
    each("from Leeds", "north-west of Leeds", "due south of Leeds", "outside Leeds", "out of town")
  expect reading("Otley Chevin, {far} {place}\nGo east") == "E"
  expect reading("Otley Chevin (5 km), {far} {place}\nGo east") == "whole_walk 5 km, E"
  expect reading("{far} {place}: Otley Chevin, 5 km\nGo east") == "whole_walk 5 km, E"
  expect reading("A 5 km walk {place}\nGo east") == "whole_walk 5 km, E"
}

expect reading("Otley Chevin: 5 km of moorland\nGo east") == "whole_walk 5 km, E"

test "an order in the first line is read the same without its full stop" {
  opening = each("", "From the inn, ", "Park at the inn and ", "Meet at the inn, then ")
  order = each(
    "walk 2 km",
    "follow the lane north",
    "follow the winding lane",
    "climb 50 m",
    "take the lane",
  )
  expect reading("{opening}{order}\nGo east") == reading("{opening}{order}.\nGo east")
}

test "a title may have a verb's word after a comma or an “and”" {
  title = each(
    "Bluebell Wood, Walk 3",
    "Bluebell Wood, walk 3",
    "Heron Crag and Climb",
    "A pub lunch and walk",
  )
  expect reading("{title} (5 km)\nGo east") == "whole_walk 5 km, E"
}

test "a first line that crosses to a place is walked, unless it's a name" {
  expect legs_in("Cross the field to the inn\nGo east for 1 km") == "? ?, E 1 km"
  expect legs_in("Cross two fields\nGo east for 1 km") == "? ?, E 1 km"
  expect legs_in("Cross Fell to Dufton\nGo east for 1 km") == "E 1 km"
}

test "a first line that gives a leg isn't a title, though its verb comes late" {
  expect legs_in("From the inn, walk 2 km\nGo east for 1 km") == "? 2 km, E 1 km"
}

const otley = """
  Otley Chevin, 4 miles from Leeds
  Distance: 3 km
  The walk has 100 m of ascent. Start at 100 m. Head north. Walk down the lane for 1 km to the church, at 130 m. Climb for 1 km to the top at 200 m. You can see for 20 miles. There is a bench facing south. Turn left and go west for 1 km.
  """

test "a sound sheet has no notes, though its title says how far it is from a town" {
  expect titles_in(otley).is_empty() and metres_walked(otley) == 3000
  expect titles_in(otley.replace("100 m of", "50 m of"))
    == ["There’s more climbing than advertised"]
}
