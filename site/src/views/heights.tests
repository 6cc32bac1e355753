import test_tabs { css, open_tab, wait }

// The profile is 364 units across and 50 high.
test "the profile spaces the heights by distance, in the sheet's own units" with test_tabs {
  tab = open_tab("/")
  tab.type("Directions", "Start at 100 ft. Climb for 1 km to 600 ft. Drop for 3 km to 200 ft.")
  expect tab.attribute(css("#profile polyline"), "points") == "62.0,62.0 153.0,12.0 426.0,52.0"
  expect tab.texts(css("#profile text")) == ["600 ft", "100 ft"]
  tab.type("Sentence", "2")
  wait(2s)
  expect tab.attribute(css("#profile .here"), "d") == "M153 4V72"
  tab.type("Directions", "Walk 1 km.")
  expect tab.count(css("#profile")) == 0
}
