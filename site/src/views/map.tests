import test_tabs { BrowserTab, css, open_blank_tab, open_tab }
import ../rules/compass { Point }

with test_tabs

// This measures the labels as Chromium draws them, in its own fonts.
test "no distance overlaps another or a pin, whichever way a route doubles back" {
  set_time_limit(480s)
  tab = open_tab("/")
  for point in Point.all.first_items(8) {
    (out, back) = (point.label, point.turned(8).label)
    tab.type(
      "Directions",
      "Go {out} for 1,000 m. Go {back} for 880 m. Go {out} for 800 m. Continue {back} for 404 yards.",
    )
    labels = tab.texts(css("#sketch .distance"))
    expect labels.size >= 2
    boxes = labels.map(label => tab.bounding_box(css("#sketch .distance", text: label)))
      + [tab.bounding_box(css("#sketch .pin"))]
    for at, one in boxes {
      for other in boxes[..at] {
        expect one.x + one.width <= other.x
          or other.x + other.width <= one.x
          or one.y + one.height <= other.y
          or other.y + other.height <= one.y
      }
    }
  }
}

fn titles(tab: BrowserTab) -> List<Text> { tab.texts(css(".note strong")) }

fn heading(tab: BrowserTab) -> Text { tab.texts(css(".gauges dd"))[0] }

test "the chooser offers eight points, and the sketch, the gauge and the notes follow it" {
  set_time_limit(120s)
  tab = open_tab("/")
  tab.type(
    "Directions",
    "From the car park, turn left and walk 500 m. Turn right and follow the lane for 300 m. Bear left for 400 m.",
  )
  expect tab.texts(css(".start-chooser option")).join(", ")
    == "not set, north, north-east, east, south-east, south, south-west, west, north-west"
  expect titles(tab) == ["I have no heading yet"] and tab.is_visible("direction unknown")

  tab.type("Start facing", "south")
  expect titles(tab).is_empty() and heading(tab) == "south-east"
  expect tab.count(css(".trail.adrift")) == 0 and not tab.is_visible("direction unknown")

  // The route is 783 m wide, and fills 336 units of the paper.
  expect [1, 2, 3].map(
    leg => tab.attribute(css(".leg:nth-of-type({leg}) .trail"), "points") else ""
  ) == ["52.0,54.9 266.6,54.9", "266.6,54.9 266.6,183.7", "266.6,183.7 388.0,305.1"]

  tab.type("Start facing", "not set")
  expect titles(tab) == ["I have no heading yet"] and heading(tab) == "unknown"
}

test "Pip says which way it went, and her text stays as it was" {
  set_time_limit(120s)
  text = "Walk 1 km. TR and walk 500 m."
  tab = open_tab("/")
  tab.type("Directions", text)
  tab.type("Start facing", "west")
  expect titles(tab).is_empty() and heading(tab) == "north"
  tab.click("Previous sentence")
  expect tab.texts(css(".speech p")) == ["I went 1 km west. Onward!"]
  tab.click("Copy")
  expect tab.value("Directions") == text and tab.copied() == text
}

test "Pip faces the chosen way on an empty sheet, but not after a winding path" {
  set_time_limit(120s)
  tab = open_tab("/")
  tab.click("New walk")
  tab.type("Start facing", "north")
  expect heading(tab) == "north"
  tab.type(
    "Directions",
    "Turn right and walk 500 m. The path winds for 1 km. Turn left and walk 200 m.",
  )
  expect tab.texts(css(".backdrop mark")) == ["winds"] and heading(tab) == "unknown"
}

test "a sentence that's tried in the phrasebook doesn't use the chosen way" {
  set_time_limit(120s)
  tab = open_tab("/")
  tab.click("Phrases Pip knows")
  tab.type("Try a sentence on Pip", "Walk 1 km, then head north for 1 km, then retrace your steps")
  facts = tab.texts(css(".trial .fact"))
  tab.type("Start facing", "north")
  expect not facts.is_empty() and tab.texts(css(".trial .fact")) == facts
}

test "on a phone, the chooser is just above the sketch and big enough for a finger" {
  set_time_limit(120s)
  tab = open_blank_tab()
  tab.add_touch_screen()
  tab.visit("/")
  tab.resize(320, 640)
  (chooser, map) = (tab.bounding_box("Start facing"), tab.bounding_box(css(".map")))
  expect chooser.height >= 40.0 and chooser.x + chooser.width <= 320.0
  expect 0.0 <= map.y - (chooser.y + chooser.height) < 20.0
  expect not tab.overflows_horizontally(css("html"))
}
