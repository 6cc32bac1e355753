import test_tabs { css, open_tab, wait }

with test_tabs

const outing =
  "Start at 100 m. Head north for 2 km, climbing 50 m. The path winds for 500 m. Walk 1 km."

test "the gauges follow the walker a sentence at a time" {
  tab = open_tab("/")
  tab.type("Directions", outing)
  tab.type("Sentence", "1")
  expect tab.texts(css(".gauges dd")) == ["unknown", "0 m of 3.5 km", "100 m"]
  expect tab.is_disabled("Previous sentence")
  tab.click("Next sentence")
  expect tab.texts(css(".gauges dd")) == ["north", "2 km of 3.5 km", "150 m"]
  expect tab.texts(css(".speech p")) == ["I went 2 km north. Lovely."]
  tab.click("Next sentence")
  expect tab.texts(css(".gauges dd")) == ["unknown", "2.5 km of 3.5 km", "150 m"]
  expect tab.texts(css(".speech p")) == ["Hmm. I’ve lost my bearings."]
  tab.click("Next sentence")
  expect tab.texts(css(".speech p")) == ["I went 1 km. I can’t judge turns until I have a heading."]
  expect tab.is_disabled("Next sentence")
}

test "from the end, the walker starts again, and stops at the end of the sketch" {
  tab = open_tab("/")
  tab.set_frame_rate(10)
  tab.type("Directions", outing)
  tab.click("Walk it")
  expect tab.value("Sentence") == "1"
  wait(2s)
  expect tab.value("Sentence") == "2"
  wait(10s)
  expect tab.value("Sentence") == "4" and tab.is_visible("Walk it")
  expect tab.attribute(css("#walker"), "transform") == "translate(220.0,52.0) scale(0.85)"
  expect tab.value("Directions") == outing
}

test "typing stops the walker" {
  tab = open_tab("/")
  tab.click("Walk it")
  expect tab.is_visible("Pause")
  tab.type("Directions", "")
  wait(5s)
  expect tab.is_disabled("Walk it")
}
