import test_tabs { BrowserTab, css, open_tab }

with test_tabs

const wrong_turn = "Head north from the café. Rest. Turn left and go east."

// Clicks on the field where a highlight shows through it.
fn click_highlight(tab: BrowserTab, words: Str) {
  (mark, field) =
    (tab.bounding_box(css(".backdrop mark", text: words)), tab.bounding_box("Directions"))
  tab.point_at(
    "Directions",
    mark.x - field.x + mark.width / 2.0,
    mark.y - field.y + mark.height / 2.0,
  )
  tab.pointer_down()
  tab.pointer_up()
}

test "a highlight appears on the wrong words, and goes when they're corrected" {
  set_time_limit(120s)
  tab = open_tab("/")
  tab.type("Directions", wrong_turn)
  expect tab.texts(css(".backdrop mark.kind-turn")) == ["Turn left", "go east"]
  tab.type("Directions", wrong_turn.replace("left", "right"))
  expect tab.count(css(".backdrop mark")) == 0
}

test "clicking a highlight shows the earlier words, even after text that isn't ASCII" {
  set_time_limit(120s)
  tab = open_tab("/")
  tab.type(
    "Directions",
    "Head north 🥾🥾🥾🥾🥾🥾🥾🥾 at 90 m.\nTurn left and go east, down to 99 m.",
  )
  click_highlight(tab, "go east")
  expect tab.texts(css(".role-earlier")) == ["Head north"]
  click_highlight(tab, "99 m")
  expect tab.texts(css(".role-earlier")) == ["90 m"]
}

test "the arrow keys select a highlight too" {
  set_time_limit(120s)
  tab = open_tab("/")
  tab.type("Directions", "{wrong_turn} Rest.")
  expect tab.count(css(".role-earlier")) == 0
  for _ in 0..8 { tab.press("left") }
  expect tab.texts(css(".role-earlier")) == ["Head north"]
}

test "choosing a note quotes both sentences, and changes no text" {
  tab = open_tab("/")
  tab.type("Directions", "{wrong_turn} The path winds.")
  expect tab.texts(css(".verdict")) == ["1 contradiction found, and 1 doubt."]
  tab.click(css(".note.kind-turn > button"))
  expect tab.texts(css(".note blockquote"))
    == ["Head north from the café.", "Turn left and go east."]
  expect tab.value("Directions") == "{wrong_turn} The path winds."
}

test "a doubt about a height highlights it, and quotes the earlier one" {
  tab = open_tab("/")
  tab.type(
    "Directions",
    "Start at 100 m. Follow the track for 2 km to the summit. Descend to the tarn at 300 m.",
  )
  expect tab.texts(css(".verdict")) == ["No contradictions found, and 1 doubt."]
  expect tab.texts(css(".backdrop mark.kind-doubt")) == ["300 m"]
  expect tab.texts(css("#selected-note mark")) == ["100 m", "300 m"]
  expect tab.has_text(css("#selected-note"), "the ground between may rise or fall")
}

test "Edit selects just the quoted words" {
  tab = open_tab("/")
  tab.type("Directions", wrong_turn)
  tab.click("Edit “go east”")
  expect tab.is_focused("Directions") and tab.value("Directions") == wrong_turn
  tab.press("backspace")
  expect tab.value("Directions") == wrong_turn.replace("go east", "")
}

test "emptying the sheet while a note is open leaves nothing behind" {
  tab = open_tab("/")
  expect tab.count(css("#selected-note")) == 1
  tab.type("Directions", "")
  expect tab.count(css(".note")) == 0
  expect tab.texts(css(".verdict")) == ["Nothing to walk yet."]
}

test "on a phone, the earlier sentence shows under the text" {
  tab = open_tab("/")
  tab.resize(360, 700)
  click_highlight(tab, "go east")
  expect tab.texts(css(".peek blockquote")) == ["Head north along Mill Lane for 900 m."]
  expect not tab.overflows_horizontally(css("html"))
}

// The paper has 256 units of height to spare, so 2 km north makes a kilometre 128 units.
test "the sketch is to scale, and redraws when the wording is corrected" {
  tab = open_tab("/")
  tab.type("Directions", "Head north for 2 km. Turn left and walk 1 km east.")
  expect trail(tab, 1) == "156.0,308.0 156.0,52.0" and trail(tab, 2) == "156.0,52.0 284.0,52.0"
  expect tab.texts(css("#sketch .distance")) == ["2 km", "1 km"]
  expect tab.texts(css(".expectation")) == ["W?"]
  expect tab.attribute(css(".expectation path"), "transform") == "translate(156.0,52.0) rotate(270)"
  expect tab.attribute(css(".needle path"), "transform") == "rotate(90)"
  expect tab.attribute(css("#sketch .stalk"), "points")?.starts_with("156.0,52.0 ") == true

  tab.type("Directions", "Head north for 2 km. Turn left and walk 1 km west.")
  expect trail(tab, 1) == "284.0,308.0 284.0,52.0" and trail(tab, 2) == "284.0,52.0 156.0,52.0"
  expect tab.count(css("#sketch .pin")) == 0
}

fn trail(tab: BrowserTab, leg: Int) -> Text? {
  tab.attribute(css(".leg:nth-of-type({leg}) .trail"), "points")
}

test "the sketch shows which legs are guesses" {
  tab = open_tab("/")
  tab.type("Directions", "Go north for 1 km. Go east to the inn. The path winds south for 1 km.")
  expect [".trail", ".trail.unmeasured", ".trail.adrift"].map(kind => tab.count(css(kind)))
    == [3, 1, 1]
  expect tab.texts(css(".key li")) == ["direction unknown", "distance unknown"]
}

test "a turn to a place is sketched as a stretch of unknown length" {
  tab = open_tab("/")
  tab.type(
    "Directions",
    "Distance: 4 km. Walk north for 2 km. Turn left to the church. Head south for 1 km.",
  )
  expect tab.texts(css(".verdict")) == ["No contradictions found, and 1 doubt."]
  expect trail(tab, 1) == "268.0,308.0 268.0,52.0"
  expect tab.attribute(css(".trail.unmeasured"), "points") == "268.0,52.0 172.0,52.0"
  expect trail(tab, 3) == "172.0,52.0 172.0,180.0"
}

test "distance labels don't overlap where a route doubles back" {
  tab = open_tab("/")
  tab.type("Directions", "Head east for 1 km. Retrace your steps for 900 m.")
  expect tab.texts(css("#sketch .distance")) == ["1 km", "900 m"]
  out = tab.bounding_box(css("#sketch .distance", text: "1 km"))
  back = tab.bounding_box(css("#sketch .distance", text: "900 m"))
  expect out.y + out.height <= back.y
    or back.y + back.height <= out.y
    or out.x + out.width <= back.x
    or back.x + back.width <= out.x
}

test "a pin on the sketch opens its note" {
  tab = open_tab("/")
  tab.click(css("#sketch .kind-height .pin"))
  expect tab.texts(css("#selected-note mark")) == ["410 m", "460 m"]
  expect tab.texts(css(".kind-height .pin")) == ["2", "2"]
}

test "a sentence can be tried in the phrasebook, and a highlight brings the notes back" {
  tab = open_tab("/")
  tab.click("See the phrases I know")
  tab.type("Directions", wrong_turn)
  tab.type("Try a sentence on Pip", "Veer left for a mile")
  expect tab.texts(css(".trial .fact")) == ["bear left", "walk 1 mi"]
  expect tab.value("Directions") == wrong_turn
  click_highlight(tab, "go east")
  expect tab.texts(css("#selected-note .earlier mark")) == ["Head north"]
}

test "the page says whether the length was right, wrong or missing" {
  tab = open_tab("/")
  legs = "Go north for 2 km. Go east for 900 m."
  tab.type("Directions", legs)
  expect tab.has_text(css(".on-length"), "no advertised length")
  tab.type("Directions", "Distance: 3 km. {legs}")
  expect tab.texts(css(".on-length"))
    == ["The measured legs come to 2.9 km, which fits the advertised 3 km."]
  tab.type("Directions", "Distance: 2 km. {legs}")
  expect tab.count(css(".on-length")) == 0
  expect tab.texts(css("#selected-note strong")) == ["The legs run 900 m over"]
  expect tab.texts(css("#selected-note .earlier blockquote")) == ["Distance: 2 km."]
}

test "no run of clicks and keys breaks the page" {
  set_time_limit(120s)
  tab = open_tab("/")
  tab.set_frame_rate(4)
  tab.run_random_steps(60)
}
