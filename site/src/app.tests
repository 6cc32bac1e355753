import test_tabs { BrowserTab, css, open_tab }

with test_tabs

const wrong_turn = "Head north from the café. Rest. Turn left and go east."

// Clicks on the field where a highlight shows through it.
fn click_highlight(tab: BrowserTab, words: Str) {
  (mark, field) =
    (tab.bounding_box(css(".backdrop mark", text: words)), tab.bounding_box("Directions"))
  tab.point_at(
    "Directions",
    mark.x - field.x + mark.width / 2.0,
    mark.y - field.y + mark.height / 2.0,
  )
  tab.pointer_down()
  tab.pointer_up()
}

test "a highlight appears on the wrong words, and goes when they're corrected" {
  tab = open_tab("/")
  tab.type("Directions", wrong_turn)
  expect tab.texts(css(".backdrop mark.kind-turn")) == ["Turn left", "go east"]
  tab.type("Directions", wrong_turn.replace("left", "right"))
  expect tab.count(css(".backdrop mark")) == 0
}

test "clicking a highlight shows the earlier words, even after text that isn't ASCII" {
  tab = open_tab("/")
  tab.type(
    "Directions",
    "Head north 🥾🥾🥾🥾🥾🥾🥾🥾 at 90 m.\nTurn left and go east, down to 99 m.",
  )
  click_highlight(tab, "go east")
  expect tab.texts(css(".role-earlier")) == ["Head north"]
  click_highlight(tab, "99 m")
  expect tab.texts(css(".role-earlier")) == ["90 m"]
}

test "choosing a note quotes both sentences, and changes no text" {
  tab = open_tab("/")
  tab.type("Directions", "{wrong_turn} The path winds.")
  expect tab.texts(css(".verdict")) == ["1 contradiction found, and 1 doubt."]
  tab.click(css(".note.kind-turn > button"))
  expect tab.texts(css(".note blockquote"))
    == ["Head north from the café.", "Turn left and go east."]
  expect tab.value("Directions") == "{wrong_turn} The path winds."
}

test "Edit selects just the quoted words" {
  tab = open_tab("/")
  tab.type("Directions", wrong_turn)
  tab.click("Edit “go east”")
  expect tab.is_focused("Directions") and tab.value("Directions") == wrong_turn
  tab.press("backspace")
  expect tab.value("Directions") == wrong_turn.replace("go east", "")
}

test "emptying the sheet while a note is open leaves nothing behind" {
  tab = open_tab("/")
  expect tab.count(css("#selected-note")) == 1
  tab.type("Directions", "")
  expect tab.count(css(".note")) == 0
  expect tab.texts(css(".verdict")) == ["Nothing to walk yet."]
}

test "on a phone, the earlier sentence shows under the text" {
  tab = open_tab("/")
  tab.resize(360, 700)
  click_highlight(tab, "go east")
  expect tab.texts(css(".peek blockquote")) == ["Head north along Mill Lane for 900 m."]
  expect not tab.overflows_horizontally(css("html"))
}
