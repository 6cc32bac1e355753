import test_tabs { BrowserTab, css, open_tab }

with test_tabs

fn with_sheet(text: Str) -> BrowserTab {
  tab = open_tab("/")
  tab.type("Directions", text)
  tab
}

fn club_marks(tab: BrowserTab) -> List<Text> { tab.texts(css(".backdrop .club-phrase")) }

fn verdict(tab: BrowserTab) -> Text { tab.texts(css(".verdict")).join("") }

test "only club phrases get their mark, which the legend explains" {
  tab = with_sheet("Head north. SO at the gate, so that BRIDGE FARM is behind you.")
  expect club_marks(tab) == ["SO"] and tab.texts(css(".understood")) == ["Head north", "SO"]
  expect tab.has_text(css(".legend"), "Outlined words are club phrases")
  tab.type("Directions", "Head north from the church, grid ref TR 123 456. Turn left and go west.")
  expect club_marks(tab).is_empty() and verdict(tab) == "No contradictions found."
}

test "a note highlights her phrase and says how it was read, and Edit selects it" {
  tab = with_sheet("Head north. X the café yard. TL and go east.")
  expect tab.texts(css(".backdrop mark")) == ["TL", "go east"]
  expect tab.texts(css("#selected-note blockquote")) == ["Head north.", "TL and go east."]
  expect tab.texts(css("#selected-note .readings span")) == ["“TL” (turn left)"]
  tab.click(css("#selected-note .readings button"))
  tab.press("backspace")
  expect tab.value("Directions") == "Head north. X the café yard.  and go east."
}

test "Pip steps through her own sentences, however long their meanings are" {
  tab = with_sheet("Head north. SO, SO, SO for 1 km. TR for 2 km. TR.")
  tab.click("Previous sentence")
  expect tab.texts(css(".underfoot")).join(" ") == "TR for 2 km ."
  expect tab.texts(css(".gauges dd")) == ["east", "3 km of 3 km", "unknown"]
}

test "a sentence that's tried in the phrasebook may have club phrases" {
  tab = open_tab("/")
  tab.click("See the phrases I know")
  tab.type("Try a sentence on Pip", "BL for a mile")
  expect tab.texts(css(".trial .fact")) == ["bear left", "walk 1 mi"]
}
