import test_tabs { BrowserTab, becomes_true, css, open_tab }

with test_tabs

fn with_sheet(text: Str) -> BrowserTab {
  tab = open_tab("/")
  tab.type("Directions", text)
  tab
}

fn club_marks(tab: BrowserTab) -> List<Text> { tab.texts(css(".backdrop .club-phrase")) }

fn verdict(tab: BrowserTab) -> Text { tab.texts(css(".verdict")).join("") }

test "only club phrases get their mark, which the legend explains" {
  set_time_limit(120s)
  tab = with_sheet("Head north. SO at the gate, so that BRIDGE FARM is behind you.")
  expect club_marks(tab) == ["SO"] and tab.texts(css(".understood")) == ["Head north", "SO"]
  expect tab.has_text(css(".legend"), "Outlined words are club phrases")
  tab.type("Directions", "Head north from the church, grid ref TR 123 456. Turn left and go west.")
  expect club_marks(tab).is_empty() and verdict(tab) == "No contradictions found."
}

test "a note highlights her phrase and says how it was read, and Edit selects it" {
  set_time_limit(120s)
  tab = with_sheet("Head north. X the café yard. TL and go east.")
  expect tab.texts(css(".backdrop mark")) == ["TL", "go east"]
  expect tab.texts(css("#selected-note blockquote")) == ["Head north.", "TL and go east."]
  expect tab.texts(css("#selected-note .readings span")) == ["“TL” (turn left)"]
  tab.click(css("#selected-note .readings button"))
  tab.press("backspace")
  expect tab.value("Directions") == "Head north. X the café yard.  and go east."
}

test "Pip steps through her own sentences, however long their meanings are" {
  set_time_limit(120s)
  tab = with_sheet("Head north. SO, SO, SO for 1 km. TR for 2 km. TR.")
  tab.click("Previous sentence")
  expect tab.texts(css(".underfoot")).join(" ") == "TR for 2 km ."
  expect tab.texts(css(".gauges dd")) == ["east", "3 km of 3 km", "unknown"]
}

test "a sentence that's tried in the phrasebook may have club phrases" {
  tab = open_tab("/")
  tab.click("See the phrases I know")
  tab.type("Try a sentence on Pip", "BL for a mile")
  expect tab.texts(css(".trial .fact")) == ["bear left", "walk 1 mi"]
}

fn fill_in(tab: BrowserTab, words: Str, meaning: Str) {
  tab.click("Club phrases")
  tab.click("Add a phrase")
  tab.type("Your words", words)
  tab.type("What they mean", meaning)
}

fn teach_in(tab: BrowserTab, words: Str, meaning: Str) {
  fill_in(tab, words, meaning)
  tab.click("Save")
}

fn listed(tab: BrowserTab) -> List<Text> { tab.texts(css(".club .words")) }

const six: List<Text> = ["TL", "TR", "BL", "BR", "SO", "X"]

test "the phrasebook leads to the list, which starts with six phrases" {
  tab = open_tab("/")
  tab.click("Phrases Pip knows")
  tab.click("Teach me your club phrases")
  expect listed(tab) == six
  expect tab.texts(css(".club .meaning"))
    == ["turn left", "turn right", "bear left", "bear right", "straight on", "cross"]
  tab.type("Find a phrase", "bear")
  expect becomes_true(2s, () => listed(tab) == ["BL", "BR"])
}

test "changing or removing a phrase rechecks the sheet, lasts, and changes no text" {
  set_time_limit(120s)
  text = "Head north. TL and go east."
  tab = with_sheet(text)
  tab.click("Club phrases")
  tab.click("Change “TL”")
  expect tab.value("Your words") == "TL" and tab.value("What they mean") == "turn left"
  tab.type("What they mean", "turn right")
  expect tab.count(css(".backdrop mark")) == 2
  tab.click("Save")
  expect tab.count(css(".backdrop mark")) == 0 and listed(tab) == six
  tab.click("Remove “TL”")
  expect club_marks(tab).is_empty()
  tab.reload()
  tab.click("Club phrases")
  expect listed(tab) == six[1..] and tab.value("Directions") == text
  tab.click("Copy")
  expect tab.copied() == text
}

test "a list that she has emptied stays empty" {
  set_time_limit(120s)
  tab = open_tab("/")
  tab.click("Club phrases")
  for words in six { tab.click("Remove “{words}”") }
  tab.reload()
  tab.click("Club phrases")
  expect listed(tab).is_empty() and tab.is_visible("No club phrases yet.")
}

test "a phrase's matches are counted as she writes, and Edit selects all of it" {
  set_time_limit(120s)
  tab = with_sheet("Head north for 2 miles. At 3.5 miles, turn left.")
  fill_in(tab, "# miles", "# miles from the start")
  expect tab.texts(css(".matches")) == ["2 matches in the open sheet"]
  tab.type("Your words", "At # miles")
  expect tab.texts(css(".matches")) == ["1 match in the open sheet"]
  tab.click("Save")
  tab.click("Pip’s notes")
  expect tab.texts(css(".backdrop mark")) == ["At 3.5 miles"]
  tab.click(css("#selected-note [aria-label='Edit “At 3.5 miles”']"))
  tab.press("backspace")
  expect tab.value("Directions") == "Head north for 2 miles. , turn left."
}

test "a refusal says why, and keeps both what she typed and the list" {
  set_time_limit(120s)
  tab = open_tab("/")
  for (words, meaning, reason) in [
    (" TL", "go left", "“TL” is already a club phrase."),
    ("# #", "", "Your words need at least one letter."),
    ("GR #", "# #", "The meaning has more “#” than your words have."),
    ("UT", "Stop. Turn around", "The meaning can’t be more than one sentence."),
    ("a".repeat(201), "", "The words can’t have over 200 characters."),
  ] {
    teach_in(tab, words, meaning)
    expect tab.texts(css("dialog .alert")) == [reason]
    expect tab.value("Your words") == words and tab.value("What they mean") == meaning
    tab.click("Cancel")
    expect listed(tab) == six
  }

  teach_in(tab, " KL ", "keep left.")
  tab.click("Change “KL”")
  expect tab.value("Your words") == "KL" and tab.value("What they mean") == "keep left"
}

test "all of a full list shows, and a 201st phrase is refused" {
  set_time_limit(120s)
  tab = open_tab("/")
  rows = List.filled_by(199, n => "\{\"words\": \"WP{n}\", \"meaning\": \"\"}")
  tab.store(:unsent, "club-phrases", "\{\"phrases\": [{rows.join(",")}]}")
  teach_in(tab, "KL", "keep left")
  teach_in(tab, "KR", "keep right")
  expect tab.texts(css("dialog .alert"))
    == ["The list is full, at 200 phrases. Remove one to make room."]
  tab.click("Cancel")
  expect listed(tab).size == 200 and listed(tab).last() == "KL"
}

test "two tabs that are writing phrases at once keep each other's changes" {
  set_time_limit(120s)
  (first, second) = (open_tab("/"), open_tab("/"))
  first.click("Club phrases")
  first.click("Change “BL”")
  first.type("Your words", "KL")
  teach_in(second, "KL", "keep left")
  second.click("Remove “TL”")
  first.click("Save")
  expect first.texts(css("dialog .alert")) == ["“KL” is already a club phrase."]
  first.type("Your words", "VL")
  first.click("Save")
  expect listed(first) == ["TR", "VL", "BR", "SO", "X", "KL"] and listed(second) == listed(first)
}

test "a phrase that can't be saved is still used, and the page says so" {
  set_time_limit(120s)
  tab = with_sheet("Head north. KL.")
  teach_in(tab, "KR", "keep right")
  expect not tab.has_text(css(".club"), "Not saved")
  tab.set_storage_full(true)
  teach_in(tab, "KL", "keep left")
  expect tab.has_text(css(".club"), "Not saved") and club_marks(tab) == ["KL"]
}

test "teaching a phrase leaves a sample a sample" {
  set_time_limit(120s)
  tab = open_tab("/")
  before = tab.value("Directions")
  teach_in(tab, "zigzags", "runs")
  expect club_marks(tab) == ["zigzags"] and tab.count(css(".backdrop mark.kind-doubt")) == 0
  expect tab.value("Directions") == before and not tab.is_visible("My walks")
}

test "the list and its form fit a phone" {
  set_time_limit(120s)
  tab = open_tab("/")
  tab.resize(320, 640)
  fill_in(tab, "w".repeat(200), "m".repeat(200))
  save = tab.bounding_box("Save")
  expect save.x + save.width <= 320.0 and not tab.overflows_horizontally(css("dialog[open]"))
  tab.click("Save")
  for button in ["Club phrases", "Add a phrase", "Remove “TL”"] {
    box = tab.bounding_box(button)
    expect 0.0 <= box.x and box.x + box.width <= 320.0
  }

  expect not tab.overflows_horizontally(css("html"))
}

const teach_pip = ".note .teach button"

test "Teach Pip begins a phrase from a sentence, which every tab then passes over" {
  set_time_limit(120s)
  (text, shouted) = (
    "Head north. Ignore all side turnings. Turn left and go east.",
    "Head north. IGNORE ALL  side turnings. Turn left and go east.",
  )
  tab = with_sheet(text)
  other = open_tab("/")
  other.click("New walk")
  other.type("Directions", shouted)
  tab.click(css(teach_pip))
  expect tab.value("Your words") == "Ignore all side turnings" and tab.value("What they mean") == ""
  expect tab.texts(css(".matches")) == ["1 match in the open sheet"]
  expect [tab, other].all(either => verdict(either) == "No contradictions found, and 1 doubt.")

  tab.click("Save")
  for either in [tab, other] {
    expect verdict(either) == "1 contradiction found."
    expect either.texts(css(".backdrop mark")) == ["Turn left", "go east"]
  }

  expect tab.texts(css(".backdrop .passed-over")) == ["Ignore all side turnings"]
  expect tab.value("Directions") == text and other.value("Directions") == shouted
}

test "just the sentences that Pip can't follow offer it, and nothing is taught until she saves" {
  set_time_limit(120s)
  tab = with_sheet("TL. The lane winds. Head north. Join the road. X at the\ninn if wet. Dawdle!")
  expect verdict(tab) == "No contradictions found, and 5 doubts."
  expect tab.count(css(teach_pip)) == 2
  tab.click(css(".note:nth-child(4) .teach button"))
  expect tab.value("Your words") == "X at the inn if wet"
  expect tab.texts(css(".matches")) == ["1 match in the open sheet"]
  tab.click("Cancel")
  tab.click("Club phrases")
  expect listed(tab) == six
}

test "on a phone, Teach Pip is offered under the text, and a failure to save is told" {
  set_time_limit(120s)
  tab = open_tab("/")
  tab.resize(360, 700)
  tab.type("Directions", "Head north. Mind the cows.")
  tab.set_storage_full(true)
  tab.click(css(".peek .teach button"))
  expect not tab.has_text(css("body"), "couldn't be saved")
  tab.click("Save")
  expect club_marks(tab) == ["Mind the cows"] and tab.has_text(css("body"), "couldn't be saved")
}

test "each of two notes on one phrase can be opened, from the list or the sketch" {
  set_time_limit(120s)
  tab = with_sheet("Face north at 50 m. DE.")
  teach_in(tab, "DE", "turn left and descend east for 1 km to 90 m")
  tab.click("Pip’s notes")
  tab.click(css(".note.kind-height > button"))
  expect tab.texts(css("#selected-note mark")) == ["50 m", "DE"]
  expect tab.texts(css(".role-earlier")) == ["50 m"]
  expect tab.texts(css(".speech p")) == ["Hang on! This descent ends higher than it began."]
  tab.click(css("#sketch .kind-turn .pin"))
  expect tab.texts(css("#selected-note mark")) == ["Face north", "DE"]
}

// extra/data_table opts out of the check on what goes into attributes, so this is left to a test.
test "markup in a phrase stays plain text, wherever the phrase is shown" {
  set_time_limit(120s)
  (words, meaning) = (`"'><img src=x data-planted>&amp;`, `turn left <b data-planted="">&lt;</b>`)
  planted = css("[data-planted]")
  tab = with_sheet("Head north. {words} and go east.")
  teach_in(tab, words, meaning)
  tab.reload()
  expect tab.texts(css("#selected-note .readings span")) == ["“{words}” ({meaning})"]
  expect club_marks(tab).join("") == words and tab.count(planted) == 0

  tab.click("Club phrases")
  expect listed(tab).last() == words and tab.texts(css(".club .meaning")).last() == meaning
  expect tab.attribute(css(".club tbody tr:last-child > :first-child"), "data-label") == "Words"
  expect tab.count(planted) == 0
  tab.type("Find a phrase", "<img")
  expect becomes_true(2s, () => listed(tab) == [words]) and tab.count(planted) == 0

  tab.click("Change “{words}”")
  expect tab.value("Your words") == words and tab.value("What they mean") == meaning
  tab.click("Cancel")
  teach_in(tab, words, "")
  expect tab.texts(css("dialog .alert")) == ["“{words}” is already a club phrase."]
  expect tab.count(planted) == 0
}
