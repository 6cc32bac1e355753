import test_tabs { BrowserTab, css, open_tab, role, wait }

with test_tabs

const mine = "  My walk 🥾\n\nHead  north.\tTurn left and go east.  \n"

fn with_my_walk() -> BrowserTab {
  tab = open_tab("/")
  tab.click("New walk")
  tab.paste("Directions", mine)
  tab
}

fn pick(tab: BrowserTab, menu: Str, title: Str) {
  tab.click(menu)
  tab.click(role(:menuitemradio, title))
}

test "a sheet is kept and copied to the letter" {
  tab = with_my_walk()
  tab.reload()
  expect tab.value("Directions") == mine and tab.is_visible("Saved in this browser")
  tab.click("Copy")
  expect tab.copied() == mine
}

fn expect_kept(pasted: Str) {
  tab = open_tab("/")
  tab.click("New walk")
  tab.paste("Directions", pasted)
  expect tab.value("Directions") == pasted
  tab.reload()
  expect tab.value("Directions") == pasted
}

test "a pasted no-break space and soft hyphen are kept" {
  expect_kept("Walk 2\u{A0}km to the foot\u{AD}bridge.")
}

test "no letter is changed, of all those that might be tidied away" {
  var letters = "  Go\t\tnorth.\n\n\ne\u{301} \u{FEFF}\u{FB01}\u{FF11}\u{FE0F} "
  for (first, last) in [(0x20, 0x7E), (0xA0, 0x17F), (0x2000, 0x206F)] {
    for code in first..=last { letters.push_char(Char.of(code) else panic("it's a letter")) }
  }

  expect_kept("{letters} \n")
}

test "writing over a sample loses neither the sample nor the writing" {
  tab = open_tab("/")
  tab.type("Directions", "Go west.")
  pick(tab, "Samples", "Heron Crag and the Old Mill")
  expect tab.value("Directions") == samples[0].text
  tab.click("New walk")
  tab.click("New walk")
  expect tab.value("Directions") == "" and tab.is_focused("Directions")
  tab.click("My walks")
  expect tab.texts(role(:menuitemradio)) == ["Go west."]
}

test "a walk is deleted only after a yes" {
  tab = with_my_walk()
  tab.click("Delete this walk")
  tab.click("Cancel")
  expect tab.value("Directions") == mine and tab.is_visible("My walks")
  tab.click("Delete this walk")
  tab.click("Delete")
  expect tab.value("Directions") == "" and not tab.is_visible("My walks")
}

test "typing isn't lost when storage is full" {
  tab = with_my_walk()
  tab.set_storage_full(true)
  tab.type("Directions", "{mine}Go west.")
  expect tab.value("Directions") == "{mine}Go west." and tab.is_visible("Not saved")
}

test "two tabs can work on different sheets at once" {
  first = with_my_walk()
  second = open_tab("/")
  second.click("New walk")
  second.type("Directions", "Go south.")
  expect first.value("Directions") == mine
  first.type("Directions", "Go west.")
  expect second.value("Directions") == "Go south."
  pick(first, "My walks", "Go south.")
  expect first.texts(css(".understood")) == ["Go south"]
}

test "Undo takes back her own typing, but never reaches into another sheet" {
  tab = with_my_walk()
  tab.press("backspace")
  tab.press("ctrl+z")
  expect tab.value("Directions") == mine
  tab.press("backspace")
  tab.click("New walk")
  tab.press("ctrl+z")
  expect tab.value("Directions") == ""
}

test "Undo doesn't put old letters into what another tab has written" {
  first = with_my_walk()
  first.press("backspace")
  second = open_tab("/")
  second.type("Directions", "Go south.")
  first.press_in("Directions", "ctrl+z")
  expect second.value("Directions") == "Go south."
}

test "Undo and Redo are kept just when another tab has left this sheet alone" {
  set_time_limit(120s)
  (keys, again, undone) =
    each(("backspace", "ctrl+z", mine), ("x ctrl+z", "ctrl+shift+z", "{mine}x"))
  first = with_my_walk()
  first.reload()
  first.press_in("Directions", "ctrl+end")
  for key in keys.split(' ') { first.press(key) }
  second = open_tab("/")
  expected: Text = match each("rewrite", "delete", "begin another") {
    "rewrite" => {
      second.type("Directions", "Go south.")
      "Go south."
    }
    "delete" => {
      second.click("Delete this walk")
      second.click("Delete")
      ""
    }
    else => {
      second.click("New walk")
      second.type("Directions", "Go south.")
      undone
    }
  }

  first.press_in("Directions", again)
  expect first.value("Directions") == expected
}

test "the highlighted copy behind the field has every letter of the sheet" {
  tab = with_my_walk()

  // `texts` runs white space together.
  expect tab.texts(css(".backdrop")) == ["My walk 🥾 Head north. Turn left and go east."]
}

// The chosen point's name, which is empty if it's not set.
fn start_in(tab: BrowserTab) -> Text { tab.value("Start facing") }

fn begin_facing(tab: BrowserTab, text: Str, way: Str) {
  tab.click("New walk")
  tab.type("Directions", text)
  tab.type("Start facing", way)
}

test "each sheet keeps its own start, which her tabs share" {
  set_time_limit(120s)
  tab = open_tab("/")
  begin_facing(tab, "Turn left.", "south")
  begin_facing(tab, "Turn right.", "north-east")
  tab.reload()
  expect start_in(tab) == "north_east"
  tab.click("New walk")
  expect start_in(tab) == ""
  pick(tab, "My walks", "Turn left.")
  expect start_in(tab) == "south"

  other = open_tab("/")
  tab.type("Start facing", "west")
  expect start_in(other) == "west" and other.value("Directions") == "Turn left."
  pick(other, "My walks", "Turn right.")
  expect start_in(other) == "north_east" and start_in(tab) == "west"
}

test "a sample's start lasts while it's open, and goes to the sheet that she makes of it" {
  set_time_limit(120s)
  tab = open_tab("/")
  tab.type("Start facing", "south")
  expect start_in(tab) == "south" and not tab.is_visible("My walks")
  tab.click("New walk")
  expect start_in(tab) == ""

  pick(tab, "Samples", "Heron Crag and the Old Mill")
  expect start_in(tab) == ""
  tab.type("Start facing", "east")
  tab.press_in("Directions", "x")
  tab.reload()
  expect start_in(tab) == "east" and tab.is_visible("Saved in this browser")
  pick(tab, "Samples", "Heron Crag and the Old Mill")
  expect start_in(tab) == ""
}

test "an empty sheet's start is kept once she writes there, even if she has just cleared it" {
  set_time_limit(120s)
  tab = open_tab("/")
  tab.click("New walk")
  tab.type("Start facing", "west")
  expect not tab.is_visible("My walks")
  tab.type("Directions", "Turn left.")
  tab.reload()
  expect start_in(tab) == "west"
  tab.type("Directions", "")
  expect start_in(tab) == "west" and not tab.is_visible("My walks")
  tab.type("Directions", "Turn right.")
  tab.reload()
  expect start_in(tab) == "west"
}

test "a sheet's start is deleted with it, in every tab" {
  set_time_limit(120s)
  first = open_tab("/")
  first.click("New walk")
  first.type("Start facing", "south")
  second = open_tab("/")
  second.type("Start facing", "east")
  first.type("Directions", "Turn left.")
  expect start_in(second) == "south"

  first.click("Delete this walk")
  first.click("Delete")
  expect start_in(first) == "" and start_in(second) == ""
  first.type("Directions", "Turn right.")
  expect start_in(first) == "" and start_in(second) == ""
}

// A tab with the sheet "a" open, on a shelf that was saved before there were choices.
fn with_old_shelf() -> BrowserTab {
  tab = open_tab("/")
  tab.store(:unsent, "sheets", `{"sheets":{"a":"Turn left."}}`)
  tab.reload()
  pick(tab, "My walks", "Turn left.")
  tab
}

test "a sheet that was saved before there were choices opens with none set" {
  set_time_limit(120s)
  tab = with_old_shelf()
  expect tab.value("Directions") == "Turn left." and start_in(tab) == ""
}

test "choosing and typing in two tabs at once lose neither the choice nor the text" {
  set_time_limit(120s)
  tab = with_old_shelf()
  tab.store(:unsent, "sheets", `{"sheets":{"a":"Go on."}}`, is_heard: false)
  tab.type("Start facing", "south")
  tab.reload()
  expect tab.value("Directions") == "Go on." and start_in(tab) == "south"
  open_tab("/").type("Start facing", "west")
  tab.type("Directions", "Go back.")
  expect tab.value("Directions") == "Go back." and start_in(tab) == "west"
}

fn my_walks(tab: BrowserTab) -> List<Text> {
  tab.click("My walks")
  titles = tab.texts(role(:menuitemradio))
  tab.press("escape")
  titles
}

// Neither the ids nor the titles are in order.
const three_sheets =
  `{"sheets":{"m":"Walk on. ","z":"Bear left.\n","a":" Turn left."},"starts":{"z":"south"}}`

fn with_three_sheets() -> BrowserTab {
  tab = open_tab("/")
  tab.store(:unsent, "sheets", three_sheets)
  tab.reload()
  tab
}

test "sheets that were saved all together open as they were, and stay deleted" {
  set_time_limit(120s)
  tab = with_three_sheets()
  expect my_walks(tab) == ["Walk on.", "Bear left.", "Turn left."]
  for (text, way) in [("Bear left.\n", "south"), (" Turn left.", ""), ("Walk on. ", "")] {
    pick(tab, "My walks", text.trim())
    expect tab.value("Directions") == text and start_in(tab) == way
  }

  tab.click("Delete this walk")
  tab.click("Delete")
  tab.reload()
  expect my_walks(tab) == ["Bear left.", "Turn left."]
  expect tab.stored(:unsent, "sheets")?.contains("Walk on") == false
}

test "writing in a sheet keeps its choice and its place, and new sheets come last" {
  set_time_limit(120s)
  tab = with_three_sheets()
  for text in ["Rest.", "Climb.", "Stop."] { begin_facing(tab, text, "west") }
  for title in ["Climb.", "Bear left."] {
    pick(tab, "My walks", title)
    tab.type("Directions", "{title}!")
  }

  tab.reload()
  expect start_in(tab) == "south"
  expect my_walks(tab) == ["Walk on.", "Bear left.!", "Turn left.", "Rest.", "Climb.!", "Stop."]
}

test "an old sheet's start may be unset or chosen, and another emptied, beside a new one" {
  set_time_limit(120s)
  tab = with_three_sheets()
  pick(tab, "My walks", "Bear left.")
  tab.type("Start facing", "not set")
  pick(tab, "My walks", "Turn left.")
  tab.type("Start facing", "west")
  tab.click("New walk")
  tab.type("Directions", "Rest.")
  pick(tab, "My walks", "Walk on.")
  tab.type("Directions", "")
  tab.reload()
  expect my_walks(tab) == ["Bear left.", "Turn left.", "Rest."]
  for (title, way) in [("Bear left.", ""), ("Turn left.", "west")] {
    pick(tab, "My walks", title)
    expect start_in(tab) == way
  }
}

fn text_record(text: Str, place: Int) -> Text {
  `{"text":{"text":"` + text + `","place":` + "{place}}}"
}

const facing_south = `{"start":{"way":"south"}}`

test "sheets that were saved apart open as they were" {
  set_time_limit(120s)
  tab = open_tab("/")
  for (id, text, place) in [("a", "Rest.", 3), ("b", "", 2), ("c", "Climb.", 1)] {
    tab.store_file("sheets/text-{id}", text_record(text, place).bytes)
  }

  tab.store_file("sheets/start-a", facing_south.bytes)
  tab.reload()
  expect my_walks(tab) == ["Climb.", "Rest."]
  pick(tab, "My walks", "Rest.")
  expect tab.value("Directions") == "Rest." and start_in(tab) == "south"
}

test "looking through a great many sheets saves nothing over any of them" {
  set_time_limit(120s)
  ids = List.filled_by(120, at => "{at}")
  entries = ids.map(id => `"#":"Go east # km. Turn left. Rest."`.replace("#", id))
  many_sheets = `{"sheets":{#}}`.replace("#", entries.join(","))
  tab = open_tab("/")
  tab.store(:unsent, "sheets", many_sheets)
  tab.reload()
  pick(tab, "My walks", "Go east 7 km. Turn left. Rest.")
  for button in ["Walk it", "Pause", "Next sentence", "Copy", "Club phrases", "New walk"] {
    tab.click(button)
  }

  pick(tab, "Samples", "Heron Crag and the Old Mill")
  expect tab.stored(:unsent, "sheets") == many_sheets
  for id in ids {
    expect (tab.stored_file("sheets/text-{id}"), tab.stored_file("sheets/start-{id}"))
      == (none, none)
  }
}

test "a tab saves again once there's room, though another has saved meanwhile" {
  set_time_limit(120s)
  first = with_my_walk()
  second = open_tab("/")
  second.click("New walk")
  first.set_storage_full(true)
  first.type("Directions", "Go west.")
  first.type("Start facing", "east")
  expect first.is_visible("Not saved")
  first.set_storage_full(false)
  second.type("Directions", "Go south.")
  first.type("Directions", "Go west!")
  expect first.is_visible("Saved in this browser")
  first.reload()
  expect my_walks(first) == ["Go west!", "Go south."]
  pick(first, "My walks", "Go west!")
  expect start_in(first) == "east"
}

test "her own sheet opens at its first note" {
  set_time_limit(120s)
  tab = with_my_walk()
  tab.reload()
  expect tab.texts(css(".underfoot")).join(" ").contains("go east")
}

test "choosing a start leaves Undo alone, in this tab or another" {
  set_time_limit(120s)
  first = with_my_walk()
  first.press("backspace")
  first.type("Start facing", "south")
  open_tab("/").type("Start facing", "west")
  first.press_in("Directions", "ctrl+z")
  expect first.value("Directions") == mine and start_in(first) == "west"
}

test "when storage is full, a start is still used, and costs none of her unsaved text" {
  set_time_limit(120s)
  tab = with_my_walk()
  tab.set_storage_full(true)
  tab.type("Directions", "{mine}Go west.")
  tab.type("Start facing", "south")
  expect tab.value("Directions") == "{mine}Go west." and start_in(tab) == "south"
  expect tab.is_visible("Not saved")
}
