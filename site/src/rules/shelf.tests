test "a shelf that was saved before there were choices still opens, with none set" {
  shelf = json.decode<Shelf>(`{"sheets": {"a": "Go west."}}`)
  expect shelf.text_of("a") == "Go west." and shelf.start_of("a") is none
}

test "a choice comes with a new sheet, outlasts its edits and goes with it" {
  var shelf = Shelf()
  shelf.write("a", "Turn left.", first_start: :south)
  shelf.write("b", "Turn right.")
  shelf.choose_start("b", :north_east)
  shelf.write("b", "Turn right!", first_start: :west)
  shelf = json.decode<Shelf>(json.encode(shelf))
  expect shelf.start_of("a") == :south and shelf.start_of("b") == :north_east

  shelf.write("a", "", first_start: :south)
  shelf.choose_start("a", :west)
  shelf.choose_start("b", none)
  expect json.encode(shelf) == `{"sheets":{"b":"Turn right!"},"starts":{}}`
}

test "what's saved of a sheet takes the place of what the shelf had" {
  old_shelf = json.decode<Shelf>(
    `{"sheets": {"c": "C", "a": "A", "b": "B"}, "starts": {"a": "east", "b": "west"}}`
  )
  texts = json.decode<Map<Text, SavedText>>(`
    {"d": {"text": "D", "place": 2}, "e": {"text": "E", "place": 1},
    "c": {"text": "", "place": 0}, "a": {"text": "A!", "place": 0}}
    `)
  starts = json.decode<Map<Text, SavedStart>>(`{"b": {"way": null}, "d": {"way": "south"}}`)
  expect json.encode(old_shelf.updated(texts, starts))
    == `{"sheets":{"a":"A!","b":"B","e":"E","d":"D"},"starts":{"a":"east","d":"south"}}`
}
