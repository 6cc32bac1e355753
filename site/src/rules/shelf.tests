fn Shelf.save(edit self, changed: Records) {
  for key, record in changed { @records[key] = record }
}

fn shelf_from(old_shelf: Str, records: Str = "\{}") -> Shelf {
  Shelf { records: json.decode<Records>(records), old_shelf: json.decode<OldShelf>(old_shelf) }
}

test "a shelf that was saved before there were choices still opens, with none set" {
  shelf = shelf_from(`{"sheets": {"a": "Go west."}}`)
  expect shelf.text_of("a") == "Go west." and shelf.start_of("a") is none
}

test "a choice comes with a new sheet, outlasts its edits and goes with it" {
  var shelf = Shelf { records: Records(), old_shelf: OldShelf() }
  shelf.save(shelf.records_to_write("a", "Turn left.", first_start: :south))
  shelf.save(shelf.records_to_write("b", "Turn right."))
  shelf.save(records_to_choose("b", :north_east))
  shelf.save(shelf.records_to_write("b", "Turn right!", first_start: :west))
  shelf.records = json.decode<Records>(json.encode(shelf.records))
  expect shelf.start_of("a") == :south and shelf.start_of("b") == :north_east

  shelf.save(shelf.records_to_write("a", "", first_start: :south))
  shelf.save(records_to_choose("a", :west))
  shelf.save(records_to_choose("b", none))
  expect json.encode(shelf.sheets()) == `{"b":"Turn right!"}`
  expect shelf.start_of("a") is none and shelf.start_of("b") is none
}

test "what's saved of a sheet takes the place of what the old shelf had" {
  shelf = shelf_from(
    `{"sheets": {"c": "C", "a": "A", "b": "B"}, "starts": {"a": "east", "b": "west"}}`,
    records: `
      {
      "text-d": {"text": {"text": "D", "place": 2}}, "text-e": {"text": {"text": "E", "place": 1}},
      "text-c": {"text": {"text": "", "place": 0}}, "text-a": {"text": {"text": "A!", "place": 0}},
      "start-b": {"start": {"way": null}}, "start-d": {"start": {"way": "south"}}
      }
      `,
  )
  expect json.encode(shelf.sheets()) == `{"a":"A!","b":"B","e":"E","d":"D"}`
  expect shelf.sheets().keys().map(id => shelf.start_of(id))
    == [some(:east), none, none, some(:south)]
}
