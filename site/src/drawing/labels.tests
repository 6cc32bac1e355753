import ../report/report { check }
import ./sketch { lay_out }

fn labels_on(text: Str, taken: [Patch] = []) -> List<Text> {
  place_labels(lay_out(check(text).walk.walker.legs), taken)
    .map(label => "{label.text} at {label.patch.middle.pair()}")
}

// The stroke runs from 52 to 388, at a height of 180.
test "a distance goes above its leg, or else below it, or else toward an end, or is left out" {
  expect labels_on("Go east for 1 km. Go west for 1 km. ".repeat(4)) == [
    "1 km at 220.0,165.0", "1 km at 220.0,195.0", "1 km at 136.0,165.0", "1 km at 304.0,165.0",
    "1 km at 136.0,195.0", "1 km at 304.0,195.0",
  ]
}

test "a distance keeps off paper that's taken" {
  pin = Patch { middle: Spot { x: 240.0, y: 160.0 }, width: 21.0, height: 21.0 }
  expect labels_on("Go east for 1 km.", taken: [pin]) == ["1 km at 220.0,195.0"]
}
