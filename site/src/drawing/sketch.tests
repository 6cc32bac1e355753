import ../report/report { check }
import ../rules/compass { Point }

fn sketch_of(text: Str) -> Sketch { lay_out(check(text).walk.walker.legs) }

test "an unmeasured leg is half the average, and a lost one carries straight on" {
  sketch = sketch_of("Go east for 2 km. Dawdle. Follow the lane to the inn.")
  expect sketch.strokes.map(stroke => points(stroke.line()))
    == ["52.0,180.0 276.0,180.0", "276.0,180.0 388.0,180.0"]
  expect sketch.spot_after(0.5).pair() == "164.0,180.0"
}

test "a sheet with no headings still gets the shape of its turns" {
  sketch = sketch_of("Walk 1 km. Turn left and walk 1 km. Walk 1 km. Bear right for 1 km.")
  expect sketch.strokes.map(stroke => stroke.degrees.floor_mod(360.0)) == [90.0, 0.0, 0.0, 45.0]
  expect sketch.strokes.all(stroke => stroke.leg.is_adrift())
}

test "a walker who's lost from the start is guessed to turn from the chosen way" {
  walk = check("Dawdle. Turn left and walk 1 km. Turn right for 1 km.", start: :south).walk
  sketch = lay_out(walk.walker.legs, start: walk.start)
  expect sketch.strokes.map(stroke => stroke.degrees.floor_mod(360.0)) == [90.0, 180.0]
  expect sketch.strokes.all(stroke => stroke.leg.is_adrift())
}

test "every route stays on the paper" (legs: List<(Point, u16, Bool)>) {
  sentences = legs.map(
    ((
      point,
      metres,
      winds,
    )) => "Go {point.label} for {metres} m{if winds { ", winding" } else { "" }}."
  )
  sketch = sketch_of(sentences.join(" "))
  expect sketch.strokes.size == legs.size
  for spot in sketch.strokes.flat_map(stroke => stroke.line()) {
    expect 0.0 < spot.x < width and 0.0 < spot.y < height
  }
}
