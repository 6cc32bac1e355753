import ../report/report { check }
import ./sketch { lay_out }

test "pins at one corner keep near it, but off the route and each other" {
  route = lay_out(check("Go north-west for 1 km. Go south for 2 km.").walk.walker.legs)
  pins = place_pins(route, List.filled(3, Pin { legs: 1 }))
  for at, pin in pins {
    expect pin.distance_to(route.spot_after(1.0)) < 40.0
    expect (route.footprint() + pins[..at]).all(other => pin.distance_to(other) >= 19.0)
  }
}

test "a pin leaves room for its note's arrow" (point: Point) {
  route = lay_out(check("Go north for 1 km. Go east for 1 km.").walk.walker.legs)
  pin = place_pins(route, [Pin { legs: 1, arrow: point }])[0]
  expect pin.distance_to(route.spot_after(1.0).toward(point.degrees(), 21.0)) >= 19.0
}
