test "each turn from north ends where a walker would expect" {
  ends = Turn.all.map(turn => Point.north.turned(turn.points).letters)
  expect ends == ["N", "W", "E", "S", "NW", "NE", "SW", "SE"]
}

expect Point.north_west.agrees_with(:north)
expect not Point.north_west.agrees_with(:north_north_east)
expect Point.south_west.degrees() == 225.0
expect turn_between(:north, :east) == :right
expect turn_between(:south, :north_east) == :sharp_left

test "the turn that's suggested would always be accepted" {
  (from, to) = (Point.all[each(0..16)], Point.all[each(0..16)])
  expect from.turned(turn_between(from, to).points).agrees_with(to)
}
