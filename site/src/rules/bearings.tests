import ./helpers { said }

fn heading_north() -> Bearings {
  var bearings = Bearings()
  _ = bearings.head(said(Point.north, at: 1), false)
  bearings
}

test "a left turn from north can't lead east, and the clash has all three phrases" {
  var bearings = heading_north()
  bearings.turn(said(Turn.left, at: 2))
  clash = bearings.head(said(Point.east, at: 3), false) else panic("it should clash")
  expect clash.course.facing() == :west
  expect clash.course.heading.words.start == 1
  expect clash.course.turns.map(turn => turn.words.start) == [2]
  expect clash.stated.words.start == 3
}

test "turns add up" {
  var bearings = heading_north()
  bearings.turn(said(Turn.left))
  bearings.turn(said(Turn.half_left))
  expect bearings.facing() == :south_west
}

test "away from a turn, a heading is judged only if it's said to continue" {
  is_continuing = each(true, false)
  var bearings = heading_north()
  bearings.turn(said(Turn.left))
  bearings.walk_on()
  expect (bearings.head(said(Point.east), is_continuing) is not none) == is_continuing
}

test "a lost walker judges nothing until it has a heading" {
  var bearings = heading_north()
  bearings.lose()
  bearings.turn(said(Turn.left))
  expect bearings.head(said(Point.east), true) is none
  bearings.turn(said(Turn.left))
  expect bearings.head(said(Point.south), false) is not none
}
