import ./helpers { metres, said }

fn going(slope: Slope, by: u16? = none) -> Change {
  Change { slope: said(slope), amount: by.map(count => said(metres(count))) }
}

fn from_200(changes: [Change]) -> Altimeter {
  var altimeter = Altimeter()
  _ = altimeter.arrive(said(metres(200)))
  for change in changes { altimeter.begin_slope(change) }
  altimeter
}

fn fault(changes: [Change], end: u16) -> Fault? {
  var altimeter = from_200(changes)
  altimeter.arrive(said(metres(end)))?.fault
}

test "a slope can't end on the wrong side of where it began" {
  expect fault([going(:down)], 201) == :wrong_way
  expect fault([going(:down)], 200) is none
  expect fault([going(:up)], 199) == :wrong_way
  expect fault([going(:up, by: 50), going(:down)], 240) is none
  expect fault([going(:up, by: 50), going(:down)], 260) == :wrong_way
}

test "a climb of unknown size may lead anywhere higher, but nowhere lower" {
  expect fault([going(:up), going(:down)], 900) is none
  expect fault([going(:up), going(:up)], 150) == :wrong_way
  expect fault([going(:up), going(:down, by: 20)], 100) == :miscounted
  expect from_200([going(:up)]).height() is none
}

test "a measured climb may miss by one contour" {
  faults = [289, 290, 310, 311].map(end => fault([going(:up, by: 100)], u16(end)))
  expect faults == [some(:miscounted), none, none, some(:miscounted)]
  expect from_200([going(:up, by: 100), going(:down, by: 30)]).height() == 270 * metre
}

test "a height isn't judged once the slope is over" {
  var altimeter = from_200([going(:down)])
  altimeter.end_slope()
  expect altimeter.arrive(said(metres(500))) is none
}
