// Draws a route, writes true directions for it, and compares Pip's walk with the route itself.
import ../rules/lengths { metre }
import ./report { check }

table Side | quarters: Int {
  left     | 3
  right    | 1
}

type Hundreds = Int where 1 <= it <= 30

table Aim | words: Str {
  inn     | "to the inn"
  park    | "to the car park"
  name    | "to Cross Fell"
  reach   | "to reach the church"
  until   | "until you reach a ford"
}

table Link | words: Str {
  stop     | ". "
  line     | "\n- "
  then     | ", then "
  also     | " and "
}

table Sight   | words: Str {
  farm        | ", passing a farm"
  stream      | " crossing a stream"
  car_park    | ", passing the car park"
  stone_cross | ", passing an old stone cross by the track to the big white house"
  church      | ", passing a church on your left"
  railway     | ", passing a level crossing"
  barn        | ", keeping the wall on your right and passing a barn"
}

table AboutTurn | words: Str {
  around        | "turn around and"
  back          | "turn back to"
  double        | "double back and"
}

type Step =
  | walk(Hundreds)
  | walk_past(Sight, before: Hundreds, beyond: Hundreds)
  | walk_past_two(Sight, Sight, Hundreds)
  | turn_and_walk(Side, Hundreds)
  | turn_to_follow(Side, Hundreds)
  | follow(Aim, Hundreds?)
  | turn(Side, Aim, Hundreds?)
  | cross(Aim, Hundreds?)
  | retrace(Aim?, Hundreds?)
  | turn_back(AboutTurn, Aim, Hundreds?)
  | stile

fn how_far(hundreds: Hundreds?) -> Text {
  if hundreds is some(count) { " for {count}00 m" } else { "" }
}

fn Step.words(self) -> Text {
  match self {
    :walk(far) => "walk{how_far(far)}"
    :walk_past(sight, before, beyond) =>
      "walk {before + beyond}00 m{sight.words} after {before}00 m"
    :walk_past_two(first, second, far) =>
      "walk{how_far(far)}{first.words} after 50 m{second.words} after {far}00 m, to the inn"
    :turn_and_walk(side, far) => "turn to the {side.name} and walk{how_far(far)}"
    :turn_to_follow(side, far) => "turn {side.name} to follow the wall{how_far(far)}"
    :follow(aim, far) => "follow the lane{how_far(far)} {aim.words}"
    :turn(side, aim, far) => "turn {side.name}{how_far(far)} {aim.words}"
    :cross(aim, far) => "cross the muddy field{how_far(far)} {aim.words}"
    :retrace(aim, far) => "retrace your steps{how_far(far)} {aim?.words else ""}"
    :turn_back(how, aim, far) => "{how.words} retrace your steps{how_far(far)} {aim.words}"
    :stile => "cross the stile"
  }
}

// A stretch of the route, in quarter turns from north and in metres.
data Stretch { quarters: Int, metres: Int? }

data Route { text: Text, stretches: List<Stretch> }

fn route_of(steps: [(Step, Link)]) -> Route {
  var text = "Head north for 1 km. ", quarters = 0
  var stretches: List<Stretch> = [Stretch { quarters, metres: 1000 }]
  for (step, link) in steps {
    // In "retrace your steps and walk 1 km", the second half may describe the first.
    text.add(
      step.words()
        + (if step is :retrace(none, none) and link == :also { "; " } else { link.words })
    )
    (turn, far): (Int, Hundreds?) = match step {
      :stile => continue
      :walk(hundreds) | :walk_past_two(_, _, hundreds) => (0, hundreds)
      :walk_past(_, before, beyond) => {
        stretches.push(Stretch { quarters, metres: (before + beyond) * 100 })
        continue
      }
      :follow(_, hundreds) | :cross(_, hundreds) => (0, hundreds)
      :turn_and_walk(side, hundreds) | :turn_to_follow(side, hundreds) => (side.quarters, hundreds)
      :turn(side, _, hundreds) => (side.quarters, hundreds)
      :retrace(_, hundreds) | :turn_back(_, _, hundreds) => (2, hundreds)
    }

    quarters = (quarters + turn) % 4
    stretches.push(Stretch { quarters, metres: far.map(hundreds => hundreds * 100) })
  }

  Route { text: "{text}enjoy the view.", stretches }
}

test "Pip walks every stretch of a route, and no others" (steps: List<(Step, Link)>) {
  route = route_of(steps)
  report = check(route.text)
  walked = report.walk.walker.legs.map(leg => Stretch {
    quarters: Int(leg.heading else panic("Pip is lost in “{route.text}”")) / 4,
    metres: leg.distance.map(distance => distance.ticks / metre),
  })

  expect walked == route.stretches
  expect report.notes.is_empty()
}

test "a shortfall is a contradiction just when every stretch has a distance" (
  steps: List<(Step, Link)>,
) {
  route = route_of(steps)
  doubled = F64(2 * route.stretches.sum(stretch => stretch.metres else 0)) / 1000.0
  kinds = check("Distance: {doubled.to_fixed(1)} km. {route.text}").notes.map(note => note.kind)
  is_all_measured = route.stretches.all(stretch => stretch.metres is not none)
  expect kinds == [if is_all_measured { :length } else { :doubt }]
}

test "a landmark puzzles Pip just when it's beyond the end of its leg" (
  sight: Sight,
  leg: Hundreds,
  landmark: Hundreds,
) {
  text = "Distance: {leg}00 m. Walk for {leg}00 m{sight.words} after {landmark}00 m."
  titles = check(text).notes.map(note => note.wording.title)
  expect titles.join("|") == if landmark > leg { "I couldn’t follow this sentence" } else { "" }
}
