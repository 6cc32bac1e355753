// Draws a route, writes true directions for it, and compares Pip's walk with the route itself.
import ./note { Kind }
import ./report { check }

table Swing   | degrees: F64 | words: Str         | longer: Str {
  half_right  | 45.0         | "bear right"       | "fork to the right"
  right       | 90.0         | "turn right"       | "turn to the right"
  sharp_right | 135.0        | "turn sharp right" | "make a sharp right turn"
  sharp_left  | 225.0        | "turn sharp left"  | "bear hard left"
  left        | 270.0        | "turn left"        | "turn to the left"
  half_left   | 315.0        | "veer left"        | "take the left-hand fork"
}

const compass: List<Text> = [
  "north", "NNE", "north-east", "east-north-east", "east", "ESE", "southeast", "SSE",
  "south", "south-south-west", "south west", "WSW", "west", "WNW", "NW", "north-north-west",
]

fn name_of(degrees: F64) -> Text {
  compass[(degrees / 22.5).to_int() else panic("it's a bearing")]
}

type Sixteenths = Int where 0 <= it < 16
type Count = Int where 1 <= it <= 30

// Lengths are in tenths of a millimetre. These come from the inch, and not from Pip's own table.
const metre = 10_000
const foot = 12 * 254

table Measure    | length: Int {
  hundred_metres | 100 * metre
  tenth_km       | 100 * metre
  hundred_feet   | 100 * foot
  hundred_yards  | 300 * foot
  quarter_mile   | 1320 * foot
}

data Far { count: Count, measure: Measure }

fn Measure.words(self, count: Int) -> Text {
  match self {
    :hundred_metres => "{count}00 m"
    :tenth_km => "{count / 10}.{count % 10} km"
    :hundred_feet => "{count}00 ft"
    :hundred_yards => "{(count * 100).with_commas()} yards"
    :quarter_mile if count < 4 => "{["¼", "half a", "3/4"][count - 1]} mile"
    :quarter_mile => "{count / 4}{["", ".25", "½", " 3/4"][count % 4]} miles"
  }
}

fn Far.length(self) -> Int { @count * @measure.length }

table Upright | length: Int | unit: Str {
  metres      | metre       | "m"
  feet        | foot        | "ft"
}

table Way | sign: Int | verb: Str | adverb: Str | doing: Str {
  up      | 1         | "climb"   | "uphill"    | "gaining"
  down    | -1        | "descend" | "downhill"  | "losing"
}

// A slope is told by where it ends, by how much it rises or falls, or by both.
type Told = end | amount | both
data Hill { way: Way, tens: Count, upright: Upright, told: Told, far: Far }

table Aim | words: Str {
  inn     | "to the inn"
  park    | "to the car park"
  name    | "to Cross Fell"
  reach   | "to reach the church"
  until   | "until you reach a ford"
}

table Link | words: Str {
  stop     | ". "
  line     | "\n- "
  then     | ", then "
  also     | " and "
}

table Sight   | words: Str {
  farm        | ", passing a farm"
  stream      | " crossing a stream"
  car_park    | ", passing the car park"
  stone_cross | ", passing an old stone cross by the track to the big white house"
  church      | ", passing a church on your left"
  railway     | ", passing a level crossing"
  barn        | ", keeping the wall on your right and passing a barn"
}

table AboutTurn | words: Str {
  around        | "turn around and"
  back          | "turn back to"
  double        | "double back and"
}

type Step =
  | walk(Far)
  | walk_past(Sight, before: Far, beyond: Count)
  | walk_past_two(Sight, Sight, Far)
  | turn_and_walk(Swing, Far)
  | turn_to_follow(Swing, Far)
  | turn_and_head(Swing, Far)
  | keep_heading(Far)
  | follow(Aim, Far?)
  | turn(Swing, Aim, Far?)
  | cross(Aim, Far?)
  | retrace(Aim?, Far?)
  | turn_back(AboutTurn, Aim, Far?)
  | hill(Hill)
  | stile

fn how_far(far: Far?) -> Text {
  if far is some(known) { " for {known.measure.words(known.count)}" } else { "" }
}

// `height` is at the stretch's end.
data Stretch { degrees: F64, length: Int?, height: Int }

// `degrees` and `height` are at the route's end.
data Route { text: Text, degrees: F64, height: Int, stretches: List<Stretch> = [] }

fn Route.go(edit self, length: Int?, turn: F64 = 0.0) {
  @degrees = (@degrees + turn).floor_mod(360.0)
  @stretches.push(Stretch { degrees: @degrees, length, height: @height })
}

// Takes the step, and returns the directions for it.
fn Route.take_step(edit self, step: Step) -> Text {
  match step {
    :walk(far) | :walk_past_two(_, _, far) | :keep_heading(far) => @go(far.length())
    :walk_past(_, before, beyond) => @go((before.count + beyond) * before.measure.length)
    :turn_and_walk(swing, far) | :turn_to_follow(swing, far) | :turn_and_head(swing, far) =>
      @go(far.length(), turn: swing.degrees)
    :follow(_, far) | :cross(_, far) => @go(far?.length())
    :turn(swing, _, far) => @go(far?.length(), turn: swing.degrees)
    :retrace(_, far) | :turn_back(_, _, far) => @go(far?.length(), turn: 180.0)
    :hill(_) | :stile => {}
  }

  match step {
    :walk(far) => "walk{how_far(far)}"
    :walk_past(sight, before, beyond) => "walk {before.measure.words(before.count + beyond)}{sight.words} after {before.measure.words(before.count)}"
    :walk_past_two(first, second, far) => "walk{how_far(far)}{first.words} after 25 m{second.words} after {far.measure.words(far.count)}, to the inn"
    :turn_and_walk(swing, far) => "{swing.longer} and walk{how_far(far)}"
    :turn_to_follow(swing, far) => "{swing.words} to follow the wall{how_far(far)}"
    :turn_and_head(swing, far) => "{swing.words} and go {name_of(@degrees)}{how_far(far)}"
    :keep_heading(far) => "continue {name_of(@degrees)}{how_far(far)}"
    :follow(aim, far) => "follow the lane{how_far(far)} {aim.words}"
    :turn(swing, aim, far) => "{swing.words}{how_far(far)} {aim.words}"
    :cross(aim, far) => "cross the muddy field{how_far(far)} {aim.words}"
    :retrace(aim, far) => "retrace your steps{how_far(far)} {aim?.words else ""}"
    :turn_back(how, aim, far) => "{how.words} retrace your steps{how_far(far)} {aim.words}"
    :hill(hill) => @take_hill(hill)
    :stile => "cross the stile"
  }
}

fn Route.take_hill(edit self, hill: Hill) -> Text {
  (unit, rise) = (hill.upright, hill.tens * 10)

  // The route keeps above the sea, and a height that's stated is a whole number of its unit.
  way = if rise * unit.length > @height { Way.up } else { hill.way }
  @height += way.sign * rise * unit.length
  if hill.told != :amount { @height -= @height % unit.length }
  @go(hill.far.length())

  (amount, end) = ("{rise} {unit.unit}", "{@height / unit.length} {unit.unit}")
  match hill.told {
    :end => "{way.verb}{how_far(hill.far)} to the barn at {end}"
    :amount => "{way.verb} {amount}{how_far(hill.far)}"
    :both => "walk {way.adverb}{how_far(hill.far)}, {way.doing} {amount}, to {end}"
  }
}

fn route_of(start: Sixteenths, steps: [(Step, Link)]) -> Route {
  var route = Route {
    text: "Start at 400 m. Head {compass[start]} for 1 km. ",
    degrees: F64(start) * 22.5,
    height: 400 * metre,
  }

  route.go(1000 * metre)
  for (step, link) in steps {
    words = route.take_step(step)

    // In "retrace your steps and walk 1 km", the second half may describe the first.
    route.text.add(
      words + (if step is :retrace(none, none) and link == :also { "; " } else { link.words })
    )
  }

  route.text.add("enjoy the view.")
  route
}

test "Pip walks every stretch of a route, and no others" (
  start: Sixteenths,
  steps: List<(Step, Link)>,
) {
  route = route_of(start, steps)
  report = check(route.text)
  walker = report.walk.walker
  walked = List.filled_by(walker.legs.size, at => Stretch {
    degrees: walker.legs[at].heading?.degrees() else panic("Pip is lost in “{route.text}”"),
    length: walker.legs[at].distance.map(distance => Int(distance.ticks)),
    height: walker.heights.get(at + 1) else panic("Pip has no height in “{route.text}”"),
  })

  expect walked == route.stretches
  expect report.notes.is_empty()
}

// The kinds of note that a route gets when it's advertised as `scale` times its measured length.
fn Route.advertised_at(self, scale: F64, is_in_miles: Bool) -> List<Kind> {
  (unit, length) = if is_in_miles { ("miles", 5280 * foot) } else { ("km", 1000 * metre) }
  figure = scale * F64(@stretches.sum(stretch => stretch.length else 0)) / F64(length)
  check("Distance: {figure.to_fixed(2)} {unit}. {@text}").notes.map(note => note.kind)
}

test "a shortfall is a contradiction just when every stretch has a distance" (
  steps: List<(Step, Link)>,
  is_in_miles: Bool,
) {
  route = route_of(0, steps)
  is_all_measured = route.stretches.all(stretch => stretch.length is not none)
  expect route.advertised_at(2.0, is_in_miles) == [if is_all_measured { :length } else { :doubt }]
}

test "legs in mixed units fit their true length, but not one that's a twentieth less" (
  steps: List<(Step, Link)>,
  is_in_miles: Bool,
) {
  route = route_of(0, steps)
  expect route.advertised_at(1.0, is_in_miles).is_empty()
  expect route.advertised_at(0.95, is_in_miles) == [:length]
}

test "a landmark puzzles Pip just when it's beyond the end of its leg" (
  sight: Sight,
  leg: Far,
  landmark: Far,
) {
  (whole, part) = (leg.measure.words(leg.count), landmark.measure.words(landmark.count))
  titles = check("Distance: {whole}. Walk for {whole}{sight.words} after {part}.").notes
    .map(note => note.wording.title)
  expect titles.join("|")
    == if landmark.length() > leg.length() { "I couldn’t follow this sentence" } else { "" }
}
