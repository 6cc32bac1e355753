// Draws a route, writes true directions for it, and compares Pip's walk with the route itself.
import ../report/note { Kind, Note }
import ../report/report { check }

table Swing   | degrees: F64 | words: Str         | longer: Str {
  half_right  | 45.0         | "bear right"       | "fork to the right"
  right       | 90.0         | "turn right"       | "turn to the right"
  sharp_right | 135.0        | "turn sharp right" | "make a sharp right turn"
  sharp_left  | 225.0        | "turn sharp left"  | "bear hard left"
  left        | 270.0        | "turn left"        | "turn to the left"
  half_left   | 315.0        | "veer left"        | "take the left-hand fork"
}

const compass: List<Text> = [
  "north", "NNE", "north-east", "east-north-east", "east", "ESE", "southeast", "SSE",
  "south", "south-south-west", "south west", "WSW", "west", "WNW", "NW", "north-north-west",
]

fn name_of(degrees: F64) -> Text {
  compass[(degrees / 22.5).to_int() else panic("it's a bearing")]
}

type Sixteenths = Int where 0 <= it < 16
pub type Count = Int where 1 <= it <= 30

// Lengths are in tenths of a millimetre. These come from the inch, and not from Pip's own table.
pub const metre = 10_000
const foot = 12 * 254

pub table Measure | length: Int {
  hundred_metres  | 100 * metre
  tenth_km        | 100 * metre
  hundred_feet    | 100 * foot
  hundred_yards   | 300 * foot
  quarter_mile    | 1320 * foot
}

pub data Far { count: Count, measure: Measure }

pub fn Measure.words(self, count: Int) -> Text {
  match self {
    :hundred_metres => "{count}00 m"
    :tenth_km => "{count / 10}.{count % 10} km"
    :hundred_feet => "{count}00 ft"
    :hundred_yards => "{(count * 100).with_commas()} yards"
    :quarter_mile if count < 4 => "{["¼", "half a", "3/4"][count - 1]} mile"
    :quarter_mile => "{count / 4}{["", ".25", "½", " 3/4"][count % 4]} miles"
  }
}

pub fn Far.length(self) -> Int { @count * @measure.length }

table Upright | length: Int | unit: Str {
  metres      | metre       | "m"
  feet        | foot        | "ft"
}

table Way | sign: Int | verb: Str | adverb: Str | doing: Str {
  up      | 1         | "climb"   | "uphill"    | "gaining"
  down    | -1        | "descend" | "downhill"  | "losing"
}

// A slope is told by where it ends, by how much it rises or falls, or by both.
type Told = end | amount | both
data Hill { way: Way, tens: Count, upright: Upright, told: Told, far: Far? }

table Aim | words: Str {
  inn     | "to the inn"
  park    | "to the car park"
  name    | "to Cross Fell"
  reach   | "to reach the church"
  until   | "until you reach a ford"
}

table Spell | words: Str {
  hour      | "an hour"
  hours     | "two hours"
  quarter   | "a quarter of an hour"
  minutes   | "about 20 minutes"
  mins      | "ten mins"
  a_while   | "a short while"
}

pub table Link | words: Str {
  stop         | ". "
  line         | "\n- "
  then         | ", then "
  also         | " and "
  clause       | "; "
  and_then     | "; and then "
  item         | ";\n- "
}

pub table Sight | words: Str {
  farm          | ", passing a farm"
  stream        | " crossing a stream"
  car_park      | ", passing the car park"
  stone_cross   | ", passing an old stone cross by the track to the big white house"
  church        | ", passing a church on your left"
  railway       | ", passing a level crossing"
  barn          | ", keeping the wall on your right and passing a barn"
}

table Land | words: Str {
  field    | "the field"
  two      | "two fields"
  three    | "3 small fields"
  couple   | "a couple of muddy fields"
  moor     | "diagonally over the open moor"
  name     | "Ilkley Moor"
  corner   | "the corner of the next field"
  beyond   | "the stile and the field"
}

table Guide | words: Str {
  lane      | "follow the lane"
  signs     | "follow signs"
  ridge     | "walk along the ridge"
  street    | "go down the High Street"
}

table AboutTurn | words: Str {
  around        | "turn around and"
  back          | "turn back to"
  double        | "double back and"
  then          | "turn round, then"
  semicolon     | "make a U-turn;"
  stop          | "turn around at the gate."
  line          | "turn around\n-"
  pause         | "turn around. Enjoy the view. Note: there's a bench."
}

type Step =
  | walk(Far)
  | walk_past(Sight, before: Far, beyond: Count)
  | walk_past_two(Sight, Sight, Far)
  | turn_and_walk(Swing, Far)
  | turn_to_follow(Swing, Far)
  | turn_and_head(Swing, Far)
  | keep_heading(Far)
  | follow(Aim, Far?)
  | turn(Swing, Aim, Far?)
  | cross(Aim, Far?)
  | cross_land(Land, Far?)
  | follow_two(Guide, Link, Guide, Far)
  | retrace(Aim?, Far?)
  | turn_back(AboutTurn, Aim, Far?)
  | hill(Hill)
  | straight_to(Aim)
  | follow_for(Spell)
  | cross_for(Spell)
  | turn_for(Swing, Spell)
  | turn_after(Spell, Swing, Far, is_time_first: Bool)
  | rest(Spell)
  | stile

pub fn how_far(far: Far?) -> Text {
  if far is some(known) { " for {known.measure.words(known.count)}" } else { "" }
}

// `height` is at the stretch's end, if the directions tell it.
data Stretch { degrees: F64, length: Int?, height: Int? }

// `degrees` and `height` are at the route's end. `last_heading` and `last_height` cite the last
// that its directions state.
data Route {
  text: Text,
  degrees: F64,
  height: Int,
  last_heading: Text,
  last_height: Text,
  is_height_told: Bool = true,
  // Whether every stretch since `last_height` has a slope, or is called level.
  is_ground_told: Bool = true,
  has_turned: Bool = false,
  // Whether the last steps were retraced round a corner, and the doubts that such steps earn.
  is_lost: Bool = false,
  doubts: List<Text> = [],
  climbed: Int = 0,
  stretches: List<Stretch> = [],
}

fn Route.go(edit self, length: Int?, turn: F64 = 0.0) {
  @degrees = (@degrees + turn).floor_mod(360.0)
  @has_turned = @has_turned or turn != 0.0
  height = if @is_height_told { some(@height) } else { none }
  @stretches.push(Stretch { degrees: @degrees, length, height })
}

// Retraced steps undo the slopes on the way, though the directions don't say so.
fn Route.go_back(edit self, length: Int?) {
  @climbed += max(0, 400 * metre - @height)
  (@height, @is_height_told) = (400 * metre, false)
  @is_lost = @has_turned
  @go(length, turn: 180.0)
}

fn Route.tell_height(edit self) {
  if @is_height_told { return }
  @height -= @height % metre
  @text.add("Walk 100 m to the pond at {@height / metre} m. ")
  (@last_height, @is_height_told) = (@cite("{@height / metre} m"), true)
  @go(100 * metre)
  @is_ground_told = true
}

// Takes the step, and returns the directions for it.
fn Route.take_step(edit self, step: Step) -> Text {
  if step is not (:hill(_) | :rest(_) | :stile) { @is_ground_told = false }
  match step {
    :walk(far) | :walk_past_two(_, _, far) | :keep_heading(far) => @go(far.length())
    :walk_past(_, before, beyond) => @go((before.count + beyond) * before.measure.length)
    :turn_and_walk(swing, far) | :turn_to_follow(swing, far) | :turn_and_head(swing, far) =>
      @go(far.length(), turn: swing.degrees)
    :follow(_, far) | :cross(_, far) | :cross_land(_, far) => @go(far?.length())
    :turn(swing, _, far) => @go(far?.length(), turn: swing.degrees)
    :retrace(_, far) | :turn_back(_, _, far) => @go_back(far?.length())
    :straight_to(_) | :follow_for(_) | :cross_for(_) => @go(none)
    :turn_for(swing, _) => @go(none, turn: swing.degrees)
    :turn_after(_, swing, far, _) => {
      @go(none)
      @go(far.length(), turn: swing.degrees)
    }
    :follow_two(_, _, _, far) => {
      @go(none)
      @go(far.length())
    }
    :hill(_) | :rest(_) | :stile => {}
  }

  match step {
    :walk(far) => "walk{how_far(far)}"
    :walk_past(sight, before, beyond) => "walk {before.measure.words(before.count + beyond)}{sight.words} after {before.measure.words(before.count)}"
    :walk_past_two(first, second, far) => "walk{how_far(far)}{first.words} after 25 m{second.words} after {far.measure.words(far.count)}, to the inn"
    :turn_and_walk(swing, far) => "{swing.longer} and walk{how_far(far)}"
    :turn_to_follow(swing, far) => "{swing.words} to follow the wall{how_far(far)}"
    :turn_and_head(swing, far) => "{swing.words} and go {name_of(@degrees)}{how_far(far)}"
    :keep_heading(far) => "continue {name_of(@degrees)}{how_far(far)}"
    :follow(aim, far) => "follow the lane{how_far(far)} {aim.words}"
    :turn(swing, aim, far) => "{swing.words}{how_far(far)} {aim.words}"
    :cross(aim, far) => "cross the muddy field{how_far(far)} {aim.words}"
    :cross_land(land, far) => "cross {land.words}{how_far(far)}"
    :follow_two(first, link, second, far) => "{first.words}{link.words}{second.words}{how_far(far)}"
    :retrace(aim, far) => "retrace your steps{how_far(far)} {aim?.words else ""}"
    :turn_back(how, aim, far) => "{how.words} retrace your steps{how_far(far)} {aim.words}"
    :hill(hill) => @take_hill(hill)
    :straight_to(aim) => "keep straight ahead {aim.words}"
    :follow_for(spell) => "follow the lane for {spell.words}"
    :cross_for(spell) => "cross the muddy moor for {spell.words}"
    :turn_for(swing, spell) => "{swing.words} for {spell.words}"
    :turn_after(spell, swing, far, true) => "after {spell.words} {swing.words}{how_far(far)}"
    :turn_after(spell, swing, far, false) =>
      "{swing.words} after {spell.words} and go{how_far(far)}"
    :rest(spell) => "cross the stile and rest for {spell.words}"
    :stile => "cross the stile"
  }
}

fn Route.take_hill(edit self, hill: Hill) -> Text {
  (unit, rise, began) = (hill.upright, hill.tens * 10, @height)

  // The route keeps above the sea, and a height that's stated is a whole number of its unit.
  way = if rise * unit.length > @height { Way.up } else { hill.way }
  @height += way.sign * rise * unit.length
  if hill.told != :amount {
    (@height, @is_height_told) = (@height - @height % unit.length, true)
    @is_ground_told = true
  }

  @climbed += max(0, @height - began)
  @go(hill.far?.length())

  (amount, end) = ("{rise} {unit.unit}", "{@height / unit.length} {unit.unit}")
  match hill.told {
    :end => "{way.verb}{how_far(hill.far)} to the barn at {end}"
    :amount =>
      "{way.verb} {amount}{if hill.far is none { " to the barn" } else { how_far(hill.far) }}"
    :both => "walk {way.adverb}{how_far(hill.far)}, {way.doing} {amount}, to {end}"
  }
}

fn Route.new(start: Sixteenths) -> Route {
  var route = Route {
    text: "Start at 400 m. Head {compass[start]} for 1 km on level ground. ",
    degrees: F64(start) * 22.5,
    height: 400 * metre,
    last_heading: "Head {compass[start]}@16",
    last_height: "400 m@9",
  }

  route.go(1000 * metre)
  route
}

fn Route.add(edit self, steps: [(Step, Link)]) {
  for (step, link) in steps {
    words = @take_step(step)
    @text.add(words)
    match step {
      :turn_and_head(_, _) => @last_heading = @cite("go {name_of(@degrees)}")
      :keep_heading(_) => @last_heading = @cite("continue {name_of(@degrees)}")
      :hill(hill) if hill.told != :amount =>
        @last_height = @cite("{@height / hill.upright.length} {hill.upright.unit}")
      else => {}
    }

    if replace(edit @is_lost, false) {
      @doubts.push("doubt: {@cite("retrace your steps")}")
      @text.add(". Now face {name_of(@degrees)}. ")
      @last_heading = @cite("face {name_of(@degrees)}")
      continue
    }

    // In "retrace your steps and walk 1 km", the second half may describe the first.
    @text.add(if step is :retrace(none, none) and link == :also { "; " } else { link.words })
  }

  @text.add("enjoy the view. ")
}

// These words, and the byte at which they were last written.
fn Route.cite(self, words: Str) -> Text {
  "{words}@{@text.size - (@text.split_text(words).last()?.size else 0) - words.size}"
}

fn route_of(start: Sixteenths, steps: [(Step, Link)]) -> Route {
  var route = Route(start)
  route.add(steps)
  route
}

test "Pip walks every stretch of a route, and no others" (
  start: Sixteenths,
  steps: List<(Step, Link)>,
) {
  route = route_of(start, steps)
  report = check(route.text)
  walker = report.walk.walker
  walked = List.filled_by(walker.legs.size, at => Stretch {
    degrees: walker.legs[at].heading?.degrees() else panic("Pip is lost in “{route.text}”"),
    length: walker.legs[at].distance.map(distance => Int(distance.ticks)),
    height: walker.heights.last_where(height => height.legs == at + 1)?.ticks,
  })

  expect walked == route.stretches
  expect report.notes.map(note => citation(note, route.text)) == route.doubts
}

// The first test above checks the doubts on retraced steps, and the rest are about other notes.
fn other_notes(text: Str) -> List<Note> {
  check(text).notes
    .filter(note => note.kind != :doubt or note.words.quote(text) != "retrace your steps")
}

// The kinds of note that a route gets when it's advertised as `scale` times its measured length.
fn Route.advertised_at(self, scale: F64, is_in_miles: Bool) -> List<Kind> {
  (unit, length) = if is_in_miles { ("miles", 5280 * foot) } else { ("km", 1000 * metre) }
  figure = scale * F64(@stretches.sum(stretch => stretch.length else 0)) / F64(length)
  other_notes("Distance: {figure.to_fixed(2)} {unit}. {@text}").map(note => note.kind)
}

test "a shortfall is a contradiction just when every stretch has a distance" (
  steps: List<(Step, Link)>,
  is_in_miles: Bool,
) {
  route = route_of(0, steps)
  is_all_measured = route.stretches.all(stretch => stretch.length is not none)
  expect route.advertised_at(2.0, is_in_miles) == [if is_all_measured { :length } else { :doubt }]
}

test "legs in mixed units fit their true length, but not one that's a twentieth less" (
  steps: List<(Step, Link)>,
  is_in_miles: Bool,
) {
  route = route_of(0, steps)
  expect route.advertised_at(1.0, is_in_miles).is_empty()
  expect route.advertised_at(0.95, is_in_miles) == [:length]
}

// A note's kind, its earlier words and its highlighted ones, with the bytes at which they begin.
fn citation(note: Note, text: Str) -> Text {
  places = [note.earlier].filter_map(words => words) + note.marks()
  "{note.kind.name}: {places.map(words => "{words.quote(text)}@{words.start}").join(", ")}"
}

pub fn citations(text: Str) -> List<Text> { other_notes(text).map(note => citation(note, text)) }

test "a heading that's over 45° out gets one note, on its words and the last heading's" (
  before: List<(Step, Link)>,
  swing: Swing,
  error: Sixteenths,
  after: List<(Step, Link)>,
) {
  var route = route_of(0, before)
  route.go(100 * metre, turn: swing.degrees + F64(error) * 22.5)
  heading = "go {name_of(route.degrees)}"
  route.text.add("At the café, {swing.words} and {heading} for 100 m. ")
  note = "turn: {route.last_heading}, {route.cite(swing.words)}, {route.cite(heading)}"
  route.add(after)
  expect citations(route.text).join("|") == if 2 < error < 14 { note } else { "" }
}

test "a slope that ends on the wrong side gets one note, on its words and the last height's" (
  before: List<(Step, Link)>,
  way: Way,
  error: Count,
  after: List<(Step, Link)>,
) {
  var route = route_of(0, before)
  route.tell_height()
  if route.height < 40 * metre {
    route.text.add("Climb 40 m. ")
    route.height += 40 * metre
  }

  end = route.height / metre - way.sign * (error + 1)
  route.text.add("From the café, {way.verb} for 1 km to {end} m. ")
  route.height = end * metre
  note = if route.is_ground_told {
    "height: {route.last_height}, {route.cite(way.verb)}, {route.cite("{end} m")}"
  } else {
    "doubt: {route.last_height}, {route.cite("{end} m")}"
  }

  route.add(after)
  expect citations(route.text) == [note]
}

test "a climb in feet may miss a height in metres by 10 m, and no more" (
  steps: List<(Step, Link)>,
) {
  var route = route_of(0, steps)
  route.tell_height()
  top = route.height + 500 * foot
  title = if route.is_ground_told {
    "This climb doesn’t add up"
  } else {
    "I can’t account for this height"
  }

  for error in [-11, -10, -9, 10, 11] {
    end = top / metre + error
    titles = other_notes("{route.text}Climb 500 ft to {end} m.").map(note => note.wording.title)
    expect titles.join("|") == if (end * metre - top).abs() > 10 * metre { title } else { "" }
  }
}

test "a route's true ascent is accepted, and half of what it tells isn't" (
  steps: List<(Step, Link)>,
) {
  var route = route_of(0, steps)
  route.tell_height()
  climbed = route.climbed + 100 * metre
  heights = route.stretches.filter_map(stretch => stretch.height)
  var told = 100 * metre
  for at in 1..heights.size { told += max(0, heights[at] - heights[at - 1]) }

  text = "{route.text}Climb 100 m."
  expect citations("Ascent: {climbed / foot} ft. {text}").is_empty()
  expect other_notes("Ascent: {told / foot / 2} ft. {text}").map(note => note.wording.title)
    == ["There’s more climbing than advertised"]
}

test "a true distance so far is accepted, whatever its sentence goes on to" (
  before: List<(Step, Link)>,
  after: List<(Step, Link)>,
) {
  var route = route_of(0, before)
  walked = route.stretches.sum(stretch => stretch.length else 0)
  route.text.add("You have now walked {(F64(walked) / F64(1000 * metre)).to_fixed(2)} km, so ")
  route.add(after)
  expect citations(route.text).is_empty()
}

test "a true distance so far is accepted, though its last leg is written after it" (
  before: List<(Step, Link)>,
  last: Far,
  after: List<(Step, Link)>,
) {
  var route = route_of(0, before)
  route.go(last.length())
  walked = route.stretches.sum(stretch => stretch.length else 0)
  figure = (F64(walked) / F64(1000 * metre)).to_fixed(2)
  route.text.add("Reach the gate, {figure} km from the start, ")
  route.text.add("after a further {last.measure.words(last.count)}, then ")
  route.add(after)
  expect citations(route.text).is_empty()
}
