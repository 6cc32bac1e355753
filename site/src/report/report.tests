// What has to hold of every report. The cases of each rule are in cases/.
import ../reading/tokens { tokenize }
import ../rules/compass { Point }
import ./highlights { highlight }

test "a note can be selected though it begins where another ends" {
  report = check("Dawdle.Potter.")
  expect [0, 6, 7, 14].map(caret => report.note_at(caret) else -1) == [0, 0, 1, 1]
}

const scraps: List<Text> = [
  "Head north", "continue west", "turn left", "bear right", "and go east", "south", "for 500 m",
  "after 1 km", "Distance: 5 km", "Ascent: 10 m", "you have walked 9 km", "climb", "descend 40 m",
  "to 300 m", "from 100 m", "at 200 m", "winds", "then", "join", "café 🥾", ".", ".", ".\n", ",",
  "signed \"", "marked '", "\"", "'", "\nGrade: A\n", "where the lane", "a track", "turns left",
]

test "whatever the jumble, each contradiction points at two separate runs of real words" (
  picks: List<u8>,
) {
  text =
    "Start at 250 m facing south. " + picks.map(pick => scraps[Int(pick) % scraps.size]).join(" ")
  report = check(text)
  for at, note in report.notes {
    expect report.note_at(note.start()) == at
    for place in note.marks() + note.evidence { expect not place.quote(text).is_blank() }
    if note.earlier is some(earlier) {
      expect not earlier.quote(text).is_blank()
      expect earlier.end <= note.words.start or note.words.end <= earlier.start
    }
  }
}

// A second walker, written from the README alone, in degrees and metres.
type Way = north | east | south | west
type Side = left | right

type Step =
  | head(Way)
  | turn(Side)
  | turn_and_go(Side, Way)
  | climb_to(u8)
  | descend_to(u8)
  | wind
  | mumble

fn sentence_for(step: Step) -> Text {
  match step {
    :head(way) => "Head {way.name} for 100 m."
    :turn(side) => "Turn {side.name} and walk 100 m."
    :turn_and_go(side, way) => "At the café, turn {side.name} and go {way.name}."
    :climb_to(height) => "Climb to {height} m."
    :descend_to(height) => "Descend to {height} m."
    :wind => "The path winds north."
    :mumble => "Twas brillig."
  }
}

// `height` is the last one given, until a stretch with no slope may have changed it. Until the
// sheet has given a heading, `degrees` can only come from the way that was chosen.
data Model { degrees: Int?, has_had_heading: Bool = false, height: u8? = none }

// Takes the step, and returns whether it's a contradiction.
fn Model.objects_to(edit self, step: Step, next: Step?) -> Bool {
  if step is :turn(side) | :turn_and_go(side, _) {
    @degrees = @degrees.map(degrees => (degrees + (if side == :left { 270 } else { 90 })) % 360)
  }

  is_wrong = match step {
    :turn_and_go(_, way) =>
      @has_had_heading and @degrees is some(degrees) and degrees != Int(way) * 90
    :climb_to(end) => @height is some(start) and end < start
    :descend_to(end) => @height is some(start) and end > start
    else => false
  }

  match step {
    :head(way) | :turn_and_go(_, way) => (@degrees, @has_had_heading) = (Int(way) * 90, true)
    :climb_to(end) | :descend_to(end) => @height = end
    :wind => @degrees = none
    :mumble => (@degrees, @height) = (none, none)
    :turn(_) => {}
  }

  // "Turn left and go east" covers no ground of its own if a slope comes next.
  is_sloped = next is some(:climb_to(_) | :descend_to(_))
  if step is :head(_) | :turn(_) | :wind or (step is :turn_and_go(_, _) and not is_sloped) {
    @height = none
  }

  is_wrong
}

test "the same sentences are faulted as by a plain model, which faces the same ways" (
  start: Way?,
  steps: List<Step>,
) {
  var model = Model { degrees: start.map(way => Int(way) * 90) }
  var expected = List<Int>(), facings = List<F64?>()
  for at, step in steps {
    if model.objects_to(step, steps.get(at + 1)) { expected.push(at) }
    facings.push(model.degrees.map(degrees => F64(degrees)))
  }

  report = check(steps.map(sentence_for).join(" "), start: Point.from_name(start?.name else ""))
  expect report.walk.stops.map(stop => stop.facing?.degrees()) == facings
  faults = report.notes.filter(note => note.kind.is_contradiction)
  expect faults.map(note => Int(report.walk.stop_index(note.words.start))) == expected
}

// The proofs are about calls that return, and don't say that a place falls between two letters.
test "any text can be checked, and each note quoted and highlighted" (pieces: List<(u8, Text)>) {
  text = pieces.map(((pick, noise)) => "{scraps[Int(pick) % scraps.size]} {noise}").join("")
  report = check(text)
  edges = tokenize(text).flat_map(token => [token.place.start, token.place.end])
  for at, note in report.notes {
    expect report.note_at(note.start()) == at
    expect highlight(text, report, note.start()).map(run => run.text).join("") == text
    for words in note.marks() + note.evidence + [note.earlier else note.words] {
      expect edges.has(words.start) and edges.has(words.end)
      expect report.sentence_around(words).quote(text).contains(words.quote(text))
    }
  }
}
