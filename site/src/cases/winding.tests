// Winding paths, and the other ways for Pip to lose its bearings.
import ../reading/vocabulary { winds }
import ../report/report { check }
import ./helpers { blamed, notes_in, reading, report_on, titles_in, wording_of }

test "the walker says where it lost its bearings, and where it finds them" {
  expect wording_of("Head north. The lane winds east. Turn left. Head west.")
    == "I’ve lost my bearings. "
      + "After “winds” I could be facing any way at all. "
      + "With no bearings, I judge no turns until “Head west”."
  expect notes_in("Head north. Use the gate on your left.") == ["doubt:  > left"]
  expect notes_in("Walk 1 km. Turn left. Turn right.") == ["doubt:  > Turn left"]
}

test "no turn is judged after a path winds, however that's worded" {
  (sentence, word) = each(
    ("Follow the wandering path.", "wandering"),
    ("The path starts to snake.", "snake"),
    ("The path begins to bend.", "bend"),
    ("Follow the road past a sharp bend.", "bend"),
    ("Follow the track, swinging past the farm.", "swinging"),
    ("Continue, skirting the lake.", "skirting"),
    ("Follow the path looping through the wood.", "looping"),
    ("The path circles the lake.", "circles"),
  )
  expect notes_in("Head north. {sentence} Turn left and go south.") == ["doubt:  > {word}"]
}

test "a path that spirals winds" {
  expect notes_in(
    "Head north. Follow the path as it spirals through the wood. Turn left and go south."
  ) == ["doubt:  > spirals"]
}

test "turns are judged again from the first heading after a bend" {
  text =
    "Head north. Follow the road past a sharp bend. Turn left and go south. Turn left and go west."
  [doubt, clash] = check(text).notes else panic("there should be two notes")
  expect doubt.kind == :doubt and doubt.words.quote(text) == "bend"
  expect clash.kind == :turn and clash.words.quote(text) == "go west"
  expect clash.earlier?.quote(text) == "go south"
}

test "after losing its bearings, the walker judges no turn until it has a heading" {
  muddle =
    each("The path winds uphill.", "The lane winds north.", "Dawdle a bit.", "Join the lane.")
  turns = "Turn right. Turn left and go east. Turn left and go south."
  expect blamed("Head north. {muddle} {turns}") == "go south"
  expect report_on("Head north. {muddle} Turn right.").walk.walker.is_lost()
}

test "a heading that's taken at or after a bend isn't judged, though it's written first" {
  (rest, words) = each(
    ("Turn left and go east after the zigzags.", ""),
    ("Turn left and go east for 1 km beyond the hairpin.", ""),
    ("Continue east after the bend.", ""),
    ("Continue east where the lane bends right.", ""),
    ("Turn left and go east along the winding lane.", "go east"),
    ("Turn left at the gate and go east, winding through the wood.", "go east"),
    ("Turn left and go east to the gate, where the path winds.", "go east"),
  )
  expect blamed("Head north. {rest}") == words
  expect report_on("Head north. {rest}").walk.walker.is_lost()
}

expect blamed("Head north. Turn left after the zigzags, heading east.") == ""

const ways_to_wind: List<Text> = [
  "wind", "zigzag", "zig", "meander", "twist", "snake", "weave", "wander", "switchback", "hairpin",
  "bend", "curve", "swing", "loop", "round", "circle", "skirt", "wiggle", "spiral", "dogleg",
]

// These come from the rules of spelling, and not from the vocabulary.
pub fn forms_of(verb: Str) -> List<Text> {
  doubled = if verb is "zigzag" | "zig" | "hairpin" | "spiral" | "dogleg" {
    verb[verb.size - 1..]
  } else {
    ""
  }

  stem = "{verb.trim_suffix("e")}{doubled}"
  past: Text = match verb {
    "wind" => "wound"
    "bend" => "bent"
    "swing" => "swung"
    else => "{stem}ed"
  }

  american: List<Text> = if verb == "spiral" { ["spiraling", "spiraled"] } else { [] }
  ["{verb}", "{verb}s", "{stem}ing", past] + american
}

test "no verb for winding is left out of these tests" {
  forms = ways_to_wind.flat_map(verb => forms_of(verb))
  others = winds.words().list().filter(word => not forms.has(word))
  expect others.sorted().join(" ")
    == "anticlockwise around clockwise counterclockwise curvy serpentine sinuous tortuous twisty wiggly windy"
}

test "every form of every verb for winding loses Pip, who says so" {
  frame = each(
    "The path starts to _.",
    "The paths _ through the wood.",
    "Cross a stile and _ the lake.",
    "Walk for 1 km, _ past the farm.",
    "Follow the road past a sharp _.",
    "Take the lane that begins to _ to the left.",
    "Note: the path will _ here.",
  )
  side = if frame.contains("left") { " to the left" } else { "" }
  for word in ways_to_wind.flat_map(verb => forms_of(verb)) {
    text = "Head north. {frame.replace("_", word)} Turn left and go south."
    expect titles_in(text) == ["I’ve lost my bearings"]
    expect notes_in(text) == ["doubt:  > {word}{side}"]
  }
}

test "a word for winding loses Pip in the middle of another phrase too, however it's spelled" {
  frame = each(
    "Follow the _ path.",
    "Pass the _ track on your left.",
    "Take the _ path on your left.",
    "Walk down the _ lane.",
    "This is a _ loop.",
  )
  dog_legs = forms_of("dogleg")
    .flat_map(word => ["-", " ", "‑"].map(joint => word.replace("dog", "dog{joint}")))
  for word in ways_to_wind.flat_map(verb => forms_of(verb)) + dog_legs + ["curvy", "tortuous"] {
    if word == "loop" and frame.contains("the _") { continue }  // "The loop" names the outing.
    report = check("Head north. {frame.replace("_", word)} Turn left and go south.")
    expect report.walk.stops[1].facing is none
      and report.verdict() == "No contradictions found, and 1 doubt."
  }
}

expect titles_in("Head north. The path dog-legs left.") == ["I’ve lost my bearings"]
expect notes_in("Head north. The path dog-legs left.") == ["doubt:  > dog-legs left"]
expect notes_in("Head north. Pass the Dog Inn on your left. Continue north.").is_empty()

test "a name for the outing doesn't wind" {
  frame = each(
    "This is a 6-mile _.",
    "Enjoy a pleasant six mile _.",
    "Length: 6 miles _.",
    "Length: 6 miles (_).",
    "Total: 6 mile _.",
    "_ distance: 6 miles.",
    "The _ starts at the inn.",
    "The whole woodland _ is muddy.",
    "Our _ through the woods starts here.",
    "This is an easy, pleasant _ through the woods, starting at the inn.",
    "Note: a fine _ for children.",
  )
  name = each("loop", "round trip", "round-trip")
  text = "Head north for 6 miles. {frame.replace("_", name)} Turn left, facing south."
  expect titles_in(text) == ["That turn doesn’t lead south"]
  expect notes_in(text) == ["turn: Head north > Turn left|facing south"]
}

test "a round trip doesn't wind" {
  text = "Length: 6 miles round trip. Head north for 6 miles."
  expect titles_in(text).is_empty()
  expect check(text).word_on_length()
    == "The measured legs come to 6 mi, which fits the advertised 6 mi."
}

expect reading("Note: the path winds here.") == "winds"
expect reading("Note: expect strong winds all year round.") == ""
