// The guide to what the walker understands. Each example's meaning comes from the real reader, so
// the guide can't promise more than that does.
import ./club/list { ClubPhrase }
import ./reading/reader { read_sheet }
import ./rules/moves { Move, Sum }

pub data Topic { key title: Text, summary: Text, examples: List<Text> }

pub const topics: List<Topic> = [
  Topic {
    title: "Headings",
    summary: "Any of the 16 compass points. “Continue” and “still” say that I was going that way already, so I check them.",
    examples: [
      "Head north.",
      "Follow the wall south-east.",
      "Set off NNW.",
      "Walk on a bearing of 270°.",
      "Continue west.",
    ],
  },
  Topic {
    title: "Turns",
    summary: "To bear or fork is 45°, to turn is 90°, and a sharp turn is 135°. I allow 45° either way. Retracing turns me around, if I came in a straight line.",
    examples: [
      "Turn left and go west.",
      "Fork right.",
      "Go L at the gate.",
      "Turn sharp left.",
      "Take the second path on your right.",
      "Go straight on.",
      "Retrace your steps.",
      "Turn right through the gate.",
      "Turn left, then take the track on your left.",
      "Where the lane turns right, go straight on.",
    ],
  },
  Topic {
    title: "Distances",
    summary: "Metres, kilometres, feet, yards or miles, in figures or in words. A stretch with no distance is unmeasured, so I only doubt a shortfall. The lane is one in “Follow the lane. Follow the river for 1 km.” An “after” that repeats the last leg counts once, unless you say “another” or “further”. A second “after” in a row always counts.",
    examples: [
      "Walk for 800 m.",
      "After 1.2 km, turn right.",
      "Follow the lane for half a mile.",
      "Go about three hundred yards.",
      "Walk 2 km, passing a farm after 500 m.",
      "Walk 1 km, crossing a stream after 300 m.",
      "Turn left to the church.",
      "Cross the field to reach the inn.",
      "Cross the moor for an hour.",
      "Cross two fields.",
      "Walk down the lane for 1 km.",
      "Keep to the right bank for 500 m.",
      "Walk 2 km. After 2 km, turn left.",
      "Walk 2 km. After another 2 km, turn left.",
      "After 500 m cross a stile. After 500 m turn left.",
    ],
  },
  Topic {
    title: "Climbs and descents",
    summary: "“At” and “to” give a height, and “for” gives a distance. A stretch with no slope may rise or fall, so I only doubt the heights across it, unless you call it level or flat. “About” allows a height 20 m more.",
    examples: [
      "Start at 120 m.",
      "Climb to 400 m.",
      "Climb 400 m.",
      "Climb for 400 m.",
      "Climb the hill to the stile.",
      "Drop from 900 ft to 650 ft.",
      "Walk uphill for 1 km, gaining 80 m.",
      "Reach the summit (540 m).",
      "Descend to about 300 m.",
      "Follow the level track for 2 km.",
    ],
  },
  Topic {
    title: "Totals",
    summary: "I check these against my own sums, and allow for rounding. A length in the title counts too, but “4 miles from Leeds” doesn’t.",
    examples: [
      "Distance: 8 km",
      "This is a 5-mile loop.",
      "Length: 6 miles round trip",
      "You have now walked 3 km.",
      "Running total: 4 km",
      "Total ascent: 350 m",
      "The walk has 300 m of ascent.",
    ],
  },
  Topic {
    title: "Scenery and remarks",
    summary: "These don’t change my course. Begin any sentence with “Note:” and I won’t walk it.",
    examples: [
      "Cross the stile.",
      "Climb another ladder stile.",
      "Climb over a low stone wall.",
      "Climb two stiles.",
      "You end up at the inn.",
      "Pass the church on your left.",
      "Keep the hedge on your right.",
      "Pass a path signed “Otley 2 km”.",
      "Enjoy the view.",
      "There is a bench facing south.",
      "You can see for 20 miles.",
      "Look east, with views of the summit (900 m).",
      "Note: do not turn left here.",
    ],
  },
  Topic {
    title: "What gets me lost",
    summary: "After any of these, I judge no turns until I’m given a new heading.",
    examples: [
      "The path winds north.",
      "Zigzag uphill.",
      "Walk round the lake.",
      "Follow the wandering path.",
      "The lane starts to snake.",
      "Follow the road past a sharp bend.",
      "Continue, skirting the lake.",
      "Loop through the wood.",
      "The path spirals and dog-legs.",
      "Follow the curvy, tortuous lane.",
      "Walk 1 km, turn right and walk 1 km. Retrace your steps.",
      "Go right through the wood.",
      "Turn left to take the track on your left.",
      "Pass a track turning left.",
      "Turn left, signed Otley 2 km.",
      "Join the lane.",
      "If it’s wet, turn left.",
      "Potter about a bit.",
    ],
  },
]

pub const not_understood = "not understood"

// What the walker takes from the text, as a few short facts.
pub fn gist(text: Str, club: [ClubPhrase] = []) -> List<Text> {
  facts = read_sheet(text, club: club).flat_map(sentence => match sentence.sense {
    :unclear(_) => ["{not_understood}"]
    :understood(moves, totals) => moves.flat_map(facts_of)
      + totals.map(total => "{sum_label(total.sum)} {total.figure.value.label()}")
  })

  if facts.is_empty() { ["no change of course"] } else { facts }
}

table sum_label(sum: Sum) -> Str {
  :whole_walk => "whole walk"
  :so_far     => "so far"
  :ascent     => "all climbs"
}

fn facts_of(move: Move) -> List<Text> {
  is_lost = move.winding is not none or (move.new_path is not none and not move.is_steered())
  is_unmeasured = move.has_destination and move.distance is none and move.change is none
  [
    move.start_height.map(height => "height {height.value.label()}"),
    move.turn.map(turn => "{turn.value.label}"),
    move.heading.map(
      heading => "{if move.is_continuing { "still" } else { "face" }} {heading.value.label}"
    ),
    move.distance.map(distance => "walk {distance.value.label()}"),
    if is_unmeasured { some("walk some way") } else { none },
    move.change.map(
      change => "{change.slope.value.name} {change.amount?.value.label() else "some way"}"
    ),
    if move.is_level { some("level") } else { none },
    move.height.map(height => "height {height.value.label()}"),
    if is_lost { some("lose bearings") } else { none },
  ].filter_map(fact => fact)
}
