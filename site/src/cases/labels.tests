// Lines such as "Grade: A", which stand above the directions.
import ../reading/sentences { split_sentences }
import ../reading/tokens { span_of }
import ./helpers { notes_in }

test "a grade or an inn's name doesn't swallow the first direction" {
  expect notes_in("Mill Walk\nGrade: A\n\nHead north for 3 km. Turn left and go east.")
    == ["turn: Head north > Turn left|go east"]
  expect notes_in(
    "Mill Walk\nDistance: 5 km\nRefreshments: The King's Head\n"
      + "Head north for 3 km. Turn left and go west for 2 km."
  ).is_empty()
}

test "nor does a name swallow the first item of a list" {
  expect notes_in("Mill Walk\nParking: Beachy Head\n(1) Head north for 1 km.\n(2) TL and go east.")
    == ["turn: Head north > TL|go east"]
}

expect notes_in("Mill Walk\nParking: beside the\nMill Inn\nHead north for 3 km.").is_empty()

const labels: List<Text> = [
  "Grade", "Refreshments", "PARKING", "Start", "Nearest pub", "Start/finish", "Grid ref.",
  "How to get there", "• Note",
]

// Any word may end a name, so these have every word that a line has been known to wrap after.
const last_words = """
  A An The And Then For To At Of On After About Turn Bear Head Go Toward Towards Past Through Beyond
  By Via Into Onto Along Alongside Across Beside Near From With In Until Reach Reaching Pass Passing
  Cross Crossing Follow Following Enter Join B Arms HEAD A- Bull,
  """

table Lead | words: Str {
  bare     | ""
  name     | "The King's "
  long     | "tea and cakes are served all day at the Old "
  wrapped  | "beside the\nBlack "
  second   | "None here. Try the Black "
}

table Gap | words: Str {
  line    | "\n"
  windows | " \r\n"
  blank   | "\n\n"
  spaces  | "\r\n \t\r\n"
}

// Whether the direction is a sentence of its own, below the labelled line.
fn stands_alone(above: Str, direction: Str) -> Bool {
  text = "Mill Walk\n{above}{direction}"
  split_sentences(text).last().map(tokens => "{span_of(tokens).quote(text)}") == direction
}

test "no name or grade swallows the direction below it" (pick: u8, lead: Lead, gap: Gap) {
  label = labels[Int(pick) % labels.size]
  for word in last_words.words() {
    above = "{label}: {lead.words}{word}{gap.words}"
    for direction in ["Head north.", "TL.", "At the inn, go east.", "(Go east.)"] {
      expect (above, stands_alone(above, direction)) == (above, true)
    }
  }
}

test "nor does a short line swallow an order in small letters" {
  above = each("Grade: A", "Refreshments: The King's Head", "Pub: The Black Bear")
  expect stands_alone("{above}\n", each("head north.", "turn left.", "follow the lane."))
}

test "a labelled line ends at a blank line, whatever it ends in" (pick: u8, lead: Lead) {
  label = labels[Int(pick) % labels.size]
  for word in last_words.words() {
    for gap in [Gap.blank, Gap.spaces] {
      above = "{label}: {lead.words}{word.lower_ascii()}{gap.words}"
      expect stands_alone(above, "Head north.") and stands_alone(above, "500 m on, turn left.")
    }
  }
}

test "any other wrapped line goes on" {
  (above, below) = each(
    ("Parking: beside the", "Mill Inn."),
    ("Refreshments: The King's Head", "on the green."),
    ("Distance: About", "5 km."),
    ("Step 1: Head", "north."),
    ("Map: Explorer 297,", "Lower Wharfedale."),
    ("Note: if the ford is flooded, then at Mill Farm", "turn left."),
    ("Walk to The", "Mill Inn."),
    ("Walk to the\n", "Mill Inn."),
    ("Meet at 10:30 at The", "Mill Inn."),
    ("Turn left at the old sign: The", "Mill Inn."),
  )
  expect not stands_alone("{above}\n", below)
}
