// Where a sentence ends, in paragraphs, in lists and in lines that have been wrapped.
import ../reading/sentences { split_sentences }
import ../reading/tokens { span_of, tokenize }
import ./helpers { notes_in, titles_in }
import ./routes { citations }

fn split(text: Str) -> Text {
  split_sentences(text).map(sentence => "{span_of(sentence).quote(text)}").join("|")
}

expect split("Go 1.5 km. Stop! (Rest.) Go on") == "Go 1.5 km.|Stop!|(Rest.)|Go on"
expect split("Walk approx. 2 km to St. Mary's. Rest.") == "Walk approx. 2 km to St. Mary's.|Rest."
expect split("1. Go north\n2) go east\n(3) Rest\n• Eat") == "Go north|go east|Rest|Eat"
expect split("head north\nturn left") == "head north|turn left"
expect split(" \n...\n") == ""

test "a line that was only wrapped goes on" {
  expect split("At the gate turn\nleft.") == "At the gate turn\nleft."
  long = "Follow the old drove road over the moor for 800\nmetres."
  expect split(long) == long
}

test "a St. ends a sentence just between two capitalised words, the first not its opening" {
  (start, is_name) = each(
    ("Go along High", true),
    ("Rest. Cross Mill", true),
    ("Go along HIGH", true),
    ("Go to", false),
    ("Go to Otley,", false),
    ("Pass", false),
    ("Rest. (Pass", false),
    ("1. Pass", false),
  )
  (next, is_capitalised) = each(("Do not cross.", true), ("Mary's.", true), ("for 1 km.", false))
  expect split("{start} St. {next}").contains("St.|") == (is_name and is_capitalised)
}

expect split("Go along High St. A path leads on.") == "Go along High St.|A path leads on."
expect split("GO TO ST. MARY'S.") == "GO TO ST. MARY'S."

test "no word is lost between sentences" (text: Text) {
  kept = split_sentences(text).flatten().filter(token => token.kind == :word)
  expect kept == tokenize(text).filter(token => token.kind == :word)
}

test "a sentence may end in “High St.”, but not at “St. Mary's”" {
  expect notes_in("Head north along High St. Potter about a bit. Turn left and go east.")
    == ["doubt:  > Potter about a bit."]
  expect notes_in("Head north for 1 km to St. Mary's church. Turn left and go east.")
    == ["turn: Head north > Turn left|go east"]
}

test "a semicolon or a wrapped name doesn't hide a wrong turn" {
  text = each(
    "Head north; then turn left and go east.",
    "1. Head north;\n2. Turn left and go east.",
    "Head north along the old drove road for 2 km until you reach\nManor Farm. Turn left and go east.",
  )
  expect titles_in(text) == ["That turn doesn’t lead east"]
}

test "a long line may wrap before a name, whatever leads to it" {
  lead = each(
    "to",
    "towards",
    "past",
    "through",
    "beyond",
    "by",
    "via",
    "into",
    "along",
    "beside",
    "near",
    "from",
    "to reach",
    "passing",
    "crossing",
    "and pass",
    "following",
  )
  text = "Distance: 2 km. Walk north along the old drove road for 2 km, {lead} Manor Moss."
  expect citations(text.replace(" Manor", "\nManor")) == citations(text)
}
