import ./tokens { span_of }

fn split(text: Str) -> Text {
  split_sentences(text).map(sentence => "{span_of(sentence).quote(text)}").join("|")
}

expect split("Go 1.5 km. Stop! (Rest.) Go on") == "Go 1.5 km.|Stop!|(Rest.)|Go on"
expect split("Walk approx. 2 km to St. Mary's. Rest.") == "Walk approx. 2 km to St. Mary's.|Rest."
expect split("1. Go north\n2) go east\n(3) Rest\n• Eat") == "Go north|go east|Rest|Eat"
expect split("head north\nturn left") == "head north|turn left"
expect split(" \n...\n") == ""

test "a line that was only wrapped goes on" {
  expect split("At the gate turn\nleft.") == "At the gate turn\nleft."
  long = "Follow the old drove road over the moor for 800\nmetres."
  expect split(long) == long
}

test "a St. ends a sentence just between two capitalised words, the first not its opening" {
  (start, is_name) = each(
    ("Go along High", true),
    ("Rest. Cross Mill", true),
    ("Go along HIGH", true),
    ("Go to", false),
    ("Go to Otley,", false),
    ("Pass", false),
    ("Rest. (Pass", false),
    ("1. Pass", false),
  )
  (next, is_capitalised) = each(("Do not cross.", true), ("Mary's.", true), ("for 1 km.", false))
  expect split("{start} St. {next}").contains("St.|") == (is_name and is_capitalised)
}

expect split("Go along High St. A path leads on.") == "Go along High St.|A path leads on."
expect split("GO TO ST. MARY'S.") == "GO TO ST. MARY'S."

test "no word is lost between sentences" (text: Text) {
  kept = split_sentences(text).flatten().filter(token => token.kind == :word)
  expect kept == tokenize(text).filter(token => token.kind == :word)
}
