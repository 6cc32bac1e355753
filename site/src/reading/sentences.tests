import ./tokens { span_of }

fn split(text: Str) -> Text {
  split_sentences(text).map(sentence => "{span_of(sentence).quote(text)}").join("|")
}

expect split("Go 1.5 km. Stop! (Rest.) Go on") == "Go 1.5 km.|Stop!|(Rest.)|Go on"
expect split("Walk approx. 2 km to St. Mary's. Rest.") == "Walk approx. 2 km to St. Mary's.|Rest."
expect split("1. Go north\n2) go east\n(3) Rest\n• Eat") == "Go north|go east|Rest|Eat"
expect split("head north\nturn left") == "head north|turn left"
expect split(" \n...\n") == ""

test "a line that was only wrapped goes on" {
  expect split("At the gate turn\nleft.") == "At the gate turn\nleft."
  long = "Follow the old drove road over the moor for 800\nmetres."
  expect split(long) == long
}

test "no word is lost between sentences" (text: Text) {
  kept = split_sentences(text).flatten().filter(token => token.kind == :word)
  expect kept == tokenize(text).filter(token => token.kind == :word)
}
