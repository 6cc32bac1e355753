import ../samples { samples }
import ./report { check }

fn words_where(text: Str, caret: Int, is_wanted: fn(Look) -> Bool) -> List<Text> {
  highlight(text, check(text), caret).filter(run => is_wanted(run.look)).map(run => run.text)
}

const wrong_turn = "Head north, café. Rest. Turn left and go east."

test "a contradiction is always marked, but its earlier words only while it's selected" {
  expect words_where(wrong_turn, 0, look => look.mark == :turn) == ["Turn left", "go east"]
  expect words_where(wrong_turn, 0, look => look.role != :unrelated).is_empty()
  expect words_where(wrong_turn, 42, look => look.role == :earlier) == ["Head north"]
  expect words_where(wrong_turn, 42, look => look.role == :earlier_sentence) == [", café."]
  expect words_where(wrong_turn, 20, look => look.is_underfoot) == ["Rest."]
}

test "of two notes in a sentence, the caret picks the one that it's in" {
  text = "Head north at 90 m. Turn left and go east, down to 99 m."
  expect words_where(text, 36, look => look.role == :earlier) == ["Head north"]
  expect words_where(text, 53, look => look.role == :earlier) == ["90 m"]
}

test "the runs spell the text, wherever the caret is" (caret: u16) {
  text = samples[Int(caret) % samples.size].text
  expect words_where(text, caret, _ => true).join("") == text
}
