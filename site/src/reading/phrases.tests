import ./tokens { tokenize }

fn meanings(text: Str) -> List<Meaning> {
  find_phrases(tokenize(text)).map(phrase => phrase.meaning)
}

expect meanings("Turn left and go east") == [:turn(:left, :right), :head]
expect meanings("Keep north") == [:keep]

test "a side is a turn only where it's one to take" {
  expect meanings("Take the second stile on your left") == [:turn(:left, :right)]
  expect meanings("Keep the wall on your left") == [:scenery]
  expect meanings("Follow the right of way") == [:travel]
  expect meanings("Use the gate on your left") == [:puzzle(:loose_side)]
}

test "the small words say what a figure measures" {
  expect meanings("Climb 100 m") == [:slope(:up)]
  expect meanings("Climb for 100 m") == [:slope(:up), :leg]
  expect meanings("Climb to 100 m") == [:slope(:up), :to_height]
  expect meanings("A 5 km circular walk") == [:total(:whole_walk)]
  expect meanings("After 500 m walk north") == [:leg_before, :head]
  expect meanings("The tower is 30 m high").is_empty()
}

test "around may be a turn, a bend or a guess" {
  expect meanings("Turn around") == [:turn(:around, :around)]
  expect meanings("Walk around the lake") == [:travel, :winding]
  expect meanings("Walk around 200 m") == [:travel, :bare_length]
}
