import ../cases/helpers { reading }

test "moves come in the order that they're walked" {
  (text, moves) = each(
    ("Walk 500 m north.", "N 500 m"),
    ("Walk 500 m and head north.", "500 m, N"),
    ("After 200 m turn left and go east for 1 km.", "200 m, left E 1 km"),
    ("Turn left after 200 m and go east for 1 km.", "200 m, left E 1 km"),
    ("Turn left and after 200 m turn right.", "left 200 m, right"),
    ("Turn left through the gate and go east.", "left E"),
    ("Walk north on a sinuous path.", "N winds"),
    ("Turn left, then right.", "left, right"),
    ("Head north after 200 m.", "200 m, N"),
    ("Heading north, bear right.", "N, half_right"),
    ("Walk 500 m north and 300 m east.", "N 500 m, E 300 m"),
    ("Follow the winding lane south for 1 km.", "S winds 1 km"),
    ("After the zigzags, head south.", "winds, S"),
  )
  expect reading(text) == moves
}

test "a sentence is given up on at the words that can't be placed" {
  (text, words) = each(
    ("Do not turn left.", "?not"),
    ("If it's wet, go east.", "?If"),
    ("The pub is 200 m north.", "?200 m"),
    ("Walk to the gate (300 m).", "?(300 m)"),
    ("Slither through the gap.", "?Slither through the gap."),
    ("Walk 2-3 km.", "?2"),
    ("Go north, then dawdle about.", "?then dawdle about."),
    ("Dawdle to the pond.", "?Dawdle to the pond."),
  )
  expect reading(text) == words
}
