// A left or a right that isn't an order to turn.
import ./helpers { found_in, route_in }

const north = "Head north for 1 km."

test "where the lane turns, Pip obeys only the order" {
  text = "{north} Where the lane turns right, go straight on for 500 m."
  expect found_in("{text} Continue north.").is_empty()
  expect found_in("{text} Continue east.") == ["turn: Head north > Continue east"]
  expect found_in("{north} Where the road turns left, turn right and go east.").is_empty()
  expect found_in("{north} Go straight on where the lane turns right. Continue north.").is_empty()
}

test "with no order, Pip turns with the lane" {
  expect found_in("{north} Where the lane turns right, follow it for 500 m. Continue east.")
    .is_empty()
  expect route_in("{north} The lane turns right.") == "N 1 km; E"
}

test "keeping to a bank or an edge is no turn, but keeping left at a fork is" {
  bank = "{north} Keep to the right bank of the river for 500 m. Bear left and go west."
  expect found_in(bank).is_empty() and route_in(bank).starts_with("N 1 km, N 500 m,")
  expect found_in(
    "{north} Keep to the left-hand edge of the field for 500 m. Turn left and go south."
  ) == ["turn: Head north > go south"]
  expect route_in("{north} Keep to the left at the fork.") == "N 1 km; NW"
}

test "a track that's only passed gets a doubt, and isn't taken" {
  expect found_in("{north} Pass a track turning left. Continue north.")
    == ["doubt:  > turning left"]
  expect found_in("{north} A farm track goes left here. Continue north.") == ["doubt:  > goes left"]
  expect found_in("{north} The church is immediately left of the path. Continue north.")
    == ["doubt:  > immediately left"]
  expect found_in("{north} Pass the church, turning left. Continue west.").is_empty()
}
