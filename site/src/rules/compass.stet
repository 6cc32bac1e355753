// The points of the compass, and what a turn does to them.
import json { Json }

pub table Point    | label: Str         | letters: Str {
  north            | "north"            | "N"
  north_north_east | "north-north-east" | "NNE"
  north_east       | "north-east"       | "NE"
  east_north_east  | "east-north-east"  | "ENE"
  east             | "east"             | "E"
  east_south_east  | "east-south-east"  | "ESE"
  south_east       | "south-east"       | "SE"
  south_south_east | "south-south-east" | "SSE"
  south            | "south"            | "S"
  south_south_west | "south-south-west" | "SSW"
  south_west       | "south-west"       | "SW"
  west_south_west  | "west-south-west"  | "WSW"
  west             | "west"             | "W"
  west_north_west  | "west-north-west"  | "WNW"
  north_west       | "north-west"       | "NW"
  north_north_west | "north-north-west" | "NNW"
}

pub Point is Json

// A turn is counted in points, clockwise, so a right angle is four.
pub table Turn | points: Int | label: Str {
  straight     | 0           | "go straight on"
  left         | -4          | "turn left"
  right        | 4           | "turn right"
  around       | 8           | "turn around"
  half_left    | -2          | "bear left"
  half_right   | 2           | "bear right"
  sharp_left   | -6          | "turn sharp left"
  sharp_right  | 6           | "turn sharp right"
}

// The claims measure angles as a protractor would, in tenths of a degree clockwise. These two are
// written out apart from the tables above, so that a slip in those can't change the claims too.
pub spec fn angle_of_point(point: Point) -> Int {
  opaque

  claim result == 225 * Int(point)

  match point {
    :north => 0
    :north_north_east => 225
    :north_east => 450
    :east_north_east => 675
    :east => 900
    :east_south_east => 1125
    :south_east => 1350
    :south_south_east => 1575
    :south => 1800
    :south_south_west => 2025
    :south_west => 2250
    :west_south_west => 2475
    :west => 2700
    :west_north_west => 2925
    :north_west => 3150
    :north_north_west => 3375
  }
}

pub spec fn angle_of_turn(turn: Turn) -> Int {
  opaque

  claim result == 225 * turn.points

  match turn {
    :straight => 0
    :half_right => 450
    :right => 900
    :sharp_right => 1350
    :around => 1800
    :half_left => -450
    :left => -900
    :sharp_left => -1350
  }
}

pub fn Point.degrees(self) -> F64 { F64(Int(self)) * 22.5 }

pub fn Point.turned(self, points: Int) -> Point {
  claim Int(result) == (Int(self) + points).floor_mod(16)

  Point.all[(Int(self) + points.floor_mod(16)) % 16]
}

// How many points lie between the two, going the shorter way round.
fn Point.gap_to(self, other: Point) -> Int {
  gap = (Int(self) - Int(other)).abs()
  min(gap, 16 - gap)
}

// Paths seldom meet at right angles, so headings agree if they're within 45° of each other.
pub fn Point.agrees_with(self, other: Point) -> Bool {
  claim result == ((Int(other) - Int(self)).floor_mod(16) is 0 | 1 | 2 | 14 | 15)

  @gap_to(other) <= 2
}

// The turn that best describes going from one heading to another.
pub fn turn_between(from: Point, to: Point) -> Turn {
  Turn.all.min_by(turn => from.turned(turn.points).gap_to(to)) else panic("there are turns")
}

// However generous the allowance, it never excuses a left that should have been a right.
pub proof fn left_is_never_taken_for_right(from: Point, turn: Turn) {
  claim if turn is not (:straight | :around) {
    not from.turned(turn.points).agrees_with(from.turned(-turn.points))
  }
}
