// What the walk so far means for the words that come next.
import ../rules/compass { Point }
import ../rules/moves { Move, Sense }
import ./repeats { LastLeg }

pub type Wake {
  // Whether the last move was only an about-turn.
  pub readonly has_turned_back: Bool = false,
  pub readonly last_leg: LastLeg = LastLeg(),
  // Whether the walk, up to any such about-turn, may be other than one straight line.
  is_bent: Bool = false,
  has_gone: Bool = false,
  has_turned: Bool = false,
  heading: Point?,
  // Whether `heading` comes from the way that the editor chose, and not from the sheet.
  is_heading_chosen: Bool = true,
}

pub fn Wake.new(start: Point? = none) -> Wake { Wake { heading: start } }

// Whether this move would retrace more than one straight line.
pub fn Wake.winds_back(self, move: Move) -> Bool {
  @is_bent or (@has_turned_back and move.turn is not none)
}

pub fn Wake.follow(edit self, sense: Sense) {
  match sense {
    :understood(moves, _) => {
      for move in moves { @add(move) }
    }
    :unclear(_) => (@is_bent, @last_leg) = (true, LastLeg())
  }
}

pub fn Wake.add(edit self, move: Move) {
  points = move.turn?.value.points else 0
  @heading = @heading?.turned(points)

  // There may be ground between two turns, but there's no corner in a first turn on the spot.
  turns = points != 0 and not move.only_turns_back() and (@has_gone or @has_turned)
  veers = if move.heading is some(stated) {
    stated.value != @heading and not (move.is_continuing and @heading is none)
  } else {
    move.new_path is not none and move.turn is none
  }

  if turns or (veers and @has_gone) or @has_turned_back or move.winding is not none {
    @is_bent = true
  }

  if move.heading is some(stated) { (@heading, @is_heading_chosen) = (stated.value, false) }

  // A new path may hide a turn, so it needn't go the chosen way.
  if @is_heading_chosen and move.new_path is not none and move.turn is none { @heading = none }
  @last_leg.follow(move)
  @has_gone = @has_gone or move.goes_on()
  @has_turned = @has_turned or points != 0
  @has_turned_back = move.only_turns_back()
}
