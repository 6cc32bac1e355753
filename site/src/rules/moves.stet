// What a sentence asks of the walker, once it has been read.
import ./altimeter { Change }
import ./compass { Point, Turn }
import ./lengths { Length }
import ./span { Said, Span }

// The parts of a move happen in this order, whatever order they were written in.
pub data Move {
  start_height: Said<Length>? = none,
  turn: Said<Turn>? = none,
  heading: Said<Point>? = none,
  is_continuing: Bool = false,  // The heading is said to be the one that the walker has already.
  new_path: Span? = none,       // These words may hide a turn.
  winding: Span? = none,
  is_after_winding: Bool = false,  // As in "go east after the bend", the winding comes first.
  travel: Span? = none,
  distance: Said<Length>? = none,
  change: Change? = none,
  is_level: Bool = false,
  has_destination: Bool = false,
  passes_landmark: Bool = false,
  height: Said<Length>? = none,
}

pub fn Move.goes_on(self) -> Bool {
  @travel is not none or @distance is not none or @change is not none or @winding is not none
}

pub fn Move.is_steered(self) -> Bool { @turn is not none or @heading is not none }

// What a figure that sums up the walk is a sum of.
pub type Sum = whole_walk | so_far | ascent

pub data Total { sum: Sum, figure: Said<Length> }

// Why a sentence couldn't be understood.
pub type Doubt = nothing_known | loose_side | loose_point | loose_figure | beyond_leg | choice

// A sentence is followed whole or not at all.
pub type Sense = understood(moves: List<Move>, totals: List<Total>) | unclear(Said<Doubt>)

pub data Sentence { place: Span, sense: Sense }

pub fn Sentence.moves(self) -> [Move] {
  if @sense is :understood(moves, _) { moves } else { [] }
}

pub fn Sentence.totals(self) -> [Total] {
  if @sense is :understood(_, totals) { totals } else { [] }
}
