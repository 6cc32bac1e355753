// What a sentence asks of the walker, once it has been read.
import ./altimeter { Change }
import ./compass { Point, Turn }
import ./lengths { Length }
import ./span { Said, Span }

// The parts of a move happen in this order, whatever order they were written in.
pub data Move {
  start_height: Said<Length>? = none,
  turn: Said<Turn>? = none,
  heading: Said<Point>? = none,
  is_continuing: Bool = false,  // The heading is said to be the one that the walker has already.
  new_path: Span? = none,       // These words may hide a turn.
  winding: Span? = none,
  is_after_winding: Bool = false,  // As in "go east after the bend", the winding comes first.
  travel: Span? = none,
  names_way: Bool = false,  // As "follow the lane" and "head north through the wood" do.
  // It's an order to follow that way, which isn't said to be the last one.
  begins_way: Bool = false,
  distance: Said<Length>? = none,
  is_told_after: Bool = false,  // Only reading/repeats.stet uses this.
  change: Change? = none,
  is_slope_late: Bool = false,  // As in "walk 1 km and descend", the distance comes first.
  ends_slope: Bool = false,
  is_level: Bool = false,  // The way itself is called level, and not just a place on it.
  is_retracing: Bool = false,
  has_destination: Bool = false,
  passes_landmark: Bool = false,
  height: Said<Length>? = none,
}

pub fn Move.goes_on(self) -> Bool {
  @travel is not none or @distance is not none or @change is not none or @winding is not none
}

pub fn Move.is_steered(self) -> Bool { @turn is not none or @heading is not none }

// The words that cover ground, even if a later move measures it. "Head north" alone covers none.
pub fn Move.going(self) -> Span? {
  if @heading is none or @names_way { @travel else @winding } else { @winding }
}

pub fn Move.tells_ground(self) -> Bool { @is_level or (@change is not none and not @is_slope_late) }

// Retraced steps go back over the slopes that were walked, but don't say over how many.
pub fn Move.hides_slopes(self) -> Bool { @is_retracing and @change is none }

pub fn Move.only_turns_back(self) -> Bool { @turn?.value == :around and not @goes_on() }

// What a figure that sums up the walk is a sum of.
pub type Sum = whole_walk | so_far | ascent

pub data Total { sum: Sum, figure: Said<Length> }

// Why a sentence couldn't be understood.
pub type Doubt =
  | nothing_known
  | loose_side
  | loose_point
  | loose_figure
  | beyond_leg
  | echoed_turn
  | choice

// A sentence is followed whole or not at all.
pub type Sense = understood(moves: List<Move>, totals: List<Total>) | unclear(Said<Doubt>)

pub data Sentence { place: Span, sense: Sense }

pub fn Sentence.moves(self) -> [Move] {
  if @sense is :understood(moves, _) { moves } else { [] }
}

pub fn Sentence.totals(self) -> [Total] {
  if @sense is :understood(_, totals) { totals } else { [] }
}

// Whether every run of words that the move was read from passes the test.
pub spec fn Move.cites_only(self, passes: fn(Span) -> Bool) -> Bool {
  (if @start_height is some(height) { passes(height.words) })
    and (if @turn is some(turn) { passes(turn.words) })
    and (if @heading is some(heading) { passes(heading.words) })
    and (if @new_path is some(words) { passes(words) })
    and (if @winding is some(words) { passes(words) })
    and (if @travel is some(words) { passes(words) })
    and (if @distance is some(distance) { passes(distance.words) })
    and (if @change is some(change) { passes(change.slope.words) })
    and (if @change?.amount is some(amount) { passes(amount.words) })
    and (if @height is some(height) { passes(height.words) })
}

// Every fact that's read from a sentence has its words within that sentence.
pub spec fn Sense.lies_in(self, place: Span) -> Bool {
  match self {
    :unclear(doubt) => place.covers(doubt.words)
    :understood(moves, totals) => (every move in moves {
      move.cites_only(words => place.covers(words))
    }) and (every total in totals { place.covers(total.figure.words) })
  }
}
