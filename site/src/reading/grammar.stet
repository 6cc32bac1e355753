// Puts a sentence's phrases together into moves. "Walk 500 m north" is one move, in which the
// heading comes first, and "Walk 500 m and head north" is two.
import ../rules/altimeter { Change, Slope }
import ../rules/compass { Turn }
import ../rules/lengths { Length }
import ../rules/moves { Doubt, Move, Sense, Total }
import ../rules/span { Said, Span }
import ./phrases { Phrase }
import ./repeats { note_telling }
import ./tokens { Token }
import ./vocabulary { Meaning }
import ./wake { Wake }

// `wake` is what the earlier sentences left.
pub fn make_sense(phrases: [Phrase], tokens: [Token], sentence: Span, wake: Wake) -> Sense {
  proved require every phrase in phrases { phrase.cites_only(words => sentence.covers(words)) }
  claim result.lies_in(sentence)

  var draft = Draft { wake }
  for phrase in phrases {
    invariant draft.lies_in(sentence)

    draft.add(phrase, tokens) catch doubt {
      return :unclear(Said { value: doubt, words: phrase.words })
    }
  }

  if find_empty_clause(phrases, sentence) is some(words) {
    return :unclear(Said { value: Doubt.nothing_known, words })
  }

  draft.close()
  :understood(draft.moves, draft.totals)
}

// Each "then" promises something more to do, which the walker has to have understood.
fn find_empty_clause(phrases: [Phrase], sentence: Span) -> Span? {
  weighty = phrases.filter(
    phrase => phrase.meaning is not (:at | :after | :from | :to | :to_place | :duration)
  )
  if weighty.is_empty() { return sentence }
  for at, phrase in weighty {
    if phrase.meaning != :then { continue }
    next = weighty.get(at + 1) else return Span { start: phrase.words.start, end: sentence.end }
    if next.meaning == :then { return phrase.words.through(next.words) }
  }

  none
}

// `move` is the one that's still being filled in, and `wake` is what all those before it left.
data Draft {
  wake: Wake,
  moves: List<Move> = [],
  totals: List<Total> = [],
  move: Move = Move {},
  // The last phrase, as in "from the top at 500 m" or "after the zigzags".
  previous: Meaning = :harmless,
  // The words that will be a stretch of walking if a place or a time comes next.
  aim: Span? = none,
  // The words that make `move` a stretch of walking, even if it has no verb of travel.
  stretch: Span? = none,
  // The words by which `move` retraces its steps.
  retracing: Span? = none,
  // Whether `move` leads to a place, and not just "to" another verb.
  has_place: Bool = false,
  // Whether `move` had its distance before it was told to climb or descend.
  has_late_slope: Bool = false,
}

spec fn Draft.lies_in(self, place: Span) -> Bool {
  Sense.understood(@moves, @totals).lies_in(place)
    and @move.cites_only(words => place.covers(words))
    and (if @aim is some(words) { place.covers(words) })
    and (if @stretch is some(words) { place.covers(words) })
    and (if @retracing is some(words) { place.covers(words) })
}

fn Draft.add(edit self, phrase: Phrase, tokens: [Token]) {
  claim every place: Span {
    if (old self).lies_in(place) and phrase.cites_only(words => place.covers(words)) {
      @lies_in(place)
    }
  }

  // In "to the gate and climb for 500 m", the distance doesn't measure the way to the gate.
  if is_move_verb(phrase) and @has_place and @move.distance is none { @close() }
  if phrase.begins_way and @move.begins_way and @move.distance is none { @close() }
  if is_move_verb(phrase) or phrase.meaning is :leg | :bare_length | :then { @aim = none }

  match phrase.meaning {
    :turn(if_left, if_right) =>
      @add_turn(if phrase.slots.is_left { if_left } else { if_right }, phrase.words)
    :retrace => @add_retrace(phrase.words)
    :straight => @add_straight(phrase)
    :head | :keep | :facing | :bare_point => @add_heading(phrase)
    :winding => @add_winding(phrase.words)
    :new_path => @add_new_path(phrase.words)
    :back => @move.new_path = phrase.words
    :travel => @add_travel(phrase.words)
    :along => (@move.travel, @move.names_way) = (@move.travel else phrase.words, true)
    :leg | :leg_before
      if @wake.last_leg.is_repeated_by(phrase, tokens, @move, @waits_to_turn()) => {}
    :leg => @add_leg(length_in(phrase))
    :leg_before => @add_leg_before(length_in(phrase))
    :bare_length => @add_bare_length(length_in(phrase))
    :amount(:up) if @sums_up() => @totals.push(Total { sum: :ascent, figure: length_in(phrase) })
    :amount(:down) if @sums_up() => {}
    :slope(:down)
      if @sums_up()
        and @previous is :amount(_) | :total(:ascent)
        and not phrase.has_plain_verb => {}
    :slope(slope) | :sloping(slope) | :amount(slope) => @add_slope(slope, phrase)
    :level | :on_level | :flat_place | :levels_out => @add_level(phrase.meaning)
    :height if @previous == :from => @add_start_height(length_in(phrase))
    :from_height => @add_start_height(length_in(phrase))
    :height | :to_height => @add_height(length_in(phrase))
    :total(sum) => @totals.push(Total { sum, figure: length_in(phrase) })
    :landmark => @move.passes_landmark = true
    :cross | :crossing => @add_crossing(phrase)
    :at | :after => if not @move.is_steered() { @move.passes_landmark = true }
    :to => if @move.goes_on() { @move.has_destination = true }
    :to_place => @add_place()
    :duration => @add_duration(phrase.words)
    :then => @close()
    :from | :scenery | :halt | :harmless => {}
    :puzzle(doubt) => fail doubt
  }

  note_telling(edit @move, phrase, tokens)
  if phrase.names_way { @move.names_way = true }
  if phrase.begins_way { @move.begins_way = true }
  @previous = phrase.meaning
}

// Whether it's a verb of going or turning, and doesn't only describe, as "facing" and "uphill" do.
fn is_move_verb(phrase: Phrase) -> Bool {
  phrase.meaning is :turn(_, _)
    | :retrace
    | :straight
    | :head
    | :keep
    | :new_path
    | :travel
    | :slope(_)
    | :cross
}

fn length_in(phrase: Phrase) -> Said<Length> {
  phrase.slots.length else panic("its pattern has a length")
}

fn Draft.close(edit self) {
  claim every place: Span {
    if (old self).lies_in(place) { @lies_in(place) }
  }

  if @stretch.take() is some(words) {
    @move.travel = @move.travel else words
    @move.has_destination = true
  }

  if @retracing.take() is some(words) and @wake.winds_back(@move) {
    @move.winding = @move.winding else words
  }

  (@has_place, @has_late_slope) = (false, false)
  if @move != (Move {}) { @push(replace(edit @move, Move {})) }
}

fn Draft.push(edit self, take move: Move) {
  @wake.add(move)
  @moves.push(move)
}

fn Draft.has_arrived(self) -> Bool {
  @move.distance is not none or @move.height is not none or @move.has_destination
}

// Whether the walker has left the spot where the move began.
fn Draft.has_left(self) -> Bool {
  @has_arrived() or @move.passes_landmark or @move.winding is not none
}

// In "turn left after 200 m", the stretch comes before the turn.
fn Draft.waits_to_turn(self) -> Bool { @move.is_steered() and not @has_left() }

// Whether the sentence has told the walker to go anywhere, and isn't just describing something.
fn Draft.has_verb(self) -> Bool {
  @stretch is not none or (@moves + [@move]).any(move => move.goes_on() or move.is_steered())
}

// Whether the sentence has only described the outing, as in "this 5 km walk has 300 m of ascent and
// descent".
fn Draft.sums_up(self) -> Bool {
  @totals.any(total => total.sum != :so_far) and @moves.is_empty() and @move == (Move {})
}

fn Draft.add_turn(edit self, turn: Turn, words: Span) {
  if @has_left() or @move.is_steered() or @move.goes_on() { @close() }
  @move.turn = Said { value: turn, words }
  @aim = words
}

// "Turn around and retrace your steps" is one turn, though it's said twice.
fn Draft.add_retrace(edit self, words: Span) {
  has_turned_back = if @move == (Move {}) { @wake.has_turned_back } else { @move.only_turns_back() }
  if not has_turned_back { @add_turn(:around, words) }
  @move.is_retracing = true
  @retracing = words
  @aim = words
  @stretch = words
}

fn Draft.add_crossing(edit self, phrase: Phrase) {
  @move.passes_landmark = true
  if phrase.meaning == :cross or not @has_arrived() { @aim = phrase.words }

  // Fields are a stretch even with no place beyond them, unless they only describe another.
  if phrase.names_way and (phrase.meaning == :cross or not @move.goes_on()) { @add_place() }
}

// In "walk 2 km and cross the field to the inn", the crossing begins where the 2 km end.
fn Draft.add_place(edit self) {
  if @aim.take() is some(words) {
    if @has_arrived() { @begin_leg() }
    @stretch = words
  }

  if @move.goes_on() { @move.has_destination = true }
  @has_place = @move.goes_on() or @stretch is not none
}

// A time stands where a distance would, but doesn't measure its stretch. "After an hour" is walked
// before the turn that it's attached to.
fn Draft.add_duration(edit self, words: Span) {
  if @previous != :after {
    if @previous != :halt { @add_place() }
  } else if @waits_to_turn() and not @has_place {
    @push(Move { travel: words, has_destination: true })
  } else {
    if @has_place { @close() }
    @add_travel(words)
    @move.has_destination = true
  }
}

fn Draft.add_straight(edit self, phrase: Phrase) {
  words = phrase.words
  if not @move.is_steered() { @move.turn = Said { value: Turn.straight, words } }
  @move.travel = @move.travel else words
  if phrase.has_plain_verb and @has_arrived() { @aim = words }
}

fn Draft.add_heading(edit self, phrase: Phrase) {
  // There's no telling which way "north by west" or "north to north-east" is meant to be.
  is_second_way = @previous is :head | :keep | :facing | :bare_point
    and @move.heading?.value != phrase.slots.point
  if phrase.meaning == :bare_point and (not @has_verb() or (is_second_way and not @has_arrived())) {
    fail Doubt.loose_point
  }

  if @move.heading is not none or (is_move_verb(phrase) and @has_left()) { @close() }
  @move.heading = Said {
    value: phrase.slots.point else panic("its pattern has a point"),
    words: phrase.words,
  }

  @move.is_continuing = phrase.meaning == :keep
  if is_move_verb(phrase) { @add_travel(phrase.words) }
}

// In "go east to the gate, where the path winds", the winding is at the far end of the move.
fn Draft.add_winding(edit self, words: Span) {
  @move.winding = @move.winding else words
  if @previous is :at | :after and not @move.has_destination { @move.is_after_winding = true }
}

fn Draft.add_new_path(edit self, words: Span) {
  if @has_left() or @move.heading is not none or @move.goes_on() { @close() }
  @move.new_path = words
  @add_travel(words)
}

fn Draft.add_travel(edit self, words: Span) {
  if @has_arrived() { @close() }
  @move.travel = @move.travel else words
}

// In "walk 500 m and climb for 300 m", the climb belongs to the second leg.
fn Draft.begin_leg(edit self) {
  slope = if @has_late_slope and @move.height is none { @move.change.take() } else { none }
  @close()
  @move.change = slope
}

fn Draft.add_leg(edit self, length: Said<Length>) {
  if @move.distance is not none { @begin_leg() }
  @move.distance = length
}

fn Draft.add_leg_before(edit self, length: Said<Length>) {
  if @previous == :levels_out { @move.is_level = false }
  if @waits_to_turn() { @push(Move { distance: length }) } else { @add_leg(length) }
}

fn Draft.add_bare_length(edit self, length: Said<Length>) {
  may_be_height = @move.change is not none and length.value.unit is :metres | :feet
  if may_be_height or not @has_verb() or @move.distance is not none { fail Doubt.loose_figure }
  @move.distance = length
}

// "Climb uphill, gaining 80 m" is one climb, though it's said three times, but "walk uphill for
// 1 km and climb to the top" is two.
fn Draft.add_slope(edit self, slope: Slope, phrase: Phrase) {
  amount = phrase.slots.length
  is_late = phrase.has_plain_verb and @move.distance is not none
  if is_late { @aim = phrase.words }
  gives_amount = amount is not none and @move.change?.amount is none
  is_next_order =
    phrase.meaning is :slope(_) and (@move.height is not none or (is_late and not gives_amount))
  if edit @move.change is some(change) and change.slope.value == slope and not is_next_order {
    if amount is none { return }
    if change.amount is none {
      change.amount = amount
      return
    }
  }

  if @move.change is not none or @move.height is not none or (is_late and @move.is_retracing) {
    @close()
  }

  @move.change = Change { slope: Said { value: slope, words: phrase.words }, amount }
  @has_late_slope = is_move_verb(phrase) and @move.distance is not none
  @move.is_slope_late = is_late and @move.distance is not none
}

// Nothing is said of the way there in "to the flat summit" or "for 1 km, where it levels out".
fn Draft.add_level(edit self, meaning: Meaning) {
  @move.ends_slope = true
  is_of_way = match meaning {
    :level => @previous is not (:to_place | :at | :from | :landmark | :scenery)
    :levels_out => not @has_arrived()
    else => meaning == :on_level
  }

  if is_of_way { @move.is_level = true }
}

fn Draft.add_start_height(edit self, height: Said<Length>) {
  if @move.start_height is not none { @close() }
  @move.start_height = height
}

fn Draft.add_height(edit self, height: Said<Length>) {
  if @move.height is not none { @close() }
  @move.height = height
  if @move.goes_on() { (@move.has_destination, @has_place) = (true, true) }
}
