// The walker, who follows one move at a time with a compass and an altimeter.
import ./altimeter { Altimeter, Change, HeightClash }
import ./bearings { Bearings, HeadingClash, angle_after }
import ./compass { Point, angle_of_point }
import ./lengths { Length }
import ./moves { Doubt, Move }
import ./promises {
  Cue, Past, WrongTurn, distances_in, heading_after, heights_in, if_stated, is_at_turn, is_founded,
  is_told_ahead, is_whole_leg, joins_neighbours, keeps_chosen_way, losses_in, slopes_in,
  sure_heights_in, turns_after, wrong_turns,
}
import ./span { Places, Said, Span }

// Why the walker lost its bearings.
pub type Loss = unclear(Doubt) | winding | new_path

// A stretch of walking. On a winding one, `heading` is only the general drift. `swing` is how
// many points the walker turned before it, which even a lost walker knows.
pub data Leg { words: Span, heading: Point?, swing: Int, distance: Length?, is_winding: Bool }

pub fn Leg.is_adrift(self) -> Bool { @heading is none or @is_winding }

pub spec fn distances_along(legs: [Leg]) -> [Said<Length>] {
  legs.filter_map(leg => leg.distance.map(value => Said { value, words: leg.words }))
}

// A height that was known after this many legs, because it was stated or else by reckoning.
pub data SpotHeight { legs: Size, ticks: Int, is_stated: Bool }

pub type Walker {
  pub readonly bearings: Bearings,
  pub readonly altimeter: Altimeter = Altimeter(),
  pub readonly legs: List<Leg> = [],
  pub readonly heights: List<SpotHeight> = [],
  pub readonly heading_clashes: List<HeadingClash> = [],
  pub readonly height_clashes: List<HeightClash> = [],
  pub readonly losses: List<Said<Loss>> = [],
  has_walked_slope: Bool = false,
  // Whether a slope or a "level" is waiting for the leg that it describes.
  is_ground_told: Bool = false,
  swing: Int = 0,
}

pub fn Walker.new(start: Point?) -> Walker {
  claim result.is_lost() == (start is none)

  Walker { bearings: Bearings(start: start) }
}

pub fn Walker.is_lost(self) -> Bool { @bearings.course is none and @bearings.chosen is none }

pub spec fn Walker.has_followed(self, past: Past) -> Bool {
  @has_steered_by(past)
    and @has_climbed_by(hills_in(past.cues))
    and @has_crossed(ground_in(past.cues))
    and distances_along(@legs) == distances_in(past.cues)
}

// Whether the walker's course, clashes of headings and losses are just what these cues call for.
spec fn Walker.has_steered_by(self, past: Past) -> Bool {
  (start, cues) = (past.start, past.cues)
  @bearings.course?.heading == heading_after(cues)
    and (if @bearings.course is some(course) {
      course.turns == turns_after(cues) and course.has_just_turned == is_at_turn(cues)
    })
    and (if start is some(way) and keeps_chosen_way(cues) {
      @bearings.chosen is some(point)
        and angle_of_point(point) == angle_after(way, turns_after(cues)).floor_mod(3600)
    } else {
      @bearings.chosen is none
    })
    and @heading_clashes.map(clash => as_wrong_turn(clash)) == wrong_turns(cues)
    and @losses == losses_in(start, cues)
}

// The heights and the slopes that a sheet has stated so far.
spec data Hills { heights: [Said<Length>?], slopes: [Change] }

spec fn hills_in(cues: [Cue]) -> Hills {
  Hills { heights: heights_in(cues), slopes: slopes_in(cues) }
}

spec fn Walker.has_climbed_by(self, hills: Hills) -> Bool {
  @altimeter.rests_on(hills.heights.last() else none, hills.slopes)
    and every clash in @height_clashes { is_founded(clash, hills.heights, hills.slopes) }
}

// What a sheet has said so far of the ground between its heights.
spec data Ground { heights: [Said<Length>?], is_told_ahead: Bool }

spec fn ground_in(cues: [Cue]) -> Ground {
  Ground { heights: sure_heights_in(cues), is_told_ahead: is_told_ahead(cues) }
}

spec fn Walker.has_crossed(self, ground: Ground) -> Bool {
  (@altimeter.sure_base() is none or @altimeter.sure_base() == (ground.heights.last() else none))
    and (not @is_ground_told or ground.is_told_ahead)
    and every clash in @height_clashes {
      clash.before.untold is not none or joins_neighbours(clash, ground.heights)
    }
}

// Whether all the words that the walker has kept are in these places.
pub spec fn Walker.lies_in(self, places: Places) -> Bool {
  (if @bearings.course is some(course) { course.lies_in(places) })
    and @altimeter.lies_in(places)
    and (every leg in @legs { places.hold(leg.words) })
    and (every clash in @heading_clashes { clash.lies_in(places) })
    and (every clash in @height_clashes { clash.lies_in(places) })
    and (every loss in @losses { places.hold(loss.words) })
}

pub spec fn as_wrong_turn(clash: HeadingClash) -> WrongTurn {
  WrongTurn { earlier: clash.course.heading, turns: clash.course.turns, stated: clash.stated }
}

// A sentence that wasn't understood may have turned or climbed any way at all.
pub fn Walker.give_up(edit self, doubt: Said<Doubt>) {
  claim @is_lost() and @altimeter.height() is none
  claim @losses == old @losses + [Said { value: Loss.unclear(doubt.value), words: doubt.words }]
  claim @heading_clashes == old @heading_clashes and @height_clashes == old @height_clashes
  claim every past: Past {
    if (old self).has_steered_by(past) { @has_steered_by(past.then(Cue.muddle(doubt))) }
  }

  claim every past: Past {
    if (old self).has_climbed_by(hills_in(past.cues)) {
      @has_climbed_by(hills_in(past.cues + [Cue.muddle(doubt)]))
    }
  }

  claim every past: Past {
    if (old self).has_crossed(ground_in(past.cues)) {
      @has_crossed(ground_in(past.cues + [Cue.muddle(doubt)]))
    }
  }

  (@altimeter, @is_ground_told) = (Altimeter(), false)
  @lose_bearings(:unclear(doubt.value), doubt.words)
}

// `leg` has the words that make this move a stretch of walking, if it is one.
pub fn Walker.make(edit self, move: Move, leg: Span?) {
  proved require leg is not none or not is_whole_leg(move)

  // A lost walker judges no turns, and only a heading ends that.
  claim if old @is_lost() { @heading_clashes == old @heading_clashes }
  claim if old @is_lost() and move.heading is none { @is_lost() }
  claim if move.heading is not none and move.winding is none { not @is_lost() }

  // A path that winds leaves the walker lost, even if it's said to wind north, and it says so.
  claim if move.winding is some(words) {
    @is_lost() and @losses.last() == Said { value: Loss.winding, words }
  }

  // Nobody is faulted for the way that a new path goes, unless they've said how to turn onto it.
  claim if move.new_path is not none
      and move.turn is none
      and (old @bearings.course)?.has_just_turned != true {
    @heading_clashes == old @heading_clashes
  }

  // A clash blames this move's own heading, and cites the heading that was given before it.
  claim @heading_clashes.size <= old @heading_clashes.size + 1
  claim if @heading_clashes.get(old @heading_clashes.size) is some(clash) {
    move.heading == clash.stated and (old @bearings.course)?.heading == clash.course.heading
  }

  // These carry `follow`'s claims from one move to the next.
  claim every past: Past {
    if (old self).has_steered_by(past) { @has_steered_by(past.then(Cue.move(move))) }
  }

  claim every past: Past {
    if (old self).has_climbed_by(hills_in(past.cues)) {
      @has_climbed_by(hills_in(past.cues + [Cue.move(move)]))
    }
  }

  claim every past: Past {
    if (old self).has_crossed(ground_in(past.cues)) {
      @has_crossed(ground_in(past.cues + [Cue.move(move)]))
    }
  }

  claim every places: Places {
    if (old self).lies_in(places)
        and move.cites_only(words => places.hold(words))
        and (if leg is some(words) { places.hold(words) }) {
      @lies_in(places)
    }
  }

  claim distances_along(@legs)
    == distances_along(old @legs)
      + (if leg is some(words) and move.distance is some(distance) {
        [Said { value: distance.value, words }]
      } else {
        []
      })

  @steer(move)
  if move.goes_on() or move.passes_landmark { @bearings.walk_on() }
  @cover_ground(move, leg)
  if move.winding is some(words) { @lose_bearings(:winding, words) }
}

fn Walker.steer(edit self, move: Move) {
  if move.new_path is some(words)
      and not move.is_steered()
      and move.winding is none
      and not @is_lost() {
    @lose_bearings(:new_path, words)
  }

  if move.turn is some(turn) {
    @bearings.turn(turn)
    @swing += turn.value.points
  }

  heading = move.heading else return

  // In "turn left after the zigzags, heading east", the winding comes before the turn.
  if move.winding is some(words) and (move.is_after_winding or words.start < heading.words.start) {
    @bearings.lose()
  }

  // In "join the lane and continue east", joining it may have been the turn.
  is_same_way = move.is_continuing and move.new_path is none
  if @bearings.head(heading, is_same_way) is some(clash) { @heading_clashes.push(clash) }
}

fn Walker.cover_ground(edit self, move: Move, leg: Span?) {
  if move.start_height is some(height) { @arrive(height) }
  if move.hides_slopes() { @altimeter = Altimeter() }
  if move.ends_slope { @altimeter.end_slope() }
  if move.change is some(change) {
    @altimeter.begin_slope(change)
    @has_walked_slope = false
  }

  if move.tells_ground() { @is_ground_told = true }
  if (leg else move.going()) is some(words) and not @is_ground_told {
    @altimeter.cross_untold(words)
  }

  if leg is some(words) {
    // A slope lasts for one leg, and so does level ground.
    @is_ground_told = false
    if @has_walked_slope { @altimeter.end_slope() }
    @has_walked_slope = true
    @legs.push(Leg {
      words,
      heading: @bearings.facing(),
      swing: replace(edit @swing, 0),
      distance: move.distance?.value,
      is_winding: move.winding is not none,
    })

    @note_height(is_stated: false)
  }

  if move.height is some(height) { @arrive(height) }
}

fn Walker.arrive(edit self, height: Said<Length>) {
  claim every hills: Hills {
    if (old self).has_climbed_by(hills) {
      @has_climbed_by(Hills { ..hills, heights: hills.heights + if_stated(height) })
    }
  }

  claim every ground: Ground {
    if (old self).has_crossed(ground) {
      @has_crossed(Ground { heights: ground.heights + if_stated(height), is_told_ahead: false })
    }
  }

  if @altimeter.arrive(height) is some(clash) { @height_clashes.push(clash) }
  @is_ground_told = false
  @note_height(is_stated: true)
}

// A stated height corrects a reckoned one. Of those before the first leg, only the last is on the
// walk, since a sheet may open with its highest and lowest.
fn Walker.note_height(edit self, is_stated: Bool) {
  ticks = @altimeter.height() else return
  if @heights.last() is some(last)
      and last.legs == @legs.size
      and (not last.is_stated or last.legs == 0) {
    _ = @heights.pop()
  }

  @heights.push(SpotHeight { legs: @legs.size, ticks, is_stated })
}

fn Walker.lose_bearings(edit self, loss: Loss, words: Span) {
  @bearings.lose()
  @losses.push(Said { value: loss, words })
}
