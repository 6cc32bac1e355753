// Checks the figures that sum up a walk against what the walker found on the ground.
import ./lengths { Length, metre }
import ./moves { Total }
import ./span { Said }
import ./tally { Verdict, judge }
import ./walk { Stop, Walk }
import ./walker { Leg }

// `gaps` counts the unmeasured legs, and the unclear sentences that may be hiding one.
pub data LengthCheck { total: Total, legs: List<Said<Length>>, gaps: Int, verdict: Verdict }

pub fn check_lengths(walk: Walk) -> List<LengthCheck> {
  var checks = List<LengthCheck>()
  for at, stop in walk.stops {
    for total in stop.sentence.totals() {
      match total.sum {
        :whole_walk => checks.push(check_length(total, walk.stops, walk.walker.legs))
        :so_far =>
          checks.push(check_so_far(total, walk.stops[..at], walk.walker.legs[..stop.legs_walked]))
        :ascent => {}
      }
    }
  }

  checks.filter(check => not check.legs.is_empty())
}

// A leg that's written after the figure, in the same sentence, counts only if that clears the
// sheet. It does in "Reach the gate, 3 km from the start, after 1 km", but it's usually still to be
// walked.
fn check_so_far(total: Total, stops: [Stop], walked: [Leg]) -> LengthCheck {
  with_all = check_length(total, stops, walked)
  if with_all.verdict is :adds_up | :unsure { return with_all }
  check_length(total, stops, walked.filter(leg => leg.words.start < total.figure.words.start))
}

fn check_length(total: Total, stops: [Stop], walked: [Leg]) -> LengthCheck {
  // The legs are never said to fall short while any of the way is unmeasured or unclear.
  claim if result.verdict == :too_short {
    every leg in walked { leg.distance is not none }
  }

  claim if result.verdict == :too_short {
    every stop in stops { stop.sentence.sense is not :unclear(_) }
  }

  legs = walked.filter_map(leg => leg.distance.map(value => Said { value, words: leg.words }))
  gaps = walked.size - legs.size + stops.count(stop => stop.sentence.sense is :unclear(_))
  LengthCheck {
    total,
    legs,
    gaps,
    verdict: judge(total.figure.value, legs.map(leg => leg.value), gaps == 0),
  }
}

// `figures` are the heights and climbs that `climbed` was worked out from.
pub data AscentClash { advertised: Said<Length>, climbed: Int, figures: List<Said<Length>> }

// Directions leave out small rises, so an advertised ascent can only be shown to be too small. It
// isn't judged while the heights disagree among themselves.
pub fn check_ascents(walk: Walk) -> List<AscentClash> {
  if not walk.walker.height_clashes.is_empty() { return [] }
  (climbed, figures) = least_ascent(walk)
  totals = walk.totals().filter(
    total => total.sum == :ascent and climbed > total.figure.value.ticks * 11 / 10 + 10 * metre
  )
  totals.map(total => AscentClash { advertised: total.figure, climbed, figures })
}

// The known heights give one lower limit, and the measured climbs give another.
fn least_ascent(walk: Walk) -> (Int, List<Said<Length>>) {
  moves = walk.moves()
  heights = walk.walker.heights.values()
  var by_heights = 0
  for at in 1..heights.size { by_heights += max(0, heights[at] - heights[at - 1]) }
  climbs =
    moves.filter(move => move.change?.slope.value == :up).filter_map(move => move.change?.amount)
  by_climbs = climbs.sum(climb => Int(climb.value.ticks))
  if by_climbs >= by_heights { return (by_climbs, climbs) }
  (
    by_heights,
    moves.flat_map(
      move => [move.start_height, move.change?.amount, move.height].filter_map(figure => figure)
    ),
  )
}
