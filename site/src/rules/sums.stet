// Checks the figures that sum up a walk against what the walker found on the ground.
import ./lengths { Length, metre }
import ./moves { Move, Total }
import ./span { Places, Said }
import ./tally { Verdict, judge }
import ./walk { Stop, Walk }
import ./walker { Leg }

// `gaps` counts the unmeasured legs, and the unclear sentences that may be hiding one.
pub data LengthCheck { total: Total, legs: List<Said<Length>>, gaps: Int, verdict: Verdict }

pub fn check_lengths(walk: Walk) -> List<LengthCheck> {
  claim every check in result { is_fair(check, walk) and not check.legs.is_empty() }

  // No advertised length is passed over, once there's a measured leg to check it against.
  spec has_distance = any leg in walk.walker.legs { leg.distance is not none }
  claim if has_distance {
    every stop in walk.stops { are_checked(stop.sentence.totals(), result) }
  }

  claim every places: Places {
    if walk.lies_in(places) {
      every check in result { sum_lies_in(check.total.figure, check.legs, places) }
    }
  }

  var checks = List<LengthCheck>()
  for at, stop in walk.stops {
    invariant every done in walk.stops[..at] { are_checked(done.sentence.totals(), checks) }

    for total in stop.sentence.totals() {
      invariant every check in checks { is_fair(check, walk) }

      match total.sum {
        :whole_walk => checks.push(check_length(total, walk.stops, walk.walker.legs))
        :so_far => checks.push(check_so_far(total, walk, at))
        :ascent => {}
      }
    }
  }

  checks.filter(check => not check.legs.is_empty())
}

spec fn is_fair(check: LengthCheck, walk: Walk) -> Bool {
  opaque

  (stops, legs) = (walk.stops, walk.walker.legs)

  // It cites a total that's in the sheet, and legs that were walked.
  is_cited =
    (any stop in stops { stop.sentence.totals().has(check.total) }) and cites_only(check, legs)

  if check.total.sum == :whole_walk {
    // An advertised length is judged against every measured leg, once each. The legs are never said
    // to fall short of it while any leg is unmeasured or any sentence is unclear.
    is_cited
      and is_judged_on(check, stops, legs)
      and (check.verdict != :too_short or is_all_known(stops, legs))
  } else {
    // Nor do they fall short of a distance so far, unless all that's written before it is known.
    is_cited
      and (check.verdict != :too_short
        or any at in 0..stops.size { is_known_up_to(check.total, walk, at) })
  }
}

spec fn is_all_known(stops: [Stop], legs: [Leg]) -> Bool {
  (every stop in stops { stop.sentence.sense is not :unclear(_) })
    and (every leg in legs { leg.distance is not none })
}

// `total` is in the sentence `at`, and nothing before it is unclear or unmeasured.
spec fn is_known_up_to(total: Total, walk: Walk, at: Int) -> Bool {
  here = walk.stops.get(at) else return false
  here.sentence.totals().has(total)
    and (every stop in walk.stops[..at] { stop.sentence.sense is not :unclear(_) })
    and (every count, leg in walk.walker.legs {
      if count < here.legs_walked and leg.words.start < total.figure.words.start {
        leg.distance is not none
      }
    })
}

spec fn is_judged_on(check: LengthCheck, stops: [Stop], legs: [Leg]) -> Bool {
  distances = legs.filter_map(leg => leg.distance)
  check.legs.map(leg => leg.value) == distances
    and check.verdict == judge(check.total.figure.value, distances, is_all_known(stops, legs))
}

spec fn are_checked(totals: [Total], checks: [LengthCheck]) -> Bool {
  every total in totals {
    total.sum != :whole_walk or any check in checks { check.total == total }
  }
}

spec fn cites_only(check: LengthCheck, legs: [Leg]) -> Bool {
  every cited in check.legs {
    any leg in legs { leg.words == cited.words and leg.distance == cited.value }
  }
}

// A leg that's written after the figure, in the same sentence, counts only if that clears the
// sheet. It does in "Reach the gate, 3 km from the start, after 1 km", but it's usually still to be
// walked.
fn check_so_far(total: Total, walk: Walk, at: Size) -> LengthCheck {
  proved require total.sum == :so_far
    and at < walk.stops.size
    and walk.stops[at].sentence.totals().has(total)
  claim result.total == total and is_fair(result, walk)

  // A distance so far is only ever faulted on the legs that are written before it, all of them.
  claim if result.verdict is :too_long | :too_short {
    is_judged_on(
      result,
      walk.stops[..at],
      walk.walker.legs[..walk.stops[at].legs_walked].filter(
        leg => leg.words.start < total.figure.words.start
      ),
    )
  }

  (stops, walked) = (walk.stops[..at], walk.walker.legs[..walk.stops[at].legs_walked])
  earlier = walked.filter(leg => leg.words.start < total.figure.words.start)
  for hope in [Verdict.adds_up, Verdict.unsure] {
    for count in earlier.size..=walked.size {
      with_some = check_length(total, stops, walked[..count])
      if with_some.verdict == hope { return with_some }
    }
  }

  check_length(total, stops, earlier)
}

fn check_length(total: Total, stops: [Stop], walked: [Leg]) -> LengthCheck {
  // The legs are never said to fall short while any of the way is unmeasured or unclear.
  claim if result.verdict == :too_short {
    every leg in walked { leg.distance is not none }
  }

  claim if result.verdict == :too_short {
    every stop in stops { stop.sentence.sense is not :unclear(_) }
  }

  claim result.total == total and cites_only(result, walked)
  claim is_judged_on(result, stops, walked)

  legs = walked.filter_map(leg => leg.distance.map(value => Said { value, words: leg.words }))
  prove every count in 0..=walked.size {
    walked[..count]
        .filter_map(leg => leg.distance.map(value => Said { value, words: leg.words }))
        .map(leg => leg.value)
      == walked[..count].filter_map(leg => leg.distance)
  }

  prove walked[..walked.size] == walked
  gaps = walked.size - legs.size + stops.count(stop => stop.sentence.sense is :unclear(_))
  LengthCheck {
    total,
    legs,
    gaps,
    verdict: judge(total.figure.value, legs.map(leg => leg.value), gaps == 0),
  }
}

// `figures` are the heights and climbs that `climbed` was worked out from.
pub data AscentClash { advertised: Said<Length>, climbed: Int, figures: List<Said<Length>> }

// Directions leave out small rises, so an advertised ascent can only be shown to be too small. It
// isn't judged while the heights contradict each other.
pub fn check_ascents(walk: Walk) -> List<AscentClash> {
  claim every clash in result {
    walk.totals().has(Total { sum: :ascent, figure: clash.advertised })
      and clash.climbed > clash.advertised.value.ticks * 11 / 10 + 100_000
      and are_stated(clash.figures, walk.moves())
  }

  // Every ascent that the climbing exceeds by over 10% plus 10 m is faulted, unless two heights
  // contradict each other.
  spec least = least_ascent(walk).0
  claim if every clash in walk.walker.height_clashes { clash.before.untold is not none } {
    every total in walk.totals() {
      if total.sum == :ascent and 10 * (least - 100_000) > 11 * total.figure.value.ticks {
        any clash in result { clash.advertised == total.figure and clash.climbed == least }
      }
    }
  }

  claim every places: Places {
    if walk.lies_in(places) {
      every clash in result { sum_lies_in(clash.advertised, clash.figures, places) }
    }
  }

  if walk.walker.height_clashes.any(clash => clash.is_certain()) { return [] }
  (climbed, figures) = least_ascent(walk)
  totals = walk.totals().filter(
    total => total.sum == :ascent and climbed > total.figure.value.ticks * 11 / 10 + 10 * metre
  )
  totals.map(total => AscentClash { advertised: total.figure, climbed, figures })
}

spec fn are_stated(figures: [Said<Length>], moves: [Move]) -> Bool {
  every figure in figures {
    any move in moves {
      move.start_height == figure or move.change?.amount == figure or move.height == figure
    }
  }
}

// The known heights give one lower limit, and the measured climbs give another.
fn least_ascent(walk: Walk) -> (Int, List<Said<Length>>) {
  claim are_stated(result.1, walk.moves())

  moves = walk.moves()
  heights = walk.walker.heights.map(height => height.ticks)
  var by_heights = 0
  for at in 1..heights.size { by_heights += max(0, heights[at] - heights[at - 1]) }
  climbs =
    moves.filter(move => move.change?.slope.value == :up).filter_map(move => move.change?.amount)
  by_climbs = climbs.sum(climb => Int(climb.value.ticks))
  if by_climbs >= by_heights { return (by_climbs, climbs) }
  (
    by_heights,
    moves.flat_map(
      move => [move.start_height, move.change?.amount, move.height].filter_map(figure => figure)
    ),
  )
}

pub spec fn sum_lies_in(total: Said<Length>, parts: [Said<Length>], places: Places) -> Bool {
  places.hold(total.words) and every part in parts { places.hold(part.words) }
}
