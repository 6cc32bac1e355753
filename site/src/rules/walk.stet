// Sends the walker through a whole sheet, and notes where it stands after each sentence.
import ./bearings { angle_after }
import ./compass { Point, angle_of_point }
import ./moves { Move, Sentence, Total }
import ./promises {
  Cue, Past, cues_in, cues_of, distances_in, heights_in, is_founded, joins_neighbours, losses_in,
  slopes_in, sure_heights_in, turns_after, way_after, wrong_turns,
}
import ./span { Places, Said, Span }
import ./walker { Leg, Loss, Walker, as_wrong_turn, distances_along }

pub data Stop { sentence: Sentence, facing: Point?, height: Int?, legs_walked: Size }

// `start` is the way that the editor chose to set off, if she did. `junctions` has how many legs
// had been walked when each heading was given.
pub data Walk { start: Point?, stops: List<Stop>, walker: Walker, junctions: Map<Span, Size> }

pub fn follow(sentences: [Sentence], start: Point? = none) -> Walk {
  claim result.start == start and result.stops.map(stop => stop.sentence) == sentences
  claim every stop in result.stops { is_honest(stop) }
  claim every sentence in sentences { are_losses_kept(sentence, result.walker.losses) }

  // Every wrong turn and every loss of bearings is found, with its own words, and no others are.
  // The wrong turns are the same whichever way was chosen.
  claim result.walker.heading_clashes.map(clash => as_wrong_turn(clash))
    == wrong_turns(cues_of(sentences))
  claim result.walker.losses == losses_in(start, cues_of(sentences))
  claim every at, stop in result.stops {
    is_facing_after(stop.facing, start, cues_of(sentences[..at + 1]))
  }

  claim every clash in result.walker.height_clashes {
    is_founded(clash, heights_in(cues_of(sentences)), slopes_in(cues_of(sentences)))
  }

  // Two heights contradict each other only if the ground is told on every stretch between them.
  claim every clash in result.walker.height_clashes {
    clash.before.untold is not none or joins_neighbours(clash, sure_heights_in(cues_of(sentences)))
  }

  // Each distance that was read is walked just once, on a leg that has its words.
  claim distances_along(result.walker.legs) == distances_in(cues_of(sentences))

  // The walker cites no words but those of the sentences that it was given.
  spec places = places_of(sentences)
  spec is_read_well = every sentence in sentences { sentence.sense.lies_in(sentence.place) }
  claim if is_read_well { result.lies_in(places) }

  moves = sentences.flat_map(sentence => sentence.moves().list())
  milestones =
    sentences.flat_map(sentence => sentence.totals().filter(total => total.sum == :so_far))
  var walker = Walker(start), stops = List<Stop>(), junctions = Map<Span, Size>(), made = 0
  for at, sentence in sentences {
    invariant stops.map(stop => stop.sentence) == sentences[..at]
    invariant every stop in stops { is_honest(stop) }
    invariant walker.has_followed(Past { start, cues: cues_of(sentences[..at]) })
    invariant if is_read_well { walker.lies_in(places) }
    invariant every done, stop in stops {
      is_facing_after(stop.facing, start, cues_of(sentences[..done + 1]))
    }

    if sentence.sense is :unclear(doubt) { walker.give_up(doubt) }
    spec before = cues_of(sentences[..at])
    spec muddles = if sentence.sense is :unclear(_) { 1 } else { 0 }
    for count, move in sentence.moves() {
      invariant walker.has_followed(Past {
        start,
        cues: before + cues_in(sentence)[..muddles + count],
      })

      invariant if is_read_well { walker.lies_in(places) }

      prove before + cues_in(sentence)[..count + 1]
        == before + cues_in(sentence)[..count] + [Cue.move(move)]
      made += 1
      if move.heading is some(heading) { junctions[heading.words] = walker.legs.size }
      walker.make(move, leg_words(move, moves[made..], sentence.place, milestones))
    }

    prove cues_of(sentences[..at + 1]) == before + cues_in(sentence)
    prove walker.has_followed(Past { start, cues: cues_of(sentences[..at + 1]) })
    stops.push(Stop {
      sentence,
      facing: walker.bearings.facing(),
      height: walker.altimeter.height(),
      legs_walked: walker.legs.size,
    })
  }

  prove every sentence in sentences {
    every cue in cues_in(sentence) { cues_of(sentences).has(cue) }
  }

  Walk { start, stops, walker, junctions }
}

pub spec fn places_of(sentences: [Sentence]) -> Places {
  claim every at, sentence in sentences {
    result.spans.get(at) == sentence.place and every words: Span {
      if sentence.place.covers(words) { result.hold(words) }
    }
  }

  Places { spans: sentences.map(sentence => sentence.place) }
}

// After a sentence that wasn't understood, the walker claims no heading and no height.
spec fn is_honest(stop: Stop) -> Bool {
  stop.sentence.sense is not :unclear(_) or (stop.facing is none and stop.height is none)
}

spec fn are_losses_kept(sentence: Sentence, losses: [Said<Loss>]) -> Bool {
  match sentence.sense {
    :unclear(doubt) => losses.has(Said { value: Loss.unclear(doubt.value), words: doubt.words })
    :understood(moves, _) => every move in moves {
      if move.winding is some(words) { losses.has(Said { value: Loss.winding, words }) }
    }
  }
}

// The walker shows no heading while it's lost, and otherwise shows where its turns have led.
spec fn is_facing_after(facing: Point?, start: Point?, cues: [Cue]) -> Bool {
  way = way_after(start, cues) else return facing is none
  facing is some(point)
    and angle_of_point(point) == angle_after(way, turns_after(cues)).floor_mod(3600)
}

// The words that make a move a leg. "Head north" is an unmeasured leg if a turn comes next, but not
// if "After 500 m" does, since that measures it. Nothing measures it from beyond a distance so far,
// and "Follow the river for 1 km" doesn't measure "Follow the lane".
fn leg_words(move: Move, later: [Move], sentence: Span, milestones: [Total]) -> Span? {
  if move.distance is some(distance) { return distance.words }
  going = move.travel else move.change?.slope.words else move.winding
  if move.has_destination or move.change?.amount is not none { return going }
  next = later.first_where(other => other.is_steered() or other.goes_on()) else return going
  if going is some(words) {
    turns = next.turn is some(turn) and turn.value != :straight
    heads_off = next.heading is some(heading)
      and not next.is_continuing
      and heading.value != move.heading?.value
    goes_over = move.change is some(this_way)
      and next.change is some(that_way)
      and this_way.slope.value != that_way.slope.value
    changes_way = next.begins_way and (move.begins_way or (move.names_way and move.tells_ground()))
    onward = next.travel
      else next.distance?.words
      else next.change?.slope.words
      else next.winding
      else next.heading?.words
      else words
    is_cut_off = milestones.any(total => words.start < total.figure.words.start < onward.start)
    return if turns or heads_off or goes_over or changes_way or is_cut_off { going } else { none }
  }

  // There's ground between two turns, unless they're made in one sentence.
  (this_turn, next_turn) = (try move.turn, try next.turn)
  if next_turn.value == :straight or sentence.covers(next_turn.words) {
    none
  } else {
    this_turn.words
  }
}

pub spec fn Walk.lies_in(self, places: Places) -> Bool {
  @walker.lies_in(places) and every stop in @stops {
    (every move in stop.sentence.moves() { move.cites_only(words => places.hold(words)) })
      and (every total in stop.sentence.totals() { places.hold(total.figure.words) })
  }
}

pub fn measured(legs: [Leg]) -> Int { legs.sum(leg => Int(leg.distance?.ticks else 0)) }

// Which stop's sentence has this place in the longhand, or else comes before it.
pub fn Walk.stop_index(self, place: Int) -> Size {
  @stops.find_last_where(stop => stop.sentence.place.start <= place) else 0
}

pub fn Walk.moves(self) -> List<Move> { @stops.flat_map(stop => stop.sentence.moves().list()) }

pub fn Walk.totals(self) -> List<Total> { @stops.flat_map(stop => stop.sentence.totals().list()) }
