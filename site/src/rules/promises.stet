// What a walk should find, stated for the proofs. None of this runs. It looks back over the sheet
// where the walker keeps state, and shares none of the walker's code.
import ./altimeter { Change, HeightClash }
import ./bearings { is_off_course }
import ./compass { Point, Turn }
import ./lengths { Length }
import ./moves { Doubt, Move, Sentence }
import ./span { Said }
import ./walker { Loss }

// A sheet is a row of cues: each move that was understood, and each sentence that wasn't.
pub type Cue = move(Move) | muddle(Said<Doubt>)

// `start` is the way that the editor chose. Unlike a List, the cues may be of any length.
pub spec data Past { start: Point?, cues: [Cue] }

pub spec fn Past.then(self, cue: Cue) -> Past { Past { start: @start, cues: @cues + [cue] } }

pub spec fn cues_in(sentence: Sentence) -> [Cue] {
  match sentence.sense {
    :understood(moves, _) => moves.map(move => Cue.move(move))
    :unclear(doubt) => [Cue.muddle(doubt)]
  }
}

pub spec fn cues_of(sentences: [Sentence]) -> [Cue] {
  sentences.flat_map(sentence => cues_in(sentence))
}

// The sheet's own heading that's in force after these cues, if there is one.
pub spec fn heading_after(cues: [Cue]) -> Said<Point>? {
  some(:move(move)) = cues.last() else return none
  if move.winding is not none { return none }
  if move.heading is not none { return move.heading }
  if move.new_path is not none and move.turn is none { return none }
  heading_after(cues[..cues.size - 1])
}

// The chosen way is in force until a heading replaces it, or the walker is lost.
pub spec fn keeps_chosen_way(cues: [Cue]) -> Bool {
  claim if result { heading_after(cues) is none }

  last = cues.last() else return true
  :move(move) = last else return false
  if move.winding is not none or move.heading is not none { return false }
  if move.new_path is not none and move.turn is none { return false }
  keeps_chosen_way(cues[..cues.size - 1])
}

// The way that the turns are counted from, which is none while the walker is lost.
pub spec fn way_after(start: Point?, cues: [Cue]) -> Point? {
  if keeps_chosen_way(cues) { start } else { heading_after(cues)?.value }
}

spec fn turns_in(move: Move) -> [Said<Turn>] {
  if move.turn is some(turn) { [turn] } else { [] }
}

// The turns since the last heading.
pub spec fn turns_after(cues: [Cue]) -> [Said<Turn>] {
  some(:move(move)) = cues.last() else return []
  if move.heading is not none { return [] }
  turns_after(cues[..cues.size - 1]) + turns_in(move)
}

// Whether the walker is still standing where it made a turn that has had no heading yet.
pub spec fn is_at_turn(cues: [Cue]) -> Bool {
  some(:move(move)) = cues.last() else return false
  if move.heading is not none or move.passes_landmark { return false }
  if move.travel is not none or move.distance is not none or move.change is not none {
    return false
  }

  move.turn is not none or is_at_turn(cues[..cues.size - 1])
}

// A heading that disagrees with an earlier one and the turns between them.
pub spec data WrongTurn { earlier: Said<Point>, turns: [Said<Turn>], stated: Said<Point> }

// What's wrong with the heading in `move`, if it comes after the cues `before`.
pub spec fn wrong_turn(before: [Cue], move: Move) -> [WrongTurn] {
  earlier = heading_after(before) else return []
  stated = move.heading else return []
  turns = turns_after(before) + turns_in(move)
  has_wound =
    move.winding is some(words) and (move.is_after_winding or words.start < stated.words.start)
  is_judged =
    move.turn is not none or is_at_turn(before) or (move.is_continuing and move.new_path is none)
  if has_wound or not is_judged or not is_off_course(earlier.value, turns, stated.value) {
    return []
  }

  [WrongTurn { earlier, turns, stated }]
}

pub spec fn wrong_turns(cues: [Cue]) -> [WrongTurn] {
  last = cues.last() else return []
  before = cues[..cues.size - 1]
  if last is :move(move) {
    wrong_turns(before) + wrong_turn(before, move)
  } else {
    wrong_turns(before)
  }
}

// Each muddle and each winding path is admitted to, and so is a new path that costs a heading.
pub spec fn losses_in(start: Point?, cues: [Cue]) -> [Said<Loss>] {
  claim every cue in cues {
    match cue {
      :muddle(doubt) => result.has(Said { value: Loss.unclear(doubt.value), words: doubt.words })
      :move(move) => if move.winding is some(words) {
        result.has(Said { value: Loss.winding, words })
      } else {
        true
      }
    }
  }

  last = cues.last() else return []
  before = cues[..cues.size - 1]
  losses_in(start, before) + loss_at(start, before, last)
}

spec fn loss_at(start: Point?, before: [Cue], cue: Cue) -> [Said<Loss>] {
  match cue {
    :muddle(doubt) => [Said { value: Loss.unclear(doubt.value), words: doubt.words }]
    :move(move) => {
      if move.winding is some(words) { return [Said { value: Loss.winding, words }] }
      if move.turn is not none or move.heading is not none or way_after(start, before) is none {
        return []
      }

      if move.new_path is some(words) { [Said { value: Loss.new_path, words }] } else { [] }
    }
  }
}

pub spec fn distances_in(cues: [Cue]) -> [Said<Length>] {
  cues.filter_map(cue => if cue is :move(move) { move.distance } else { none })
}

// Every height that's stated, in order. A muddle leaves a none, since it may have climbed any way,
// and so do steps that are retraced with no word of a slope.
pub spec fn heights_in(cues: [Cue]) -> [Said<Length>?] {
  last = cues.last() else return []
  before = heights_in(cues[..cues.size - 1])
  :move(move) = last else return before + [none]
  unknown: [Said<Length>?] = if move.is_retracing and move.change is none { [none] } else { [] }
  before + if_stated(move.start_height) + unknown + if_stated(move.height)
}

// The same heights, with a none also for each stretch of which the sheet doesn't say what the
// ground does.
pub spec fn sure_heights_in(cues: [Cue]) -> [Said<Length>?] {
  last = cues.last() else return []
  before = cues[..cues.size - 1]
  :move(move) = last else return sure_heights_in(before) + [none]
  is_untold =
    (move.is_retracing and move.change is none) or (is_stretch(move) and not is_told(before, move))
  unknown: [Said<Length>?] = if is_untold { [none] } else { [] }
  sure_heights_in(before) + if_stated(move.start_height) + unknown + if_stated(move.height)
}

// A stretch with a distance or a destination can't be described by a later move.
pub spec fn is_whole_leg(move: Move) -> Bool {
  move.distance is not none or (move.travel is not none and move.has_destination)
}

spec fn is_stretch(move: Move) -> Bool {
  is_whole_leg(move)
    or move.winding is not none
    or (move.travel is not none and (move.heading is none or move.names_way))
}

spec fn is_told(before: [Cue], move: Move) -> Bool {
  move.is_level
    or (move.change is not none and not move.is_slope_late)
    or (move.start_height is none and is_told_ahead(before))
}

// Whether these cues may end with a slope or a "level" whose leg is still to come.
pub spec fn is_told_ahead(cues: [Cue]) -> Bool {
  some(:move(move)) = cues.last() else return false
  if move.height is not none or is_whole_leg(move) { return false }
  move.is_level
    or (move.change is not none and not move.is_slope_late)
    or (move.start_height is none and is_told_ahead(cues[..cues.size - 1]))
}

pub spec fn if_stated(height: Said<Length>?) -> [Said<Length>?] {
  if height is none { [] } else { [height] }
}

pub spec fn slopes_in(cues: [Cue]) -> [Change] {
  cues.filter_map(cue => if cue is :move(move) { move.change } else { none })
}

pub spec fn joins_neighbours(clash: HeightClash, heights: [Said<Length>?]) -> Bool {
  any at in 1..heights.size {
    heights[at - 1] == clash.before.base and heights[at] == clash.stated
  }
}

// A clash of heights is between two that are stated one after the other, by the sheet's own slopes.
pub spec fn is_founded(clash: HeightClash, heights: [Said<Length>?], slopes: [Change]) -> Bool {
  joins_neighbours(clash, heights)
    and slopes.has(clash.change)
    and (every change in clash.before.changes { slopes.has(change) })
}

spec fn is_unclear_or_winds(cue: Cue) -> Bool {
  if cue is :move(move) { move.winding is not none } else { true }
}

spec fn gives_heading(cue: Cue) -> Bool { cue is :move(move) and move.heading is not none }

// However many cues follow a muddle or a winding path, the walker is lost until one gives a
// heading, whichever way was chosen. No turn is faulted in all that way, and nor is the heading
// that ends it.
pub proof fn lost_walker_judges_nothing(cues: [Cue], lost_at: Int, next: Int) {
  require 0 <= lost_at < next <= cues.size and is_unclear_or_winds(cues[lost_at])
  require every at in lost_at + 1..next { not gives_heading(cues[at]) }
  claim heading_after(cues[..next]) is none and not keeps_chosen_way(cues[..next])
  claim wrong_turns(cues[..min(next + 1, cues.size)]) == wrong_turns(cues[..lost_at + 1])

  if next > lost_at + 1 { lost_walker_judges_nothing(cues, lost_at, next - 1) }
}
