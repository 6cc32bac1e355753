// Explains each contradiction, in the walker's voice and the author's words.
import ../club/longhand { Longhand }
import ../rules/altimeter { Change, HeightClash }
import ../rules/bearings { HeadingClash }
import ../rules/compass { turn_between }
import ../rules/lengths { Length }
import ../rules/span { Places, Said, Span }
import ../rules/sums { AscentClash, LengthCheck, sum_lies_in }
import ./note { Kind, Note, Wording, cited }

// The note is on the heading that's faulted, and cites the heading and the turns before it.
pub spec fn points_at_heading(note: Note, clash: HeadingClash) -> Bool {
  opaque

  note.kind == :turn
    and note.words == clash.stated.words
    and note.earlier == clash.course.heading.words
    and note.evidence == clash.course.turns.map(turn => turn.words)
    and every words in note.suspects { words == clash.course.turns.last()?.words }
}

pub fn heading_note(clash: HeadingClash, sheet: Longhand) -> Note {
  claim points_at_heading(result, clash)
  claim every places: Places { not clash.lies_in(places) or result.lies_in(places) }

  (course, stated) = (clash.course, clash.stated)
  facing = course.facing()
  turns = course.turns.map(turn => turn.words)
  steps = ([course.heading.words] + turns).map(words => cited(words, sheet)).join(", then ")
  last_turn = if course.has_just_turned { course.turns.last() } else { none }
  wording = Wording {
    title: if last_turn is none {
      "I wasn’t heading {stated.value.label}"
    } else {
      "That turn doesn’t lead {stated.value.label}"
    },
    reason: "After {steps}, I’m facing {facing.label}. But this says {cited(stated.words, sheet)}.",
    advice: if last_turn is some(turn) {
      "Should it be “{turn_between(facing.turned(-turn.value.points), stated.value).label}”, or else “{facing.label}”?"
    } else {
      "Is “{turn_between(facing, stated.value).label}” missing, or should it be “{facing.label}”?"
    },
  }

  var note = Note.between(:turn, wording, course.heading.words, stated.words)
  if last_turn is some(turn) { note.suspects = [turn.words] }
  note.evidence = turns
  note.expected = facing
  note
}

// The note is on the height that's faulted and its slope, and cites the height and the slopes
// before. Across ground that isn't told it's a doubt, which is on the height alone and cites that
// stretch.
pub spec fn points_at_height(note: Note, clash: HeightClash) -> Bool {
  opaque

  note.words == clash.stated.words
    and note.earlier == clash.before.base.words
    and if clash.before.untold is some(stretch) {
      note.kind == :doubt and note.suspects.is_empty() and note.evidence.has(stretch)
    } else {
      note.kind == :height
        and note.suspects.has(clash.change.slope.words)
        and (every words in note.suspects { is_part_of(words, clash.change) })
        and (every words in note.evidence {
          any change in clash.before.changes { is_part_of(words, change) }
        })
    }
}

spec fn is_part_of(words: Span, change: Change) -> Bool {
  words == change.slope.words or words == change.amount?.words
}

pub fn height_note(clash: HeightClash, sheet: Longhand) -> Note {
  claim points_at_height(result, clash)
  claim every places: Places { not clash.lies_in(places) or result.lies_in(places) }

  if clash.before.untold is some(stretch) { return untold_note(clash, stretch, sheet) }
  wording = match clash.fault {
    :wrong_way => wrong_way(clash, sheet)
    :miscounted => miscounted(clash, sheet)
  }

  var note = Note.between(:height, wording, clash.before.base.words, clash.stated.words)
  note.suspects = clash.change.places()
  note.evidence = clash.before.changes.flat_map(change => change.places())
  note
}

fn untold_note(clash: HeightClash, stretch: Span, sheet: Longhand) -> Note {
  (base, stated, slope) = (clash.before.base.words, clash.stated.words, clash.change.slope)
  wording = Wording {
    title: "I can’t account for this height",
    reason: "This {slope.value.noun} doesn’t take me from {cited(base, sheet)} to {cited(stated, sheet)}. "
      + "But one stretch ({cited(stretch, sheet)}) has no slope, so the ground between may rise or fall.",
    advice: "Does that stretch climb, descend or stay level? If you say which, I can check.",
  }

  var note = Note.between(:doubt, wording, base, stated)
  note.evidence = [stretch, slope.words]
  note
}

fn wrong_way(clash: HeightClash, sheet: Longhand) -> Wording {
  (slope, stated, began) = (clash.change.slope, clash.stated.value, clash.before.height())
  (way, other_noun) = if slope.value == :down { ("higher", "climb") } else { ("lower", "descent") }
  at = if clash.before.is_exact() { "at" } else { "no {way} than" }
  Wording {
    title: "This {slope.value.noun} ends {way} than it began",
    reason: "I was {at} {stated.unit.write(began)} before {cited(slope.words, sheet)}. "
      + "But {cited(clash.stated.words, sheet)} is {stated.unit.write((stated.ticks - began).abs())} {way}.",
    advice: "Is one of the heights wrong, or is this really a {other_noun}?",
  }
}

fn miscounted(clash: HeightClash, sheet: Longhand) -> Wording {
  (after, stated) = (clash.before.after(clash.change), clash.stated.value)
  steps = after.changes.map(
    change => "{change.slope.value.name} {change.amount?.value.label() else "some way"}"
  )
  limit = if after.is_exact() {
    ""
  } else if stated.ticks > after.height() {
    " at most"
  } else {
    " at least"
  }

  Wording {
    title: "This {clash.change.slope.value.noun} doesn’t add up",
    reason: "From {after.base.value.label()} I went {steps.join(", then ")}, which makes "
      + "{stated.unit.write(after.height())}{limit}. But this says {cited(clash.stated.words, sheet)}.",
    advice: "One of those figures is out by {stated.unit.write((stated.ticks - after.height()).abs())}.",
  }
}

// A shortfall that may yet be made up is only a doubt.
pub spec fn points_at_length(note: Note, check: LengthCheck) -> Bool {
  opaque

  check.verdict != :adds_up
    and note.kind == (if check.verdict == :unsure { Kind.doubt } else { Kind.length })
    and points_at_total(note, check.total.figure.words, check.legs)
}

pub fn length_note(check: LengthCheck, sheet: Longhand) -> Note? {
  claim if result is some(note) { points_at_length(note, check) } else { check.verdict == :adds_up }

  claim every places: Places {
    if result is some(note) and sum_lies_in(check.total.figure, check.legs, places) {
      note.lies_in(places)
    }
  }

  figure = check.total.figure
  (unit, walked) = (figure.value.unit, check.legs.sum(leg => Int(leg.value.ticks)))
  gap = unit.system.distance((walked - figure.value.ticks).abs())
  sum = check.legs.map(leg => leg.value.label()).join(" + ")
  reason = "I walked {sum}, which makes {unit.write(walked)}. But the sheet says {cited(figure.words, sheet)}."
  (kind, title, advice): (Kind, Text, Text) = match check.verdict {
    :adds_up => return none
    :too_long => (:length, "The legs run {gap} over", "Is a leg too long, or the total too small?")
    :too_short =>
      (:length, "The legs fall {gap} short", "Is a leg missing, or the total too large?")
    :unsure => (
      :doubt,
      "I can’t account for {gap}",
      "It may be in the {check.gaps.with_noun("stretch", "stretches")} that I couldn’t measure.",
    )
  }

  total_note(kind, Wording { title, reason, advice }, figure.words, check.legs)
}

pub spec fn points_at_ascent(note: Note, clash: AscentClash) -> Bool {
  opaque

  note.kind == :height and points_at_total(note, clash.advertised.words, clash.figures)
}

pub fn ascent_note(clash: AscentClash, sheet: Longhand) -> Note {
  claim points_at_ascent(result, clash)
  claim every places: Places {
    if sum_lies_in(clash.advertised, clash.figures, places) { result.lies_in(places) }
  }

  wording = Wording {
    title: "There’s more climbing than advertised",
    reason: "I climbed at least {clash.advertised.value.unit.write(clash.climbed)}. But the sheet says {cited(clash.advertised.words, sheet)}.",
    advice: "Does the total leave out one of the climbs?",
  }

  total_note(:height, wording, clash.advertised.words, clash.figures)
}

// The note joins the total and the last of its parts in the order they're written, and cites them
// all.
spec fn points_at_total(note: Note, total: Span, parts: [Said<Length>]) -> Bool {
  last = parts.last()?.words else return false
  earlier = note.earlier else return false
  ((earlier, note.words) == (total, last) or (earlier, note.words) == (last, total))
    and earlier.start <= note.words.start
    and (note.words == total or note.suspects.has(total))
    and (every words in note.suspects { words == total })
    and note.evidence == parts.map(part => part.words)
}

// A total may be written above its parts or below them. The disagreement comes to light at
// whichever is last, and the total is highlighted either way.
fn total_note(kind: Kind, wording: Wording, total: Span, parts: [Said<Length>]) -> Note {
  claim result.kind == kind and points_at_total(result, total, parts)

  last = parts.last()?.words else panic("a total is only checked against something")
  is_above = total.start < last.start
  var note = if is_above {
    Note.between(kind, wording, total, last)
  } else {
    Note.between(kind, wording, last, total)
  }

  if is_above { note.suspects = [total] }
  note.evidence = parts.map(part => part.words)
  note
}
