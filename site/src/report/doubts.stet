// The walker's admissions that it doesn't know which way it's facing.
import ../club/longhand { Longhand }
import ../rules/span { Places, Span }
import ../rules/walk { Walk }
import ../rules/walker { Loss }
import ./note { Note, Wording, cited }

pub spec fn is_admitted(words: Span, notes: [Note]) -> Bool {
  any note in notes { note.kind == :doubt and note.words == words }
}

pub fn doubt_notes(walk: Walk, sheet: Longhand) -> List<Note> {
  claim every loss in walk.walker.losses { is_admitted(loss.words, result) }
  claim every note in result { note.kind == :doubt }

  // While a way is chosen, there's no doubt about having no heading yet.
  claim if walk.start is not none { result.size == walk.walker.losses.size }
  claim every places: Places {
    if walk.lies_in(places) {
      every note in result { note.lies_in(places) }
    }
  }

  moves = walk.moves()
  headings = moves.filter(move => move.winding is none).filter_map(move => move.heading?.words)
  var notes = walk.walker.losses.map(loss => {
    (title, reason) = explain(loss.value, cited(loss.words, sheet))
    var note = Note.doubt(
      Wording { title, reason, advice: until_found(loss.words, headings, sheet) },
      loss.words,
    )
    note.is_puzzle = loss.value is :unclear(_)
    note
  })

  if walk.start is none
      and moves.first_where(move => move.is_steered()) is some(first)
      and first.heading is none
      and first.turn is some(turn) {
    wording = Wording {
      title: "I have no heading yet",
      reason: "I’m told {cited(turn.words, sheet)} before I know which way I’m facing.",
      advice: until_found(turn.words, headings, sheet),
    }

    notes.push(Note.doubt(wording, turn.words))
  }

  notes
}

fn explain(loss: Loss, words: Str) -> (Text, Text) {
  puzzled = "I couldn’t follow this sentence"
  match loss {
    :winding => ("I’ve lost my bearings", "After {words} I could be facing any way at all.")
    :new_path => ("I’ve lost my bearings", "{words} may be a turn, but doesn’t say which way.")
    :unclear(:nothing_known) => (
      puzzled,
      "I find no phrase that I know in these words. If it’s only a remark, begin it with “Note:”.",
    )
    :unclear(:loose_side) => (puzzled, "I can’t tell whether {words} is a turn for me to take.")
    :unclear(:loose_point) => (puzzled, "I can’t tell whether {words} is the way for me to go.")
    :unclear(:loose_figure) => (
      puzzled,
      "I can’t tell what {words} measures. I know “for 300 m” as a distance and “at 300 m” as a height.",
    )
    :unclear(:beyond_leg) => (puzzled, "{words} puts this landmark beyond the end of its leg.")
    :unclear(:echoed_turn) => (
      puzzled,
      "I can’t tell whether {words} is the same turn again. If it’s a second one, put “then” before it.",
    )
    :unclear(:choice) => (
      puzzled,
      "{words} leaves me unsure whether to do it. If it’s only a warning, begin it with “Note:”.",
    )
  }
}

fn until_found(lost_at: Span, headings: [Span], sheet: Longhand) -> Text {
  if headings.first_where(heading => heading.start > lost_at.start) is some(heading) {
    "With no bearings, I judge no turns until {cited(heading, sheet)}."
  } else {
    "With no bearings, I judge no turns until you give me a heading, such as “head north”."
  }
}
