// What the walker says at the sentence where it's standing.
import ../rules/walker { Leg }
import ./report { Report }

pub type Mood = cheerful | startled | lost

pub data Remark { mood: Mood, words: Text }

const cheers: List<Text> = [
  "Onward!", "Lovely.", "Best foot forward!", "What a day for it.", "Easy going.",
]

pub fn remark_at(report: Report, caret: Int, chosen: Int? = none) -> Remark {
  stop = report.stop_at(caret)
    else return cheerful("Boots on! Give me some directions, and I’ll walk them.")
  if report.note_at(caret, chosen: chosen) is some(selected) {
    note = report.notes[selected]
    if note.kind.is_contradiction {
      return Remark { mood: :startled, words: "Hang on! {note.wording.title}." }
    }

    return Remark { mood: :lost, words: "Hmm. {note.wording.title}." }
  }

  at = report.sentence_at(caret)
  legs =
    report.walk.walker.legs[(report.walk.stops.get(at - 1)?.legs_walked else 0)..stop.legs_walked]
  walked = if legs.is_empty() { "" } else { "I went {legs.map(describe).join(", then ")}. " }
  has_set_off = stop.legs_walked > 0 or stop.sentence.moves().any(move => move.is_steered())
  if has_set_off and stop.facing is none {
    return Remark { mood: :lost, words: "{walked}I can’t judge turns until I have a heading." }
  }

  if not has_set_off { return cheerful("Boots laced, sandwiches packed.") }
  if at < report.walk.stops.size - 1 { return cheerful(walked + cheers[at % cheers.size]) }
  cheerful(
    walked
      + (if report.notes.is_empty() {
        "Made it, and nothing disagreed!"
      } else {
        "Made it! Do see my notes."
      })
  )
}

fn cheerful(take words: Text) -> Remark { Remark { mood: :cheerful, words } }

fn describe(leg: Leg) -> Text {
  distance = leg.distance?.label() else "some way"
  if leg.heading is some(heading) { "{distance} {heading.label}" } else { distance }
}
