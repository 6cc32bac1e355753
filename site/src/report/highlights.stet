// Cuts the text into runs, each of which is drawn one way.
import ../rules/span { Span }
import ./note { Kind, Note }
import ./report { Report }

// What a run is to the note that's selected.
pub type Role = unrelated | accused | earlier | earlier_sentence | evidence

// What became of words that are a club phrase.
pub type Fate = replaced | passed_over

pub data Look {
  mark: Kind? = none,
  role: Role = :unrelated,
  fate: Fate? = none,
  is_understood: Bool = false,
  is_underfoot: Bool = false,
}

pub data Run { text: Text, look: Look }

pub fn highlight(text: Str, report: Report, caret: Int, chosen: Int? = none) -> List<Run> {
  // Whatever the report and the caret, the runs spell the author's text.
  claim result.flat_map(run => run.text.bytes.list()) == text.bytes

  claim every at, look in looks_of(result) { is_marked_for(report.notes, at, look.mark) }

  // The earlier words of the selected note are picked out, and no others are.
  spec selected = report.note_at(caret, chosen: chosen)
  claim every at, look in looks_of(result) {
    (look.role == :earlier) == is_earlier(report, selected, at)
  }

  var looks = List.filled(text.size, Look {})
  for words in understood_words(report) {
    for edit look in looks[words.start..words.end] { look.is_understood = true }
  }

  for usage in report.sheet.usages {
    fate = if usage.meaning.is_empty() { Fate.passed_over } else { Fate.replaced }
    for edit look in looks[usage.words.start..usage.words.end] { look.fate = fate }
  }

  if report.place_at(caret) is some(here) {
    for edit look in looks[here.start..here.end] { look.is_underfoot = true }
  }

  paint_marks(edit looks, report.notes)
  paint_roles(edit looks, report, report.note_at(caret, chosen: chosen))
  into_runs(text, looks)
}

// How each byte of the text is drawn.
spec fn looks_of(runs: [Run]) -> [Look] { runs.flat_map(run => run.text.bytes.map(_ => run.look)) }

spec fn is_in(words: Span, at: Int) -> Bool { words.start <= at < words.end }

spec fn is_about(note: Note, at: Int) -> Bool {
  is_in(note.words, at) or any words in note.suspects { is_in(words, at) }
}

// A byte is marked just when a note is about it, in that note's color. No doubt hides a
// contradiction.
spec fn is_marked_for(notes: [Note], at: Int, mark: Kind?) -> Bool {
  kind = mark else return every note in notes { not is_about(note, at) }
  (any note in notes { note.kind == kind and is_about(note, at) })
    and (kind != :doubt or every note in notes { note.kind == :doubt or not is_about(note, at) })
}

spec fn is_earlier(report: Report, selected: Int?, at: Int) -> Bool {
  selected is some(index) and report.notes.get(index)?.earlier is some(words) and is_in(words, at)
}

fn paint_marks(edit looks: List<Look>, notes: [Note]) {
  proved require every look in looks { look.mark is none }
  claim looks.size == old looks.size
  claim every at, look in looks {
    is_marked_for(notes, at, look.mark) and look.role == (old looks)[at].role
  }

  // Contradictions are painted last, so a doubt never hides one.
  layers = notes.sorted_by(note => note.kind.is_contradiction)
  for done, note in layers {
    invariant every at, look in looks { is_marked_for(layers[..done], at, look.mark) }

    paint_note(edit looks, note)
  }
}

fn paint_note(edit looks: List<Look>, note: Note) {
  claim looks.size == old looks.size
  claim every at, look in old looks {
    looks[at] == if is_about(note, at) { Look { ..look, mark: note.kind } } else { look }
  }

  marks = note.marks()
  for done, words in marks {
    invariant every at, look in old looks {
      looks[at]
        == if marks[..done].any(other => is_in(other, at)) {
          Look { ..look, mark: note.kind }
        } else {
          look
        }
    }

    for edit look in looks[words.start..words.end] { look.mark = note.kind }
  }
}

fn paint_roles(edit looks: List<Look>, report: Report, selected: Int?) {
  proved require every look in looks { look.role == :unrelated }
  claim looks.size == old looks.size
  claim every at, look in looks {
    (look.role == :earlier) == is_earlier(report, selected, at)
      and look.mark == (old looks)[at].mark
  }

  layers = roles(report, selected)
  for done, (words, role) in layers {
    invariant every at, look in looks {
      (look.role == :earlier) == (done == layers.size and is_earlier(report, selected, at))
        and look.mark == (old looks)[at].mark
    }

    for edit look in looks[words.start..words.end] { look.role = role }
  }
}

// Where these overlap, the later one wins.
fn roles(report: Report, selected: Int?) -> List<(Span, Role)> {
  note = report.notes[selected else return []]
  var found = note.evidence.map(words => (words, Role.evidence))
    + note.marks().map(words => (words, Role.accused))
  if note.earlier is some(earlier) {
    found.insert(0, (report.sentence_around(earlier), Role.earlier_sentence))
    found.push((earlier, Role.earlier))
  }

  found
}

fn understood_words(report: Report) -> List<Span> {
  facts = report.walk.moves().flat_map(
    move => [
      move.start_height?.words, move.turn?.words, move.heading?.words, move.distance?.words,
      move.change?.slope.words, move.change?.amount?.words, move.height?.words,
    ].filter_map(words => words)
  )
  figures = report.walk.totals().map(total => total.figure.words)
  (facts + figures).map(words => report.sheet.source_of(words))
}

fn into_runs(text: Str, looks: [Look]) -> List<Run> {
  require looks.size == text.size

  // Highlighting never adds, drops or changes a letter.
  claim result.flat_map(run => run.text.bytes.list()) == text.bytes
  claim looks_of(result) == looks

  var runs = List<Run>(), start = 0
  while start < text.size {
    // The runs so far spell the text up to `start`, and have its looks.
    invariant 0 <= start <= text.size
      and runs.flat_map(run => run.text.bytes.list()) == text.bytes[..start]
      and looks_of(runs) == looks[..start]

    look = looks[start]
    end = start + (looks[start..].find_where(other => other != look) else (text.size - start))
    runs.push(Run { text: text[start..end], look })
    start = end
  }

  runs
}
