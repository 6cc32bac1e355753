// Cuts the text into runs, each of which is drawn one way.
import ../rules/span { Span }
import ./note { Kind }
import ./report { Report }

// What a run is to the note that's selected.
pub type Role = unrelated | accused | earlier | earlier_sentence | evidence

pub data Look {
  mark: Kind? = none,
  role: Role = :unrelated,
  is_understood: Bool = false,
  is_underfoot: Bool = false,
}

pub data Run { text: Text, look: Look }

pub fn highlight(text: Str, report: Report, caret: Int) -> List<Run> {
  var looks = List.filled(text.size, Look {})
  for words in understood_words(report) {
    for edit look in looks[words.start..words.end] { look.is_understood = true }
  }

  if report.stop_at(caret)?.sentence.place is some(here) {
    for edit look in looks[here.start..here.end] { look.is_underfoot = true }
  }

  // Contradictions are painted last, so a doubt never hides one.
  for note in report.notes.sorted_by(note => note.kind.is_contradiction) {
    for words in note.marks() {
      for edit look in looks[words.start..words.end] { look.mark = note.kind }
    }
  }

  for (words, role) in roles(report, caret) {
    for edit look in looks[words.start..words.end] { look.role = role }
  }

  into_runs(text, looks)
}

// Where these overlap, the later one wins.
fn roles(report: Report, caret: Int) -> List<(Span, Role)> {
  note = report.notes[report.note_at(caret) else return []]
  var found = note.evidence.map(words => (words, Role.evidence))
    + note.marks().map(words => (words, Role.accused))
  if note.earlier is some(earlier) {
    found.insert(0, (report.sentence_around(earlier), Role.earlier_sentence))
    found.push((earlier, Role.earlier))
  }

  found
}

fn understood_words(report: Report) -> List<Span> {
  facts = report.walk.moves().flat_map(
    move => [
      move.start_height?.words, move.turn?.words, move.heading?.words, move.distance?.words,
      move.change?.slope.words, move.change?.amount?.words, move.height?.words,
    ].filter_map(words => words)
  )
  facts + report.walk.totals().map(total => total.figure.words)
}

fn into_runs(text: Str, looks: [Look]) -> List<Run> {
  require looks.size == text.size

  // Highlighting never adds, drops or changes a letter.
  claim result.flat_map(run => run.text.bytes.list()) == text.bytes

  var runs = List<Run>(), start = 0
  while start < text.size {
    invariant 0 <= start <= text.size
    invariant runs.flat_map(run => run.text.bytes.list()) == text.bytes[..start]

    look = looks[start]
    end = start + (looks[start..].find_where(other => other != look) else (text.size - start))
    runs.push(Run { text: text[start..end], look })
    start = end
  }

  runs
}
