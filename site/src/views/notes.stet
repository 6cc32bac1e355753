// The walker's notes. The selected one opens to show the sentences behind it.
import icons { Icon }
import ../desk
import ../report/note { Kind, Note, quoted }
import ../rules/span { Span }
import ./club
import ./editor

pub view Notes(on.look_up) {
  task show_selected {
    restart on desk.selected

    if editor.is_beside_notes() { Window.scroll_into_view("selected-note") }
  }

  <p class="verdict" role="status">{desk.report.verdict()}</p>
  if desk.report.word_on_length() is some(word) { <p class="on-length">{word}</p> }
  <ol class="notes">
    for at, note in desk.report.notes key at {
      <Card note={note} at={at} is_selected={desk.selected == at}/>
    }
  </ol>
  <footer>
    <p>
      for kind in Kind.all { <mark class="kind-{kind.name}">{kind.name}</mark> }
    </p>
    <p class="legend">
      <span class="club-phrase">"Outlined"</span>
      " words are club phrases, which I read by their meanings. I pass over the "
      <span class="club-phrase passed-over">"dashed"</span>
      " ones."
    </p>
    <p>
      "Click a highlight to see what it disagrees with. Dotted words are the ones I understood. "
      <button class="link" on.click={on.look_up()}>"See the phrases I know"</button>
    </p>
  </footer>
}

view Card(note: Note, at: Int, is_selected: Bool) {
  <li class="note kind-{note.kind.name}" id={if is_selected { "selected-note" } else { none }}>
    <button class="plain" aria-expanded={is_selected} on.click={editor.go_to_note(at)}>
      <span class="pin">"{at + 1}"</span>
      <span>
        <strong>{note.wording.title}</strong>
        if not is_selected {
          <small>{note.marks().map(words => quoted(words, desk.text)).join(" … ")}</small>
        }
      </span>
    </button>
    if is_selected {
      <div class="detail">
        <p>{note.wording.reason}</p>
        if note.earlier is some(earlier) { <Quote words={earlier} is_earlier={true}/> }
        <Quote words={note.words} is_earlier={false}/>
        <Readings note={note}/>
        <p class="advice">{note.wording.advice}</p>
      </div>
    }
    if note.is_puzzle { <TeachButton words={note.words}/> }
  </li>
}

// On a narrow screen the notes are out of sight, so the selected one peeps up under the text.
pub view Peek() {
  note = desk.report.notes[desk.selected else return]

  <aside class="peek kind-{note.kind.name}">
    <strong>{note.wording.title}</strong>
    <p>{note.wording.reason}</p>
    if note.earlier is some(earlier) { <Quote words={earlier} is_earlier={true}/> }
    <Readings note={note}/>
    if note.is_puzzle { <TeachButton words={note.words}/> }
  </aside>
}

view TeachButton(words: Span) {
  <p class="teach">
    <button
      class="small"
      on.click={club.begin_from(desk.report.sentence_around(words).quote(desk.text))}
    >
      <Icon name={icons.graduation_cap}/>"Teach Pip"
    </button>
  </p>
}

// How the club phrases behind a note were read. Those that a `Quote` shows have their Edit there.
view Readings(note: Note) {
  usages = desk.report.usages_behind(note)

  if not usages.is_empty() {
    <div>
      <span class="caption">"Club phrases"</span>
      <ul class="readings">
        for usage in usages key usage.words.start {
          meaning = if usage.meaning.is_empty() { "passed over" } else { usage.meaning }
          <li>
            <span>"{quoted(usage.words, desk.text)} ({meaning})"</span>
            if usage.words != note.words and usage.words != note.earlier {
              <EditButton words={usage.words}/>
            }
          </li>
        }
      </ul>
    </div>
  }
}

view EditButton(words: Span) {
  <button
    class="link edit"
    aria-label="Edit {quoted(words, desk.text)}"
    on.click={editor.select(words)}
  >
    <Icon name={icons.pencil}/>"Edit"
  </button>
}

view Quote(words: Span, is_earlier: Bool) {
  sentence = desk.report.sentence_around(words)

  <figure class.earlier={is_earlier}>
    <figcaption>
      <span class="caption">
        if is_earlier { "Earlier" } else { "Here" }
      </span>
      <EditButton words={words}/>
    </figcaption>
    <blockquote>
      {desk.text[sentence.start..words.start]}
      <mark>{words.quote(desk.text)}</mark>
      {desk.text[words.end..sentence.end]}
    </blockquote>
  </figure>
}
