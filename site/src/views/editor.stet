// The directions are in an ordinary textarea, so typing, pasting and undo are the browser's own.
// The highlights are on a copy of the text that lies just behind it.
import browser
import ../desk
import ../report/highlights { Run, highlight }
import ../rules/span { Span }
import ../sheets

pub view Editor() {
  live runs = highlight(desk.text, desk.report, desk.caret, chosen: desk.chosen)

  live first_underfoot = @runs.find_where(run => run.look.is_underfoot)

  <div class="page">
    <div class="backdrop" aria-hidden="true">
      for at, run in @runs key at { <Words run={run} is_anchor={@first_underfoot == at}/> }
      // Without this, a last line that's empty would take up no room.
      "\n"
    </div>
    <textarea
      id="directions"
      aria-label="Directions"
      placeholder="Paste your directions here, or begin with “Head north for 500 m.”"
      spellcheck="false"
      autocapitalize="off"
      value={desk.text}
      on.input={take_typing(value)}
      on.pointerup={
        follow_caret()
        desk.pick(desk.caret)
      }
      on.mount={document.on_selectionchange(_ => if element.matches(":focus") { follow_caret() })}
    ></textarea>
  </div>
}

view Words(run: Run, is_anchor: Bool) {
  look = run.look

  <span
    id={if is_anchor { "underfoot" } else { none }}
    class="role-{look.role.name}"
    class.understood={look.is_understood and look.mark is none}
    class.club-phrase={look.fate is not none}
    class.passed-over={look.fate == :passed_over}
    class.underfoot={look.is_underfoot}
  >
    if look.mark is some(kind) {
      <mark class="kind-{kind.name}">{run.text}</mark>
    } else {
      {run.text}
    }
  </span>
}

pub fn take_typing(typed: Str) {
  // What she typed is written, to the letter.
  claim sheets.write(typed) called

  sheets.write(typed)
  follow_caret()
}

fn find_field() -> HTMLTextAreaElement? {
  document.get_element_by_id("directions")?.as<HTMLTextAreaElement>()
}

// The browser counts in UTF-16 units, and the rules count in bytes.
fn follow_caret() {
  field = find_field() else return
  desk.point_at(String.slice(field.value, 0, field.selection_start).size)
}

// Hands these words to the author, ready to be typed over.
pub fn select(words: Span) {
  field = find_field() else return
  field.set_selection_range(
    desk.text[..words.start].utf16_size(),
    desk.text[..words.end].utf16_size(),
  )
  field.focus(prevent_scroll: true)
  desk.point_at(words.start)
  Window.scroll_into_view("underfoot")
}

// Moves the walker without taking the focus.
pub fn go_to(place: Int) {
  desk.pick(place)
  if is_beside_notes() { Window.scroll_into_view("underfoot") }
}

pub fn go_to_note(at: Int) {
  note = desk.report.notes.get(at) else return
  desk.choose(at)
  go_to(note.start())
}

// Where the panels are stacked, scrolling to one would pull away the one that's in use.
pub fn is_beside_notes() -> Bool { Window.matches_media("(min-width: 64rem)") }
