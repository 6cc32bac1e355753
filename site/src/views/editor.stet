// The directions are in an ordinary textarea, so typing, pasting and undo are the browser's own.
// The highlights are on a copy of the text that lies just behind it.
import browser
import ../desk
import ../report/highlights { Run, highlight }

pub view Editor() {
  live runs = highlight(desk.text, desk.report, desk.caret)

  <div class="page">
    <div class="backdrop" aria-hidden="true">
      for at, run in @runs key at { <Words run={run}/> }
      // Without this, a last line that's empty would take up no room.
      "\n"
    </div>
    <textarea
      id="directions"
      aria-label="Directions"
      placeholder="Paste your directions here, or begin with “Head north for 500 m.”"
      spellcheck="false"
      autocapitalize="off"
      value={desk.text}
      on.input={
        desk.write(value)
        follow_caret()
      }
      on.click={follow_caret()}
      on.keyup={follow_caret()}
    ></textarea>
  </div>
}

view Words(run: Run) {
  look = run.look

  <span
    class="role-{look.role.name}"
    class.understood={look.is_understood and look.mark is none}
    class.underfoot={look.is_underfoot}
  >
    if look.mark is some(kind) {
      <mark class="kind-{kind.name}">{run.text}</mark>
    } else {
      {run.text}
    }
  </span>
}

fn find_field() -> HTMLTextAreaElement? {
  document.get_element_by_id("directions")?.as<HTMLTextAreaElement>()
}

// The browser counts in UTF-16 units, and the rules count in bytes.
fn follow_caret() {
  field = find_field() else return
  desk.point_at(String.slice(field.value, 0, field.selection_start).size)
}
