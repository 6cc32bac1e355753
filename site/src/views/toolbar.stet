// The buttons that open, begin, copy and delete sheets.
import icons { Icon }
import page
import widgets/dialog
import widgets/menus
import widgets/toasts
import ../desk
import ../rules/shelf { title_of }
import ../samples { samples }
import ../sheets

pub view SheetPicker() {
  fn begin_sheet() {
    desk.open(page.uuid())
    Window.focus("directions")
  }

  <div class="row">
    <menus.Menu>
      view label() { "Samples" <Icon name={icons.chevron_down}/> }
      for sample in samples { <Choice id={sample.id} text={sample.text}/> }
    </menus.Menu>
    if not sheets.own.is_empty() {
      <menus.Menu>
        view label() { "My walks" <Icon name={icons.chevron_down}/> }
        for id, text in sheets.own { <Choice id={id} text={text}/> }
      </menus.Menu>
    }
    <button class="new" on.click={begin_sheet()}><Icon name={icons.plus}/>"New walk"</button>
  </div>
}

view Choice(id: Str, text: Str) {
  <menus.RadioItem checked={id == sheets.open_id} on.click={desk.open(id)}>
    {title_of(text)}
  </menus.RadioItem>
}

pub view SheetTools() {
  // Most saves take a frame, and would only make the words flicker.
  var is_save_slow = false

  task watch_saving {
    restart on sheets.is_saved

    @is_save_slow = false
    if not sheets.is_saved {
      await sleep(300ms)
      @is_save_slow = true
    }
  }

  <div class="row tools">
    <small class="muted" aria-busy={not sheets.is_saved}>
      if sheets.is_sample {
        "Sample. Try fixing it!"
      } else if sheets.has_failed {
        "Not saved"
      } else if @is_save_slow {
        "Saving…"
      } else if not desk.text.is_empty() {
        "Saved in this browser"
      }
    </small>
    <button class="ghost small" disabled={desk.text.is_empty()} on.click={copy_sheet()}>
      <Icon name={icons.clipboard_copy}/>"Copy"
    </button>
    if sheets.own.has(sheets.open_id) {
      <button class="ghost small icon" aria-label="Delete this walk" on.click={ask_to_delete()}>
        <Icon name={icons.trash}/>
      </button>
    }
  </div>
}

action copy_sheet() {
  skip if running

  if await Clipboard.write(desk.text) {
    toasts.show("Copied.", kind: :success)
  } else {
    toasts.show("This browser wouldn’t copy it.", kind: :error)
  }
}

action ask_to_delete() {
  skip if running

  id = sheets.open_id
  if await dialog.confirm(
    "Delete “{title_of(desk.text)}”?",
    accept: "Delete",
    is_destructive: true,
  ) {
    sheets.delete(id)
  }
}
