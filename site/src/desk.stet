// What the walker makes of the open sheet, and the author's place in it.
import ./club_phrases
import ./drawing/sketch { lay_out }
import ./report/chatter { remark_at }
import ./report/report { check }
import ./rules/walk { Stop }
import ./sheets

pub live text = sheets.text
pub live report = check(@text, club: club_phrases.all, start: sheets.start)
pub live route = lay_out(@report.walk.walker.legs, start: @report.walk.start)

// The caret is the page's selection. The walker stands at its sentence, and the note that it's in
// is the selected one, so neither can be left behind when the text changes.
pub var caret = 0
pub live stop: Stop? = @report.stop_at(@caret)
pub live facing = if @stop is some(stop) { stop.facing } else { @report.walk.start }
pub live selected = @report.note_at(@caret, chosen: @chosen)
pub live remark = remark_at(@report, @caret, chosen: @chosen)

// The note that she last clicked, which only decides between several that the caret is in.
pub var chosen: Int? = none

pub var is_playing = false

// Views restart their tasks on these counts.
pub var times_opened = 0
pub var notes_picked = 0

task point_at_first_note {
  run while not sheets.is_loading

  @caret = @report.first_note_start()
}

pub fn open(id: Str) {
  sheets.open(id)
  @times_opened += 1
  @chosen = none
  point_at(@report.first_note_start())
}

// The walker stops as soon as the author points anywhere.
pub fn point_at(place: Int) {
  @caret = place
  pause()
}

// Unlike a caret that's only passing as she types, a click on a note asks to see it.
pub fn pick(place: Int) {
  point_at(place)
  if @selected is not none { @notes_picked += 1 }
}

pub fn choose(note: Int) { @chosen = note }

pub fn play() { @is_playing = true }

pub fn pause() { @is_playing = false }
