import icons { Icon }
import widgets/dialog
import widgets/toasts
import ./club_phrases
import ./desk
import ./rules/shelf
import ./saving
import ./sheets
import ./views/club { PhraseDialog }
import ./views/dashboard { Controls, Gauges, Speech }
import ./views/editor { Editor }
import ./views/heights { Heights }
import ./views/map { RouteMap, StartChooser }
import ./views/margin { Margin }
import ./views/notes { Peek }
import ./views/toolbar { SheetPicker, SheetTools }

// The author's text changes only by what she types, or by a deletion that she has agreed to.
claim never uses sheets.write except [editor.take_typing]
claim never uses editor.take_typing except [editor.Editor]
claim before sheets.delete(_) { dialog.confirm returned true }

claim never uses shelf.Shelf.records_to_write except [sheets.write, sheets.delete]
claim never uses shelf.OldShelf.erase except [sheets.write, sheets.delete]
claim never uses shelf.records_to_choose except [sheets.choose_start]

// The records in saving.stet write their files by themselves, by a route that no claim can name. So
// package.stet lets only that module use Storage.set_file.
claim never uses Storage.set except [
  sheets.write,
  sheets.delete,
  saving.remember_opened,
  club_phrases.teach,
  club_phrases.remove,
  Storage.set_file,
]

// Until her sheets have been read, there's no field in which to write over one.
view Page() {
  if not sheets.is_loading { <Checker/> }
}

view Checker() {
  <div class="app">
    <header class="masthead">
      <Icon name={icons.signpost}/>
      <hgroup>
        <h1>"Trail Directions Checker"</h1>
        <p>"Paste in a route sheet. Pip walks it, and marks whatever disagrees."</p>
      </hgroup>
      <SheetPicker/>
    </header>
    <main>
      <section class="panel directions" aria-label="Route sheet">
        <header><h2 class="caption">"Route sheet"</h2><SheetTools/></header>
        // Each sheet gets a new field, so that Undo can't bring back another one's text. So does
        // a sheet that another tab has rewritten, whose old edits no longer fit it.
        <div class="scroller" key={desk.times_opened}><Editor key={sheets.times_rewritten}/></div>
        <Peek/>
      </section>
      <section class="panel margin" aria-label="Notes and phrases">
        <Margin/>
      </section>
      <section class="panel" aria-label="The walk">
        <Speech/>
        <StartChooser/>
        <RouteMap/>
        <Heights/>
        <Gauges/>
        <Controls/>
      </section>
    </main>
    <PhraseDialog/>
    <dialog.ConfirmDialog/>
    <toasts.ToastList/>
  </div>
}
