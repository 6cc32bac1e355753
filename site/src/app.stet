import icons { Icon }
import ./views/dashboard { Controls, Gauges, Speech }
import ./views/editor { Editor }
import ./views/heights { Heights }
import ./views/map { RouteMap }
import ./views/notes { Notes, Peek }

view Page() {
  <div class="app">
    <header class="masthead">
      <Icon name={icons.signpost}/>
      <hgroup>
        <h1>"Trail Directions Checker"</h1>
        <p>"Paste in a route sheet. Pip walks it, and marks whatever disagrees."</p>
      </hgroup>
    </header>
    <main>
      <section class="panel directions" aria-label="Route sheet">
        <header><h2 class="caption">"Route sheet"</h2></header>
        <div class="scroller"><Editor/></div>
        <Peek/>
      </section>
      <section class="panel margin" aria-label="Pip’s notes">
        <div class="scroller"><Notes/></div>
      </section>
      <section class="panel" aria-label="The walk">
        <Speech/>
        <RouteMap/>
        <Heights/>
        <Gauges/>
        <Controls/>
      </section>
    </main>
  </div>
}
