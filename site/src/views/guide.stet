// The phrasebook, with a place to try a sentence away from the sheet.
import ../club_phrases
import ../phrasebook { gist, not_understood, topics }

pub view Guide(on.teach) {
  var trial = ""

  <div class="trial">
    <label>
      "Try a sentence on Pip"
      <input placeholder="Bear left and climb to 300 m" value={edit @trial}/>
    </label>
    <div role="status">
      if not @trial.is_blank() { <Gist facts={gist(@trial, club: club_phrases.all)}/> }
    </div>
  </div>
  <p class="house-style">
    "Does your club write “TL” for “turn left”? "
    <button class="link" on.click={on.teach()}>"Teach me your club phrases"</button>
  </p>
  for topic in topics {
    <section>
      <h3>{topic.title}</h3>
      <p>{topic.summary}</p>
      <ul>
        for example in topic.examples {
          <li><span class="example">{example}</span><Gist facts={gist(example)}/></li>
        }
      </ul>
    </section>
  }
}

view Gist(facts: List<Text>) {
  <span class="gist">
    for at, fact in facts key at {
      <span class="fact" class.kind-doubt={fact == not_understood}>{fact}</span>
    }
  </span>
}
