// The list of club phrases, and the form in which one is written.
import icons { Icon }
import extra/data_table
import widgets/dialog
import ../club/list { ClubPhrase, Refusal, most_phrases, tidied }
import ../club/longhand { count_matches }
import ../club_phrases
import ../desk
import ../report/note { on_one_line }

// What the form opens with. `replacing` has the words of the phrase that's being changed.
data Draft { words: Text = "", meaning: Text = "", replacing: Text? = none }

var draft: Draft? = none

// Opens a new phrase with the sentence filled in, for her to trim.
pub fn begin_from(sentence: Str) { @draft = Draft { words: on_one_line(tidied(sentence)) } }

fn begin_change(phrase: ClubPhrase) {
  @draft = Draft { words: phrase.words, meaning: phrase.meaning, replacing: phrase.words }
}

pub view ClubPhrases() {
  var query = data_table.Query { page_size: most_phrases }
  live columns = [
    data_table.column("words", "Words"),
    data_table.column("meaning", "Meaning"),
    data_table.actions_column("Change or remove", width: 64),
  ]
  live table = data_table.table(
    club_phrases.all,
    phrase => phrase.words,
    @columns,
    query: @query,
    on.query: @query = value,
  )

  <div class="stack club" tabindex="-1">
    <p>
      "Teach me your club’s house style, and I’ll read it in every sheet. Your text stays as it is."
    </p>
    <div class="row">
      <data_table.Search table={@table} label="Find a phrase"/>
      <button class="primary" on.click={@draft = Draft {}}>
        <Icon name={icons.plus}/>"Add a phrase"
      </button>
    </div>
    <p role="status" class.danger={club_phrases.has_failed}>
      "{club_phrases.all.size} of {most_phrases} phrases. "
      if club_phrases.has_failed {
        "Not saved, so your changes may be lost when this tab closes."
      }
    </p>
    <data_table.Table
      table={@table}
      label="Club phrases"
      empty="No club phrases yet."
      cards={false}
    >
      view cell(phrase, field) {
        match field {
          "words" => <span class="words">{phrase.words}</span>
          "meaning" => <span class="meaning" class.muted={phrase.meaning.is_empty()}>
            if phrase.meaning.is_empty() { "(passed over)" } else { {phrase.meaning} }
          </span>
          else => <Buttons phrase={phrase}/>
        }
      }
    </data_table.Table>
  </div>
}

view Buttons(phrase: ClubPhrase) {
  <span class="buttons">
    <button
      class="ghost small icon"
      aria-label="Change “{phrase.words}”"
      on.click={begin_change(phrase)}
    >
      <Icon name={icons.pencil}/>
    </button>
    <button
      class="ghost small icon"
      aria-label="Remove “{phrase.words}”"
      on.click={club_phrases.remove(phrase.words)}
    >
      <Icon name={icons.trash}/>
    </button>
  </span>
}

pub view PhraseDialog() {
  if @draft is some(opened) {
    <dialog.Dialog aria-label="Club phrase" on.close={@draft = none}>
      <PhraseForm opened={opened}/>
    </dialog.Dialog>
  }
}

view PhraseForm(opened: Draft) {
  var words = opened.words
  var meaning = opened.meaning
  var refusal: Refusal? = none
  live matches = count_matches(desk.text, club_phrases.all, @words, opened.replacing)

  fn save() {
    @refusal = club_phrases.teach(@words, @meaning, opened.replacing)
    if @refusal is none { @draft = none }
  }

  <form on.submit={save()} on.input={@refusal = none}>
    <h2>
      if opened.replacing is none { "New club phrase" } else { "Change a club phrase" }
    </h2>
    <label>
      "Your words"
      <input
        aria-label="Your words"
        aria-describedby="words-hint"
        autofocus
        autocapitalize="off"
        spellcheck="false"
        value={edit @words}
      />
      <small id="words-hint">
        "“#” stands for a figure, as in “At # miles”. CAPITALS match only capitals."
      </small>
    </label>
    <p class="matches" role="status">
      "{@matches.with_noun("match", "matches")} in the open sheet"
    </p>
    <label>
      "What they mean"
      <input
        aria-label="What they mean"
        aria-describedby="meaning-hint"
        autocapitalize="off"
        value={edit @meaning}
      />
      <small id="meaning-hint">
        "Words that I know, such as “# miles from the start”. Leave it empty, and I’ll pass over yours."
      </small>
    </label>
    if @refusal is some(why) { <p class="alert danger" role="alert">{why.reason()}</p> }
    <footer>
      <button type="button" on.click={@draft = none}>"Cancel"</button>
      <button class="primary">"Save"</button>
    </footer>
  </form>
}
