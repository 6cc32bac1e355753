// The panel beside the sheet, which has the notes, the phrasebook or the club's phrases.
import widgets/tabs
import ../desk
import ./club { ClubPhrases }
import ./guide { Guide }
import ./notes { Notes }

table Leaf   | title: Str {
  notes      | "Pip’s notes"
  phrasebook | "Phrases Pip knows"
  club       | "Club phrases"
}

pub view Margin() {
  var leaf = Leaf.notes

  task show_picked_note {
    restart on desk.notes_picked

    @leaf = :notes
  }

  <tabs.Tabs
    id="margin"
    class="leaves"
    aria-label="Notes and phrases"
    items={Leaf.all}
    selected={@leaf}
    on.select={@leaf = value}
  >
    view label(item) { <span>{item.title}</span> }
  </tabs.Tabs>
  <tabs.Panel id="margin" class="leaf" key={@leaf}>
    match @leaf {
      :notes => <Notes on.look_up={@leaf = :phrasebook}/>
      :phrasebook => <Guide on.teach={@leaf = :club}/>
      :club => <ClubPhrases/>
    }
  </tabs.Panel>
}
