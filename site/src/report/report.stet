// Everything that the page shows about a sheet comes from this one function of its text.
import ../reading/reader { read_sheet }
import ../rules/lengths { System }
import ../rules/sums { check_ascents, check_lengths }
import ../rules/walk { Walk, follow }
import ./clashes { ascent_note, heading_note, height_note, length_note }
import ./doubts { doubt_notes }
import ./note { Note }

// The notes are in the order that the walker comes to them.
pub data Report { walk: Walk, notes: List<Note>, distances_in: System, heights_in: System }

pub fn check(text: Str) -> Report {
  walk = follow(read_sheet(text))
  notes = walk.walker.heading_clashes.map(clash => heading_note(clash, text))
    + walk.walker.height_clashes.map(clash => height_note(clash, text))
    + check_lengths(walk).filter_map(length => length_note(length, text))
    + check_ascents(walk).map(clash => ascent_note(clash, text))
    + doubt_notes(walk, text)

  // Many sheets give distances in miles and heights in metres, so each follows its own first
  // figure.
  moves = walk.moves()
  distances = moves.filter_map(move => move.distance)
  heights = moves.filter_map(move => move.start_height else move.height)
  Report {
    walk,
    notes: notes.sorted_by(note => note.words.start),
    distances_in: distances.first()?.value.unit.system else :metric,
    heights_in: heights.first()?.value.unit.system else :metric,
  }
}
