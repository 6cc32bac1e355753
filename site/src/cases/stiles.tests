// Stiles, gates, fences and walls, which are climbed without gaining any height.
import ./helpers { notes_in, titles_in }

test "climbing a stile gains no height, but climbing to one does" {
  over = each("Climb the ladder stile", "Climb over a low stone wall")
  expect titles_in("Start at 300 m. {over} and continue to the farm at 250 m.").is_empty()
  expect titles_in("Start at 300 m. Climb the hill to the stile at 250 m.")
    == ["This climb ends lower than it began"]
}

type Barrier = stile | gate | fence | wall
type Article = a | an | the | another
type Picks = List<u8> where it.size <= 3

// Many of these mean something else to Pip when they stand alone.
const adjectives: List<Text> = [
  "ladder", "low", "stone", "dry-stone", "broken-down", "second", "2nd", "next", "further", "muddy",
  "park", "flat", "swing", "back", "north", "left-hand",
]

fn described(article: Article, picks: Picks, barrier: Barrier, has_commas: Bool) -> Text {
  words = picks.map(pick => adjectives[Int(pick) % adjectives.size])
  "{article.name} {words.join(if has_commas { ", " } else { " " })} {barrier.name}"
}

test "climbing a barrier gains no height, however it's described" (
  article: Article,
  picks: Picks,
  barrier: Barrier,
  has_commas: Bool,
) {
  thing = described(article, picks, barrier, has_commas)
  for verb in ["Climb", "Climb over", "The path climbs", "Walk on, climbing over"] {
    expect notes_in("Start at 300 m. {verb} {thing} and continue to the farm at 250 m.").is_empty()
  }
}

test "climbing to a barrier, or beside one, is a climb" (barrier: Barrier) {
  way = each("to", "up to", "the hill to", "over the hill to", "the bank beside", "the field past")
  text = "Start at 300 m. Climb {way} {each("", "the", "a low")} {barrier.name} at 250 m."
  expect titles_in(text) == ["This climb ends lower than it began"]
  expect notes_in(text) == ["height: 300 m > Climb|250 m"]
}

test "a barrier may have a height or no article, but a path that's named for one is a climb" {
  (thing, notes) = each(
    ("a 2 m high wall", 0),
    ("stile", 0),
    ("the Moor Gate road", 1),
    ("the bank and cross stile", 1),
  )
  expect notes_in("Start at 300 m. Climb {thing} to the farm at 250 m.").size == notes
}

test "climbing several barriers gains no height" (picks: Picks, barrier: Barrier) {
  words = picks.first_items(2).map(pick => adjectives[Int(pick) % adjectives.size]).join(" ")
  for count in ["two", "3", "several", "the", "a couple of", "over both"] {
    text =
      "Start at 300 m. Climb {count} {words} {barrier.name}s and continue to the farm at 250 m."
    expect notes_in(text).is_empty()
  }
}
