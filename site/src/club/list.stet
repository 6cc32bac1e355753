// The phrases that the editor has taught Pip, in the order that she taught them.
import fields { Fields }
import json { Json }
import unicode
import ../reading/sentences { split_sentences }
import ../reading/tokens { is_space }

pub const most_phrases = 200
pub const most_characters = 200

// An empty meaning is nothing. Each "#" in a meaning has a figure in the words to take.
pub data ClubPhrase { key words: Text, meaning: Text } where meaning.count("#") <= words.count("#")
pub ClubPhrase is Json
pub ClubPhrase is Fields

pub type Club { pub readonly phrases: List<ClubPhrase> }
  claim @phrases.size <= 200
  // allow(slow-guard): there are at most 200.
  claim every later in 0..@phrases.size {
    every at in 0..later { @phrases[at].words != @phrases[later].words }
  }

pub Club is Json

pub const starting_phrases: List<ClubPhrase> = [
  ClubPhrase { words: "TL", meaning: "turn left" },
  ClubPhrase { words: "TR", meaning: "turn right" },
  ClubPhrase { words: "BL", meaning: "bear left" },
  ClubPhrase { words: "BR", meaning: "bear right" },
  ClubPhrase { words: "SO", meaning: "straight on" },
  ClubPhrase { words: "X", meaning: "cross" },
]

pub fn Club.new() -> Club { Club { phrases: starting_phrases } }

pub type Part = words | meaning

pub type Refusal =
  | no_letter
  | taught_already(words: Text)
  | too_many_figures
  | too_long(Part)
  | many_sentences(Part)
  | full

pub fn Refusal.reason(self) -> Text {
  match self {
    :no_letter => "Your words need at least one letter."
    :taught_already(words) => "“{words}” is already a club phrase."
    :too_many_figures => "The meaning has more “#” than your words have."
    :too_long(part) => "The {part.name} can’t have over {most_characters} characters."
    :many_sentences(part) => "The {part.name} can’t be more than one sentence."
    :full => "The list is full, at {most_phrases} phrases. Remove one to make room."
  }
}

// What's kept of the words or the meaning that she typed.
pub fn tidied(typed: Str) -> Str {
  unicode.trim_where(unicode.trim_where(typed, is_space).trim_suffix("."), is_space)
}

fn unspaced(words: Str) -> Text { unicode.split_where(words, is_space).join("") }

// Where the phrase with just these words is.
pub fn Club.find(self, words: Str?) -> Int? { @phrases.find_where(phrase => phrase.words == words) }

// `replacing` has the words of the phrase that she's changing. If another tab has removed that one,
// this one is taught afresh.
pub fn Club.teach(edit self, words: Str, meaning: Str, replacing: Str? = none) {
  claim if fails { identical(self, old self) }

  // The phrase takes the place of the one that it replaces, or else comes last. No other changes.
  spec before = old @phrases
  spec slot = before.find_where(other => other.words == replacing) else before.size
  claim if succeeds {
    @phrases.size == max(before.size, slot + 1)
      and @phrases[slot].words == tidied(words)
      and @phrases[slot].meaning == tidied(meaning)
      and every at, other in before { at == slot or @phrases[at] == other }
  }

  phrase = make_phrase(tidied(words), tidied(meaning))
  place = @find(replacing)
  for at, other in @phrases {
    if at != place and unspaced(other.words) == unspaced(phrase.words) {
      fail Refusal.taught_already(other.words)
    }
  }

  if place is some(at) {
    @phrases[at] = phrase
  } else {
    if @phrases.size >= most_phrases { fail Refusal.full }
    @phrases.push(phrase)
  }
}

pub fn Club.remove(edit self, words: Str) {
  claim @phrases == (old @phrases).filter(phrase => phrase.words != words)

  @phrases.retain(phrase => phrase.words != words)
}

fn make_phrase(words: Str, meaning: Str) -> ClubPhrase {
  if not words.char_list().any(unicode.is_letter) { fail Refusal.no_letter }
  check_part(words, :words)
  check_part(meaning, :meaning)
  if meaning.count("#") > words.count("#") { fail Refusal.too_many_figures }
  ClubPhrase { words, meaning }
}

fn check_part(text: Str, part: Part) {
  if text.char_count() > most_characters { fail Refusal.too_long(part) }
  if split_sentences(text.replace("#", "1")).size > 1 { fail Refusal.many_sentences(part) }
}
