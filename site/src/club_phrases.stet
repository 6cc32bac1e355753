// The club's phrases, and the saving of them. Every sheet and every tab has the same ones.
import storage
import ./club/list { Club, Refusal }

live saved = storage.slot("club-phrases", Club(), area: :unsent)

pub live all = @saved.value.phrases
pub live has_failed = @saved.has_failed

// Returns why the phrase was refused, if it was.
pub fn teach(words: Str, meaning: Str, replacing: Str?) -> Refusal? {
  @saved.change(it => it.teach(words, meaning, replacing: replacing)) catch refusal {
    return refusal
  }

  none
}

pub fn remove(words: Str) { @saved.change(it => it.remove(words)) }
