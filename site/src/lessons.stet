// The club's phrases, and the saving of them. Every sheet and every tab has the same ones.
import storage
import ./club/list { Club }

live saved = storage.slot("club-phrases", Club(), area: :unsent)

pub live phrases = @saved.value.phrases
