import ./list { ClubPhrase, starting_phrases }

// The starting phrases and then these, each of which is "words=meaning" or just "words".
pub fn taught(teaching: [Str]) -> List<ClubPhrase> {
  starting_phrases + teaching.map(entry => {
    (words, meaning) = entry.cut('=')
    ClubPhrase { words, meaning: meaning else "" }
  })
}
