import ./list { ClubPhrase, starting_phrases }

// The starting phrases and then these, each of which is "words=meaning" or just "words".
pub fn taught(lessons: [Str]) -> List<ClubPhrase> {
  starting_phrases + lessons.map(lesson => {
    (words, meaning) = lesson.cut('=')
    ClubPhrase { words, meaning: meaning else "" }
  })
}
