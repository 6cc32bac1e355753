// Finds the vocabulary's phrases in a sentence. The words between them are passed over.
import ../rules/span { Span }
import ./patterns { Match, match_start }
import ./tokens { Token, span_of }
import ./vocabulary { Meaning, rules, telling_words }

// A phrase takes up its sentence's tokens from `at` to `end()`.
pub data Phrase { meaning: Meaning, words: Span, slots: Match, at: Int }

pub fn Phrase.end(self) -> Int { @at + @slots.size }

pub fn find_phrases(tokens: [Token]) -> List<Phrase> {
  var phrases = List<Phrase>(), at = 0
  while at < tokens.size {
    phrase = longest_phrase(tokens, at)
    at += phrase?.slots.size else 1
    if phrase is some(found) and found.meaning != :harmless { phrases.push(found) }
  }

  phrases
}

fn longest_phrase(tokens: [Token], at: Int) -> Phrase? {
  rest = tokens[at..]
  var longest: Phrase? = none
  for rule in rules {
    slots = match_start(rule.pattern, rest, telling_words) else continue
    if slots.size > (longest?.slots.size else 0) {
      longest = Phrase { meaning: rule.meaning, words: span_of(rest[..slots.size]), slots, at }
    }
  }

  longest
}
