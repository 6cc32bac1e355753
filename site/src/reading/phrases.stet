// Finds the vocabulary's phrases in a sentence. The words between them are passed over.
import ../rules/lengths { Unit }
import ../rules/span { Span }
import ./patterns { Match, Piece, match_start }
import ./tokens { Token, is_amid, span_of }
import ./vocabulary {
  Meaning, along_words, before_orders, fields, plain_verbs, roads, rules, slope_gerunds,
  staying_verbs, telling_words, up_or_down, way_words,
}

// A phrase takes up its sentence's tokens from `at` to `end()`.
pub data Phrase {
  meaning: Meaning,
  words: Span,
  slots: Match,
  at: Int,
  // It begins with a plain verb, such as "climb", but not "climbs" or "a steep climb".
  has_plain_verb: Bool,
  // The words after it say what's to be walked along, through or across.
  names_way: Bool,
  // It's an order to take that way, as "follow the river" is, but not "follow it".
  begins_way: Bool,
}

pub fn Phrase.end(self) -> Int { @at + @slots.size }

pub spec fn Phrase.cites_only(self, passes: fn(Span) -> Bool) -> Bool {
  passes(@words) and if @slots.length is some(length) { passes(length.words) }
}

pub fn find_phrases(tokens: [Token]) -> List<Phrase> {
  claim every phrase in result { phrase.cites_only(words => is_amid(words, tokens)) }

  var phrases = List<Phrase>(), at = 0
  while at < tokens.size {
    phrase = longest_phrase(tokens, at)
    at += phrase?.slots.size else 1
    if phrase is some(found) and found.meaning != :harmless { phrases.push(found) }
  }

  phrases
}

fn longest_phrase(tokens: [Token], at: Int) -> Phrase? {
  claim if result is some(phrase) { phrase.cites_only(words => is_amid(words, tokens)) }

  rest = tokens[at..]
  var longest: Phrase? = none
  for rule in rules {
    // Most rules begin with some other word, so it pays to turn them away at once.
    if rule.pattern[0] is :word(choices, false) and not choices.has(rest[0].text) { continue }
    slots = match_start(rule.pattern, rest, telling_words) else continue
    if slots.size > (longest?.slots.size else 0) {
      longest = Phrase {
        meaning: in_context(rule.meaning, tokens, at),
        words: span_of(rest[..slots.size]),
        slots,
        at,
        has_plain_verb: has_plain_verb(tokens, at),
        names_way: rule.has_way or names_way(rule.meaning, rest[0], rest[slots.size..]),
        begins_way: rule.has_way or begins_way(rule.meaning, tokens, at, rest[slots.size..]),
      }
    }
  }

  longest
}

// There's no verb in "to Cross Fell", and no slope in "Ditchling Down", "the Rising Sun" or "down
// the lane".
fn in_context(meaning: Meaning, tokens: [Token], at: Int) -> Meaning {
  match meaning {
    :cross if is_name(tokens, at) => :landmark
    :slope(_) | :sloping(_)
      if is_name(tokens, at) and (is_name(tokens, at - 1) or tokens[at - 1].text == "the") =>
        :harmless
    :sloping(_) if tokens[at].is_among(up_or_down) and begins_with(roads, tokens[at + 1..]) =>
      :along
    :sloping(slope) if is_next_slope(tokens, at) => :slope(slope)
    :to if tokens[at].text == "to" and is_name(tokens, at + 1) => :to_place
    else => meaning
  }
}

pub fn begins_with(patterns: [List<Piece>], tokens: [Token]) -> Bool {
  patterns.any(pattern => match_start(pattern, tokens, telling_words) is not none)
}

fn has_plain_verb(tokens: [Token], at: Int) -> Bool {
  if not tokens[at].is_among(plain_verbs) { return is_next_slope(tokens, at) }
  last = tokens.get(at - 1) else return true
  last.kind == :mark
    or last.is_among(before_orders)
    or Unit.all.any(unit => last.is_among(unit.spellings))
}

// "Before descending" is as much an order as "and descend".
fn is_next_slope(tokens: [Token], at: Int) -> Bool {
  tokens.get(at - 1)?.text == "before" and tokens[at].is_among(slope_gerunds)
}

fn names_way(meaning: Meaning, verb: Token, after: [Token]) -> Bool {
  next = after.first_where(token => token.text != ",")
  match meaning {
    :cross | :crossing => begins_with(fields, after)
    :travel if verb.text.starts_with("follow") => true
    :travel | :head | :keep | :bare_point | :straight | :slope(_) | :sloping(_) =>
      next?.is_among(way_words) == true
    else => false
  }
}

fn begins_way(meaning: Meaning, tokens: [Token], at: Int, after: [Token]) -> Bool {
  verb = tokens[at]
  if verb.text != "follow" and not has_plain_verb(tokens, at) { return false }
  if meaning == :cross { return begins_with(fields, after) }
  if meaning != :travel or verb.is_among(staying_verbs) { return false }
  if after.first_items(2).any(token => token.text == "it") { return false }
  next = after.first() else return false
  verb.text == "follow"
    or next.is_among(along_words)
    or (next.is_among(up_or_down) and begins_with(roads, after[1..]))
}

pub fn is_name(tokens: [Token], at: Int) -> Bool {
  tokens.get(at)?.is_capitalized == true and tokens.get(at - 1)?.kind == :word
}
