// Common words that tell the rules about their neighbors. A manuscript's names are invented, so a
// name can only be recognized as a capitalized word that isn't one of these.

import ./tokens { Token }

pub fn word_set(words: Str) -> Set<Text> { Set.of(words.words().map(word => "{word}")) }

// Ignores case.
pub fn is_among(token: Token, words: Set<Text>) -> Bool { words.has(token.text.lower_ascii()) }

const openers = word_set("""
  a after all although an and are as at because before but by can could did do even every
  everyone for from had he her here his how i if in is it its later let many meanwhile most my
  no nobody none not nothing now of on once one only or our perhaps please she since so some
  someone soon still that the their then there these they this those though to today until was
  we were what when where which while who why with would yes yet you your
  """)

// Returns true for a word that has a capital only because it starts a sentence, and for "I".
pub fn is_opener(token: Token) -> Bool {
  (stem, _) = token.text.replace("’", "'").cut('\'')
  token.is_capitalized() and openers.has(stem.lower_ascii())
}

pub fn is_name(token: Token) -> Bool { token.is_capitalized() and not is_opener(token) }

pub const weekdays = word_set("monday tuesday wednesday thursday friday saturday sunday")
