// Puts the text and the author's list into one form, so that the two can be compared however each
// was spaced and typed.

import unicode
import ./scanner
import ./tokens { Token }

pub fn phrase_of(parts: [Token]) -> Text {
  var phrase = ""
  for part in parts { extend(edit phrase, part, spacing_of(part)) }
  phrase
}

// The white space before a token.
pub type Spacing = touching | space | new_line

pub fn spacing_of(token: Token) -> Spacing {
  if token.gap is :touching { :touching } else if token.starts_line { :new_line } else { :space }
}

// Adds a token to a phrase, in a form that doesn't depend on how the phrase was spaced or typed.
// Only a line break after a hyphen is kept, since it may stand for a space or for nothing.
pub fn extend(edit phrase: Text, token: Token, spacing: Spacing) {
  if not phrase.is_empty() and spacing is not :touching {
    phrase.push(if spacing is :new_line and phrase.ends_with("-") { '\n' } else { ' ' })
  }

  phrase.add(spelling_of(token))
}

pub fn spelling_of(token: Token) -> Text { with_plain_marks(token.text) }

pub fn with_plain_marks(text: Str) -> Text {
  if text.is_ascii() { return text }

  var plain = ""
  for c in text.chars { plain.push_char(plain_mark(c)) }
  plain
}

// U+02BC is the apostrophe of Hausa keyboards, which is a letter.
fn plain_mark(c: Char) -> Char {
  match c {
    '’' | '\u{2bc}' => '\''
    '\u{2010}' | '\u{2011}' => '-'
    else => c
  }
}

// A key is in small letters, and has no white space after a hyphen.
pub fn key_of(written: Str) -> Text {
  key = unicode.lower_simple(written)
  if key.has('-') { key.replace("- ", "-").replace("-\n", "-") } else { key }
}

// Returns the key that a phrase would have with one more token.
pub fn key_with(written: Str, token: Token, spacing: Spacing) -> Text {
  var longer: Text = written
  extend(edit longer, token, spacing)
  key_of(longer)
}

// Returns the first character of a text's key.
pub fn start_of(written: Str) -> Char {
  var rest = written
  first = rest.next_char() else panic("no token or entry is empty")
  unicode.lower_char(plain_mark(first))
}

// Returns the keys of an entry's text up to each of its tokens but the first.
pub fn prefixes_of(written: Str) -> List<Text> {
  // A text may have a token for each hyphen of "--", since only the plain ones make a run.
  apart = written.replace("-", "\u{2010}")
  parts = scanner.scan(apart)
  List.filled_by(max(parts.size - 1, 0), last => key_of(phrase_of(parts[..=last])))
}

// The two have the same key, so this only compares their capitals and their spaces.
pub fn is_written_as(text: Str, pattern: Str) -> Bool {
  var rest = text
  for wanted in pattern.chars {
    if wanted != ' ' { rest = rest.trim_prefix("\n") }
    found = rest.next_char()
    if (found is some(' ' | '\n')) != (wanted == ' ') { return false }
    if found != wanted and unicode.is_upper(wanted) { return false }
  }

  true
}

// An entry matches a word that has one of these after it.
pub const endings = ["'s", "'d", "'ll", "'ve"]

pub fn is_ending(text: Str) -> Bool { endings.has(with_plain_marks(text).lower_ascii()) }
