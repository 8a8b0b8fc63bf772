// Decides what comes between two tokens: the end of a sentence, or something less.

import ./pieces { Ending }
import ./tokens { Token, Window }
import ./vocabulary { is_among, is_opener }

pub table Boundary | ending: Ending | ends_sentence: Bool {
  bound            | :breath        | false
  space            | :breath        | false
  sentence         | :sentence      | true
  paragraph        | :paragraph     | true
}

// What the text so far ends with.
pub type Stop =
  | nothing
  | title
  // A period that a name often follows, as in "J. Okafor" or "U.S. Army".
  | initial
  // A period that a name seldom follows, as in "etc."
  | abbreviation
  | period
  | exclamation

pub fn stop_of(token: Token) -> Stop {
  if token.role is :title { return :title }

  // An author's entry may have the mark inside it, as "Chai!" does.
  match token.text.last_bytes(1) {
    "." => :period
    "!" | "?" => :exclamation
    else => :nothing
  }
}

// Returns the boundary between `stop` and the token at `offset`.
pub fn boundary_at(window: Window, offset: Int, stop: Stop) -> Boundary {
  next = window.at(offset)
  if stop is :title or next.gap is :touching { return :bound }
  if next.gap is :paragraph { return :paragraph }
  if starts_sentence(window, offset, stop) { :sentence } else { :space }
}

fn starts_sentence(window: Window, offset: Int, stop: Stop) -> Bool {
  next = window.at(offset)
  match stop {
    :nothing | :title => false
    :initial => next.role is :title or (is_opener(next) and not window.has_initial(offset))
    :abbreviation => next.is_capitalized()
      and not is_among(next, vocabulary.weekdays)
      and not continues_company(next)
    :period | :exclamation => not next.is_lowercase()
  }
}

fn continues_company(token: Token) -> Bool { token.text is "Ltd" | "Co" | "Inc" | "Nig" }
