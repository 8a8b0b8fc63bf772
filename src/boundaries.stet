// Decides what comes between two tokens: the end of a sentence, or something less.

import ./pieces { Ending }
import ./tokens { Token, Window }

pub table Boundary | ending: Ending | ends_sentence: Bool {
  bound            | :breath        | false
  space            | :breath        | false
  sentence         | :sentence      | true
  paragraph        | :paragraph     | true
}

// What the text so far ends with.
pub type Stop = nothing | title | period | exclamation

pub fn stop_of(token: Token) -> Stop {
  if token.role is :title { return :title }

  // An author's entry may have the mark inside it, as "Chai!" does.
  match token.text.last_bytes(1) {
    "." => :period
    "!" | "?" => :exclamation
    else => :nothing
  }
}

// Returns the boundary before the window's next token.
pub fn boundary_before(window: Window, stop: Stop) -> Boundary {
  next = window.at(0)
  if stop is :title or next.gap is :touching { return :bound }
  if next.gap is :paragraph { return :paragraph }
  if stop is :nothing or next.is_lowercase() { :space } else { :sentence }
}
