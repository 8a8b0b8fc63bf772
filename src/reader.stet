// Turns tokens into phrases, by deciding what each one says and what boundary comes before it.

import ./boundaries { Boundary, Stop }
import ./titles
import ./tokens { Token, Window }

// What's said for one token, or for a few that are read together. It's never divided.
pub data Phrase {
  start: Size,
  end: Size,
  spoken: Text,
  // Punctuation isn't a word.
  is_word: Bool,
  has_space_before: Bool,
  boundary_before: Boundary,
}

pub type Reader { stop: Stop = :nothing, follows_word: Bool = false }

pub fn Reader.new() -> Reader { Reader {} }

// Takes the next phrase from the window, unless that needs more text.
pub fn Reader.next(edit self, edit window: Window) -> Phrase? {
  first = try window.ahead.first()
  boundary = boundaries.boundary_before(window, @stop) catch _ { return none }
  is_word = first.kind is not :mark or first.said is not none
  phrase = Phrase {
    start: first.start,
    end: first.end,
    spoken: first.said else built_in(first),
    is_word,
    has_space_before: first.gap is not :touching or (is_word and @follows_word),
    boundary_before: boundary,
  }

  (@stop, @follows_word) = (boundaries.stop_of(first), is_word)
  window.advance(1)
  phrase
}

fn built_in(token: Token) -> Str {
  if token.role is :title and titles.in_full(token.text.trim_suffix(".")) is some(title) {
    return title
  }

  token.text
}
