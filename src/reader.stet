// Turns tokens into phrases, by deciding what each one says and what boundary comes before it.

import ./abbreviations
import ./boundaries { Boundary, Tail, boundary_at }
import ./lexicon { Lexicon }
import ./readings { Reading }
import ./titles
import ./tokens { Token, Window }

// What's said for one token, or for a few that are read together. It's never divided.
pub data Phrase {
  start: Size,
  end: Size,
  spoken: Text,
  // Punctuation isn't a word.
  is_word: Bool,
  has_space_before: Bool,
  boundary_before: Boundary,
}

pub type Reader { tail: Tail = Tail {}, follows_word: Bool = false }

pub fn Reader.new() -> Reader { Reader {} }

// Takes the next phrase from the window, unless that needs more text.
pub fn Reader.next(edit self, edit window: Window, lexicon: Lexicon) -> Phrase? {
  first = try window.ahead.first()
  boundary = boundary_at(window, 0, @tail) catch _ { return none }
  reading = read(window, lexicon) catch _ { return none }
  tail = @tail.after(window, reading.stop) catch _ { return none }
  is_word = first.kind is not :mark or first.said is not none or reading.spoken != first.text
  phrase = Phrase {
    start: first.start,
    end: window.ahead[reading.count - 1].end,
    spoken: reading.spoken,
    is_word,
    has_space_before: first.gap is not :touching or (is_word and @follows_word),
    boundary_before: boundary,
  }

  (@tail, @follows_word) = (tail, is_word)
  window.advance(reading.count)
  phrase
}

// The built-in rules only propose. A proposal that would drop one of the author's pronunciations is
// passed over, so a new rule can't override the author.
fn read(window: Window, lexicon: Lexicon) -> Reading {
  first = window.ahead[0]
  if propose(window) is some(proposal) {
    var reading = proposal
    tokens = window.ahead[..reading.count]
    if tokens.all(token => token.said is none) { reading.spoken = lexicon.respell(reading.spoken) }
    if has_final_period(window, reading) { reading.spoken.push('.') }
    if has_pronunciations(reading.spoken, tokens) { return reading }
  }

  Reading { count: 1, spoken: first.said else first.text, stop: boundaries.stop_of(first) }
}

fn has_pronunciations(spoken: Str, tokens: [Token]) -> Bool {
  tokens.all(token => if token.said is some(said) { spoken.contains(said) } else { true })
}

fn propose(window: Window) -> Reading? {
  first = window.at(0)
  if first.role is :title {
    return Reading {
      count: 1,
      spoken: try titles.in_full(first.text.trim_suffix(".")),
      stop: :title,
    }
  }

  abbreviations.read(window)
}

// An abbreviation's period is kept if it also ends the sentence, so that the voice falls.
fn has_final_period(window: Window, reading: Reading) -> Bool {
  reading.stop is :initial | :abbreviation
    and not reading.spoken.ends_with(".")
    and boundary_at(window, reading.count, Tail { stop: reading.stop }).ends_sentence
}
