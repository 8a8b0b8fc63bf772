// Decides what comes between two tokens: the end of a sentence, or something less.

import ./pieces { Ending }
import ./tokens { Token, Window }
import ./vocabulary { is_among, is_opener, word_set }

// From the weakest to the strongest.
pub table Boundary | ending: Ending | ends_sentence: Bool {
  // The two sides belong together, as a title and a name do, or a word and its comma.
  bound            | :breath        | false
  space            | :breath        | false
  conjunction      | :clause        | false
  comma            | :clause        | false
  semicolon        | :clause        | false
  sentence         | :sentence      | true
  trailing_off     | :trailing_off  | true
  paragraph        | :paragraph     | true
  scene            | :scene         | true
}

// The last thing in the text so far that may end a sentence or a clause.
pub type Stop =
  | nothing
  | title
  // A period that a name often follows, as in "J. Okafor" or "U.S. Army".
  | initial
  // A period that a name seldom follows, as in "etc."
  | abbreviation
  // The period in "(Rtd.)", which may stand in the middle of a name.
  | aside
  | period
  | exclamation
  | ellipsis
  | dash
  | comma
  | semicolon

// How the text so far ends. It's closed if a quote or a bracket has followed the stop.
pub data Tail { stop: Stop = :nothing, is_closed: Bool = false }

pub fn Tail.is_open_title(self) -> Bool { @stop is :title and not @is_closed }

pub fn stop_of(token: Token) -> Stop {
  if token.text.ends_with("..") or token.text.ends_with("…") { return :ellipsis }
  if token.text is "—" | "―" or token.text.starts_with("--") { return :dash }
  if token.text is "–" | "-" and token.gap is not :touching { return :dash }

  // An author's entry may have the mark inside it, as "Chai!" does.
  match token.text.last_bytes(1) {
    "." => :period
    "!" | "?" => :exclamation
    "," => :comma
    ";" | ":" => :semicolon
    else => :nothing
  }
}

// Returns the tail after the phrase that starts at the window's next token, and has this stop.
pub fn Tail.after(self, window: Window, stop: Stop) -> Tail {
  claim if succeeds and stop is :title { result.is_open_title() }

  if stop is :title { return Tail { stop } }
  if closes(window, 0) { return Tail { ..self, is_closed: true } }

  // A title's period is a token of its own if a cue gives its sound.
  if @is_open_title() and window.at(0).is_cue() and window.touching(0) == "." { return self }

  // An ellipsis may be spaced, as in ". . ."
  is_spaced_dot =
    window.at(0).text == "." and window.at(-1).text.ends_with(".") and @stop is :period | :ellipsis
  Tail { stop: if is_spaced_dot { :ellipsis } else { stop } }
}

// Returns true for a closing quote or bracket. An apostrophe that starts a word, as in "’tis",
// isn't one.
pub fn closes(window: Window, offset: Int) -> Bool {
  token = window.at(offset)
  match token.text {
    "”" | "»" | ")" | "]" => true
    "\"" | "'" | "’" => {
      next = window.at(offset + 1)
      touches_word = next.gap is :touching and next.kind is not :mark
      not touches_word and (token.gap is :touching or token.text == "’")
    }
    else => false
  }
}

fn may_open(token: Token) -> Bool {
  token.text is "“" | "‘" | "«" | "\"" | "'" | "’" | "(" | "[" | "—" | "…" | "..."
}

// Returns true if the window's next token is closing punctuation that touches what's before it,
// which may be a pause cue.
pub fn is_closing_punctuation(window: Window) -> Bool {
  claim if window.is_closed { succeeds }

  mark = window.at(0)
  if mark.gap is not :touching and not mark.follows_pause { return false }
  if only_closes(window, 0) { return true }
  is_dash_or_ellipsis = stop_of(mark) is :dash | :ellipsis
  if mark.gap is :touching { return is_dash_or_ellipsis }

  // After a space, these may open what follows.
  (is_dash_or_ellipsis or mark.text is "\"" | "'")
    and (window.at(1).gap is not :touching or only_closes(window, 1))
}

fn only_closes(window: Window, offset: Int) -> Bool {
  window.at(offset).text is "." | "," | ";" | ":" | "!" | "?" or closes(window, offset)
}

// Returns the boundary between `tail` and the token at `offset`.
pub fn boundary_at(window: Window, offset: Int, tail: Tail) -> Boundary {
  claim if window.is_closed { succeeds }
  claim if succeeds
      and offset == 0
      and window.ahead.first() is some(first)
      and first.gap is :touching {
    not result.ends_sentence
  }

  next = window.at(offset)
  if next.gap is :scene { return :scene }
  if next.gap is :paragraph { return :paragraph }
  if tail.is_open_title() { return :bound }
  if next.gap is :touching {
    return if tail.stop is :dash | :ellipsis and next.kind is :word { :semicolon } else { :bound }
  }

  if only_closes(window, offset) { return :bound }
  if not starts_sentence(window, offset, tail) { return inside_sentence(next, tail) }
  if tail.stop is :ellipsis { :trailing_off } else { :sentence }
}

// Far more than prose has in a row. A window is only quick while it's short, so a rule can't wait
// for every mark of a hostile text.
const max_closing_marks = 16

// Returns true if the stop just before `offset` ends its sentence, once any closing quotes and
// brackets are past. If there are too many of those to tell, it's taken to.
pub fn is_final(window: Window, offset: Int, stop: Stop) -> Bool {
  for at in offset..=offset + max_closing_marks {
    if not closes(window, at) {
      return boundary_at(window, at, Tail { stop, is_closed: at > offset }).ends_sentence
    }
  }

  true
}

const conjunctions = word_set("""
  after although and because before but or since so though unless until when where whereas which
  while who whose yet
  """)

fn inside_sentence(next: Token, tail: Tail) -> Boundary {
  match tail.stop {
    :semicolon | :dash | :ellipsis => :semicolon
    :comma | :period | :exclamation => :comma
    :initial if next.is_capitalized() => :bound
    :nothing | :title | :initial | :abbreviation | :aside => {
      if next.text == "(" or is_among(next, conjunctions) { :conjunction } else { :space }
    }
  }
}

// There may be a quote inside a quote inside a bracket.
const max_opening_marks = 3

fn starts_sentence(window: Window, offset: Int, tail: Tail) -> Bool {
  if tail.stop is :nothing | :title | :aside | :comma | :semicolon { return false }

  var at = offset
  while at < offset + max_opening_marks and may_open(window.at(at)) { at += 1 }
  word = window.at(at)
  if word.is_lowercase() { return false }
  if tail.is_closed and at == offset and tail.stop is not :period and is_speech_tag(window, at) {
    return false
  }

  match tail.stop {
    :nothing | :title | :aside | :comma | :semicolon => false
    :initial =>
      tail.is_closed or word.role is :title or (is_opener(word) and not window.has_initial(at))
    :abbreviation => word.is_capitalized() and not continues_abbreviation(window, offset)
    :period | :exclamation => true
    // "I" has a capital even in the middle of a sentence.
    :ellipsis => tail.is_closed or (word.is_capitalized() and not is_first_person(word))
    :dash => tail.is_closed
  }
}

// As in "5 p.m. Monday", "Obi Bros. Ltd." or "Obi Ltd. (Lagos)".
fn continues_abbreviation(window: Window, offset: Int) -> Bool {
  next = window.at(offset)
  is_among(next, vocabulary.weekdays) or next.text is "Ltd" | "Co" | "Inc" | "Nig" | "("
}

fn is_first_person(word: Token) -> Bool {
  word.text == "I" or word.text.starts_with("I'") or word.text.starts_with("I’")
}

const speech_verbs = word_set("""
  added answered asked asks barked begged began bellowed called continued cried demanded echoed
  exclaimed gasped growled hissed insisted murmured muttered pleaded repeated replied replies
  roared said says screamed shouted shouts snapped sobbed stammered wailed warned whispered
  whispers wondered yelled
  """)

// The most tokens that a speaker's name may have, counting titles, initials and hyphens.
const max_name_size = 6

// Returns true for the words that say who spoke, as in `"Run!" Mama Ade shouted.` They belong to
// the quote's sentence, though they start with a capital.
fn is_speech_tag(window: Window, offset: Int) -> Bool {
  speaker = window.at(offset)
  if is_opener(speaker) and speaker.text != "I" and not window.has_initial(offset) { return false }

  for at in offset..=offset + max_name_size {
    token = window.at(at)
    if at > offset and is_among(token, speech_verbs) { return window.at(at + 1).text != "nothing" }

    is_name_part = token.is_capitalized()
      or token.text == "-"
      or (token.text == "." and window.has_initial(at - 1))
    if not is_name_part { return false }
  }

  false
}
