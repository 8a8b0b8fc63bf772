// Turns tokens into phrases, by deciding what each one says and what boundary comes before it.

import ./abbreviations
import ./boundaries { Boundary, Tail, boundary_at }
import ./dates
import ./fractions
import ./initials
import ./lexicon { Lexicon }
import ./measures
import ./number_rules
import ./numerals
import ./readings { Reading, is_fair, reading_of }
import ./respelling { respell }
import ./signs
import ./sums
import ./times
import ./tokens { Token, Window, ends_in_title }
import ./unpacking { as_written, with_period_apart }

// What's said for one token, or for a few that are read together. It's never divided.
pub data Phrase {
  start: Size,
  end: Size,
  spoken: Text,
  // Punctuation isn't a word.
  is_word: Bool,
  // It's closing punctuation, which a pause that it touches has to wait for.
  is_closing: Bool,
  has_space_before: Bool,
  boundary_before: Boundary,
}

// Says that a token is a part of the phrase, which is a word if the token is.
pub spec fn Phrase.stands_for(self, token: Token) -> Bool {
  @start <= token.start < token.end <= @end
    and (@is_word or not token.is_spoken())
    and token.is_heard_in(@spoken, @start == token.start and @end == token.end)
}

pub type Reader { tail: Tail = Tail {}, follows_word: Bool = false }

spec fn Reader.follows_title(self) -> Bool { @tail.stop is :title and not @tail.is_closed }

// Says that after a title, and any quotes and brackets, it has no stop that could end a sentence.
pub spec fn Reader.minds_titles(self, taken: [Token]) -> Bool {
  @tail.stop is :title | :nothing or not ends_in_title(taken)
}

pub fn Reader.new() -> Reader { Reader {} }

// Takes the next phrase from the window, unless that needs more text.
pub fn Reader.next(edit self, edit window: Window, lexicon: Lexicon) -> Phrase? {
  claim if result is some(phrase) {
    tokens.took(old window, window, phrase.start, phrase.end)
  } else {
    identical(window, old window)
  }

  // Once the text has ended, no token is left waiting.
  claim window.is_closed == old window.is_closed
  claim if window.is_closed and result is none { window.ahead.is_empty() }

  // The phrase stands for every token that it took.
  claim if result is some(phrase) {
    every token in tokens.taken_between(old window, window) { phrase.stands_for(token) }
  }

  // A break between paragraphs or scenes is passed on, whatever came before it.
  claim if result is some(phrase) {
    (phrase.boundary_before is :paragraph) == ((old window).ahead[0].gap is :paragraph)
      and (phrase.boundary_before is :scene) == ((old window).ahead[0].gap is :scene)
  }

  // Within a paragraph, a title never ends a sentence: it's remembered, and then keeps the next
  // phrase with it.
  claim if result is not none and (old window).ahead[0].role is :title { @follows_title() }
  claim if result is some(phrase)
      and (old self).follows_title()
      and not (old window).ahead[0].starts_paragraph() {
    phrase.boundary_before is :bound
  }

  // Nor does it once quotes or brackets have followed it.
  claim if (old self).minds_titles((old window).taken) { @minds_titles(window.taken) }
  claim if result is some(phrase)
      and (old self).minds_titles((old window).taken)
      and ends_in_title((old window).taken) {
    phrase.boundary_before is not :sentence | :trailing_off
  }

  claim if result is none { identical(self, old self) }

  // Only white space can end a sentence, so a period that's inside a number never does.
  claim if result is some(phrase) and (old window).ahead[0].gap is :touching {
    not phrase.boundary_before.ends_sentence
  }

  first = try window.ahead.first()
  boundary = boundary_at(window, 0, @tail) catch _ { return none }
  reading = propose(window) catch _ { return none }
  tail = @tail_after(window, reading) catch _ { return none }
  keeps_period = has_final_period(window, reading) catch _ { return none }
  is_closing = (first.kind is :mark and boundaries.is_closing_punctuation(window)) catch _ {
    return none
  }

  count = reading.parts.size
  var spoken = voice(window.ahead[..count], reading, lexicon)
  if keeps_period and not spoken.ends_with(".") { spoken.push('.') }

  is_word = count > 1 or first.kind is not :mark or first.said is not none or spoken != first.text
  phrase = Phrase {
    start: first.start,
    end: window.ahead[count - 1].end,
    spoken,
    is_word,
    is_closing: is_closing and not is_word,
    has_space_before: first.gap is not :touching or (is_word and @follows_word),
    boundary_before: boundary,
  }

  (@tail, @follows_word) = (tail, is_word)
  window.advance(count)
  phrase
}

// Returns how the text ends once this reading has been taken from the window.
fn Reader.tail_after(self, window: Window, reading: Reading) -> Tail {
  claim if window.is_closed { succeeds }

  count = reading.parts.size
  if window.ahead[count - 1].role is :title { return Tail { stop: :title } }
  if count == 1 { @tail.after(window, reading.stop) } else { Tail { stop: reading.stop } }
}

fn propose(window: Window) -> Reading {
  claim if succeeds and window.holds(1) { is_fair(result, window) }
  claim if window.is_closed { succeeds }
  claim if succeeds and window.ahead.first() is some(next) and next.role is :title {
    result.stop is :title and result.parts.size == 1
  }

  if window.at(0).role is :title { return reading_of(title(window), stop: :title) }
  entry_with_period(window) else by_rules(window)
}

// The window's next token is a title, or what another entry has left of one. That has no sound of
// the author's, so it's read as it's written.
fn title(window: Window) -> Text {
  require not window.ahead.is_empty()
  claim if window.is_closed { succeeds }

  first = window.at(0)
  if first.said is some(said) { return said }
  if abbreviations.title(window) is some(name) { return name }
  by_rules(window.with_next_as(with_period_apart(first))).parts[0]
}

// The first rule that fits wins.
fn by_rules(window: Window) -> Reading {
  claim if succeeds and window.holds(1) { is_fair(result, window) }
  claim if window.is_closed { succeeds }

  first = window.at(0)
  if first.kind is :number { return number_rules.read(window, fractions.read) }

  special = sums.read(window)
    else measures.read_unit(window)
    else fractions.read(window)
    else if first.kind is :word { by_rules_for_words(window) } else { signs.read(window) }
  special else reading_of(first.text, stop: boundaries.stop_of(first))
}

fn by_rules_for_words(window: Window) -> Reading? {
  claim if succeeds and window.holds(1) { is_fair(result, window) }
  claim if window.is_closed { succeeds }

  // Initials come last, so the rules that could mistake them are passed over.
  if initials.look_like_abbreviation(window) { return initials.read(window) }
  half = if initials.look_like_half_of_day(window) { none } else { times.read_half_of_day(window) }

  half
    else dates.read_short_month(window)
    else numerals.read(window)
    else abbreviations.read(window)
    else initials.read(window)
}

// An entry makes one token of all that it matches, as in "p.m.", "T.Y" or "Obi Ltd.". It changes
// the sound and not what the period at its end means, so the rules are tried on what was written.
fn entry_with_period(window: Window) -> Reading? {
  claim if succeeds and window.holds(1) { is_fair(result, window) }
  claim if window.is_closed { succeeds }

  first = window.at(0)
  if first.said is none or first.text.ends_with("..") { return none }
  count = if first.text.ends_with(".") {
    1
  } else if window.touching(1) == "." {
    2
  } else {
    return none
  }

  written = as_written(first)
  [.., before_last, _] = written else return none

  reading = last_reading(window.with_next_as(written), window.ahead.size - count)
  if reading.parts.size > 1 { return reading_of(first.text, count, reading.stop) }

  // No rule took the period in. If it's in the entry, it may shorten a word of the author's own.
  if count == 2 { return none }
  reading_of(first.text, stop: if is_short_form(before_last) { :period } else { :initial })
}

// Reads on until no more than `rest` tokens are left.
fn last_reading(take window: Window, rest: Size) -> Reading {
  claim if old window.is_closed { succeeds }

  loop {
    reading = by_rules(window)
    if window.ahead.size - reading.parts.size <= rest { return reading }
    window.advance(reading.parts.size)
  }
}

// Returns true for a word that some rule takes for an abbreviation, though not in every setting.
fn is_short_form(word: Token) -> Bool {
  word.is_letter()
    or abbreviations.is_label(word)
    or abbreviations.is_bros(word)
    or dates.is_short_month(word)
    or measures.is_unit(word)
}

// Returns what's said for some tokens.
fn voice(span: [Token], reading: Reading, lexicon: Lexicon) -> Text {
  claim if span.size == 1 and span[0].said is some(said) { result == said }
  claim every token in span {
    if token.said is some(said) { result.contains(said) }
  }

  var parts = voice_each(span, reading.parts, lexicon)
  if parts.size == 1 { return parts[0] }
  if reading.is_first_said_last { parts.push(parts.remove(0)) }
  with_spaces(parts)
}

// Puts a space between the parts that aren't silent.
fn with_spaces(parts: [Text]) -> Text {
  claim every part in parts { result.contains(part) }

  var spoken = ""
  for part in parts {
    if not spoken.is_empty() and not part.is_empty() { spoken.push(' ') }
    spoken.add(part)
  }

  spoken
}

// This is where the author's list takes priority.
fn voice_each(span: [Token], proposed: [Text], lexicon: Lexicon) -> List<Text> {
  require proposed.size == span.size
  claim result.size == span.size
  claim every i in 0..span.size {
    if span[i].said is some(said) { result[i] == said }
  }

  List.filled_by(span.size, i => span[i].said else built_in(span[i], proposed[i], lexicon))
}

fn built_in(token: Token, proposed: Str, lexicon: Lexicon) -> Text {
  if proposed == token.text { proposed } else { respell(proposed, lexicon) }
}

// An abbreviation's period is kept if it also ends the sentence, so that the voice falls. A title's
// does that only at the end of a paragraph.
fn has_final_period(window: Window, reading: Reading) -> Bool {
  claim if window.is_closed { succeeds }

  // The second is a period that an entry took in.
  if reading.stop is :title or (reading.stop is :period and window.at(0).kind is :word) {
    return boundaries.is_final(window, reading.parts.size, reading.stop)
  }

  if reading.stop is not :initial | :abbreviation | :aside { return false }

  is_closed = boundaries.closes(window, reading.parts.size)
  next = reading.parts.size + if is_closed { 1 } else { 0 }
  boundary_at(window, next, Tail { stop: reading.stop, is_closed }).ends_sentence
}
