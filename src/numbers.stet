// Reads a number by what's around it: as a quantity, an ordinal, a year or a phone number.

import ./readings { Reading, is_fair, reading_of }
import ./spelling { Whole }
import ./tokens { Token, Window }
import ./vocabulary { is_among, word_set }

// Returns the value of a token that's only digits, if it has between `least` and `most` of them.
pub fn plain_value(token: Token, least: Int, most: Int) -> Whole? {
  if not least <= token.text.size <= most or not token.text.bytes.all(byte => byte.is_digit()) {
    return none
  }

  spelling.whole(token.text)
}

// The window's next token is a number.
pub fn read(window: Window) -> Reading {
  claim if succeeds and window.holds(1) { is_fair(result, window) }
  claim if window.is_closed { succeeds }

  before_separator(window)
    else with_suffix(window)
    else phone_number(window)
    else reading_of(alone(window))
}

// The mark in "24/7" or "119:105" is silent.
fn before_separator(window: Window) -> Reading? {
  if window.touching(1) is not "/" | ":" { return none }
  if not window.has_touching_number(2) { return none }
  reading_of(alone(window), 2)
}

fn alone(window: Window) -> Text {
  number = window.at(0)
  if plain_value(number, 4, 4) is some(value) and value >= 1000 and is_year(window, value) {
    return spelling.year(value)
  }

  spelling.quantity(number.text)
}

// As in "21st", "1960s" or "60's".
fn with_suffix(window: Window) -> Reading? {
  value = try spelling.whole(window.at(0).text)
  if window.is_ordinal_suffix(1) { return reading_of(spelling.ordinal(value), 2) }

  suffix = window.touching(1).lower_ascii()
  has_apostrophe = suffix is "'" | "’" and window.touching(2) == "s"
  if suffix != "s" and not has_apostrophe { return none }

  // The number speaks for its ending, which it can't if the author has replaced it.
  if has_apostrophe and (value % 10 != 0 or window.at(0).said is not none) { return none }
  reading_of(spelling.plural(spelling.year(value)), if has_apostrophe { 3 } else { 2 })
}

// A number that has a country code, a leading zero or ten digits in a row is said digit by digit,
// and so are the groups that follow it.
fn phone_number(window: Window) -> Reading? {
  first = window.at(0)
  if not first.text.bytes.all(byte => byte.is_digit()) { return none }
  has_code =
    first.gap is :touching and window.at(-1).text == "+" and window.at(-2).kind is not :number
  is_padded = first.text.size >= 3 and first.text.starts_with("0")
  is_long = first.text.size >= 10 and not first.text.ends_with("00000")
  if not (has_code or is_padded or is_long) { return none }

  var parts: List<Text> = [spelling.digits(first.text)], digit_count = first.text.size
  while digit_count < full_phone_number {
    has_hyphen = window.touching(parts.size) == "-"
    group = window.at(parts.size + if has_hyphen { 1 } else { 0 })
    if plain_value(group, 3, 10) is none { break }
    if has_hyphen { parts.push("") }
    parts.push(spelling.digits(group.text))
    digit_count += group.text.size
  }

  // "+40" is a quantity.
  if is_padded or digit_count >= 10 { Reading { parts } } else { none }
}

// The digits in 0803 555 1234.
const full_phone_number = 11

const year_cues = word_set("in since until till year circa")
const count_cues = word_set("all almost another least nearly only over some than")
const eras = word_set("ad bc bce ce")
const periods = word_set("days hours minutes months seconds weeks years")
const irregular_plurals = word_set("cattle children feet men naira people sheep women")
const singulars = word_set("""
  afterwards always as backwards besides bus does downstairs downwards eastwards forwards has his
  indoors inwards is its northwards onwards outdoors outwards perhaps plus radius says seems
  sideways sometimes southwards this thus towards upstairs upwards versus was westwards whereas
  """)
const singular_endings = ["ss", "ous", "'s", "’s"]

// Four digits with no comma are a year if the words around them say so, or if they're in the usual
// range and count nothing.
fn is_year(window: Window, value: Whole) -> Bool {
  before = window.at(-1)
  after = window.at(1)
  if is_among(before, eras) or is_among(after, eras) { return true }
  if is_among(after, periods) { return false }
  if is_among(before, year_cues) { return true }
  value < 2100 and not is_among(before, count_cues) and not is_plural(after)
}

// A capital is left out, since "By 1967 Nigerians knew" counts nobody.
pub fn is_plural(word: Token) -> Bool { word.is_lowercase() and has_plural_form(word) }

pub fn has_plural_form(word: Token) -> Bool {
  is_among(word, irregular_plurals)
    or (word.text.ends_with("s")
      and not is_among(word, singulars)
      and not singular_endings.any(ending => word.text.ends_with(ending)))
}
