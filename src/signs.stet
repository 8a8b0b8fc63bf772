// Reads fractions, Roman numerals, and the signs that go before and between numbers.

import ./measures
import ./numbers { plain_value }
import ./readings { Reading, is_fair, reading_of }
import ./spelling { Whole }
import ./tokens { Window }
import ./vocabulary { is_among, is_name, word_set }

pub fn read(window: Window) -> Reading? {
  claim if succeeds and window.holds(1) { is_fair(result, window) }
  claim if window.is_closed { succeeds }

  match window.at(0).kind {
    :number => fraction(window) else before_separator(window)
    :word => roman_numeral(window)
    :mark | :edge => reading_of(try sign(window))
  }
}

// The fractions that are one character.
table fraction_of(sign: Str) -> (Whole, Whole)? {
  "½"  => some((1, 2))
  "¼"  => some((1, 4))
  "¾"  => some((3, 4))
  else => none
}

fn sign(window: Window) -> Text? {
  if fraction_of(window.at(0).text) is some((top, bottom)) {
    return "{numerator(window, top)} {denominator(top, bottom)}"
  }

  match window.at(0).text {
    "&" => "and"
    "+" => "plus"
    "=" => "equals"
    "@" => "at"
    "×" => "times"
    "−" => "minus"
    "#" if window.has_touching_number(1) => "number"
    "-" | "–" => hyphen(window)
    else => none
  }
}

// A hyphen is "to" in "10-15" and "minus" in "-5", but it's only a hyphen in "B-52".
fn hyphen(window: Window) -> Text? {
  follows_number = window.at(-1).kind is :number
  if window.at(1).gap is not :touching { return none }
  is_money = measures.starts_money(window, 1)
  if follows_number and is_money { return "to" }

  is_number = window.at(1).kind is :number
  if window.at(0).gap is not :touching or follows_opening_mark(window) {
    is_quantity = is_number or is_money or fraction_of(window.at(1).text) is not none
    return if is_quantity and window.at(0).text == "-" { "minus" } else { none }
  }

  if not is_number { return none }

  // "4-4-2" isn't a range.
  is_chain = (window.touching(2) == "-" and window.at(3).kind is :number)
    or (window.at(-2).text == "-" and window.at(-3).kind is :number)
  follows_time = window.at(-2).kind is :number and window.at(-1).text is "am" | "pm"
  if (follows_number or follows_time) and not is_chain { "to" } else { none }
}

// A straight quote that touches a word closes, as in `"Catch"-22`.
fn follows_opening_mark(window: Window) -> Bool {
  match window.at(-1).text {
    "(" | "[" | "“" | "‘" | "«" | "—" => true
    "\"" | "'" => window.at(-1).gap is not :touching or window.at(-2).text is "(" | "[" | "“" | "—"
    else => false
  }
}

// As in "3/4". Nobody says "24/7" or "9/11" as a fraction.
fn fraction(window: Window) -> Reading? {
  top = try plain_value(window.at(0), 1, 1)
  if window.touching(1) != "/" or window.touching(2).is_empty() { return none }
  bottom = try plain_value(window.at(2), 1, 2)
  if not 0 < top < bottom <= 10 or window.touching(3) == "/" or window.at(-1).text == "/" {
    return none
  }

  Reading { parts: [numerator(window, top), "", denominator(top, bottom)] }
}

fn numerator(window: Window, top: Whole) -> Text {
  if window.at(-1).kind is not :number { return spelling.cardinal(top) }
  if top > 1 { "and {spelling.cardinal(top)}" } else { "and a" }
}

fn denominator(top: Whole, bottom: Whole) -> Text {
  if bottom == 2 { return "half" }
  name = if bottom == 4 { "quarter" } else { spelling.ordinal(bottom) }
  if top > 1 { name + "s" } else { name }
}

// The mark in "24/7" or "119:105" is silent.
fn before_separator(window: Window) -> Reading? {
  if window.touching(1) is not "/" | ":" { return none }
  if not window.has_touching_number(2) { return none }
  reading_of(numbers.alone(window), 2)
}

const numbered_things = word_set("act book chapter part scene section volume war")

// A numeral is a number after "Chapter", and an ordinal after a ruler's name. Anywhere else it's
// more likely to be a word, a letter or an invented name.
fn roman_numeral(window: Window) -> Reading? {
  numeral = window.at(0)
  before = window.at(-1)
  if numeral.gap is not :space or not before.is_capitalized() { return none }
  value = try roman_value(numeral.text)
  if is_among(before, numbered_things) {
    // Not in "the War I lost".
    is_pronoun =
      numeral.text == "I" and window.at(1).is_lowercase() and window.at(-2).text != "World"
    return if is_pronoun { none } else { reading_of(spelling.cardinal(value)) }
  }

  if numeral.text.size < 2 or value >= 40 or not is_name(before) { return none }
  reading_of("the {spelling.ordinal(value)}")
}

const tens_letters = ascii_set("XLC")
const roman_tens = ["X", "XX", "XXX", "XL", "L", "LX", "LXX", "LXXX", "XC"]
const roman_units = ["I", "II", "III", "IV", "V", "VI", "VII", "VIII", "IX"]

// Reads a well-formed numeral below 100.
fn roman_value(written: Str) -> Whole? {
  units = written.trim_start_chars(tens_letters)
  tens = written.trim_suffix(units)
  ten = if tens.is_empty() { 0 } else { 1 + try roman_tens.find(tens) }
  unit = if units.is_empty() { 0 } else { 1 + try roman_units.find(units) }
  10 * ten + unit
}
