// Reads Roman numerals.

import ./readings { Reading, is_fair, reading_of }
import ./spelling { Whole }
import ./tokens { Window }
import ./vocabulary { is_among, is_name, word_set }

const numbered_things = word_set("act book chapter part scene section volume war")

// A numeral is a number after "Chapter", and an ordinal after a ruler's name. Anywhere else it's
// more likely to be a word, a letter or an invented name.
pub fn read(window: Window) -> Reading? {
  claim if succeeds and window.holds(1) { is_fair(result, window) }
  claim if window.is_closed { succeeds }

  numeral = window.at(0)
  before = window.at(-1)
  if numeral.gap is not :space or not before.is_capitalized() { return none }
  letters = numeral.text.trim_suffix("'s").trim_suffix("’s")
  ending = numeral.text.trim_prefix(letters)
  value = try roman_value(letters)
  if is_among(before, numbered_things) {
    // Not in "the War I lost".
    is_pronoun =
      numeral.text == "I" and window.at(1).is_lowercase() and window.at(-2).text != "World"
    if is_pronoun { return none }
    return reading_of(spelling.cardinal(value) + ending)
  }

  if letters.size < 2 or value >= 40 or not is_name(before) { return none }
  reading_of("the {spelling.ordinal(value)}{ending}")
}

const tens_letters = ascii_set("XLC")
const roman_tens = ["X", "XX", "XXX", "XL", "L", "LX", "LXX", "LXXX", "XC"]
const roman_units = ["I", "II", "III", "IV", "V", "VI", "VII", "VIII", "IX"]

// Reads a well-formed numeral below 100.
fn roman_value(written: Str) -> Whole? {
  units = written.trim_start_chars(tens_letters)
  tens = written.trim_suffix(units)
  ten = if tens.is_empty() { 0 } else { 1 + try roman_tens.find(tens) }
  unit = if units.is_empty() { 0 } else { 1 + try roman_units.find(units) }
  10 * ten + unit
}
