// Reads heights, and numbers that have a unit or a scale.

import ./boundaries
import ./currencies { scale_of }
import ./nouns { Noun }
import ./numbers
import ./readings { Reading, is_fair, reading_of }
import ./spelling
import ./tokens { Token, Window }
import ./unpacking { with_period_apart }
import ./vocabulary { is_among, word_set }

table unit_of(written: Str) -> Noun? {
  "%"             => some(Noun { one: "percent", many: "percent" })
  "°"             => some(Noun { one: "degree", many: "degrees" })
  "km"            => some(Noun { one: "kilometre", many: "kilometres" })
  "m"             => some(Noun { one: "metre", many: "metres" })
  "cm"            => some(Noun { one: "centimetre", many: "centimetres" })
  "mm"            => some(Noun { one: "millimetre", many: "millimetres" })
  "ft"            => some(Noun { one: "foot", many: "feet" })
  "kg"            => some(Noun { one: "kilogram", many: "kilograms" })
  "g"             => some(Noun { one: "gram", many: "grams" })
  "mg"            => some(Noun { one: "milligram", many: "milligrams" })
  "ml"            => some(Noun { one: "millilitre", many: "millilitres" })
  "mph"           => some(Noun { one: "mile per hour", many: "miles per hour" })
  "hr" or "hrs"   => some(Noun { one: "hour", many: "hours" })
  "min" or "mins" => some(Noun { one: "minute", many: "minutes" })
  "yr" or "yrs"   => some(Noun { one: "year", many: "years" })
  else            => none
}

// Returns true for a unit, which may have been merged with what follows it, as in "ft." or "km/h".
pub fn is_unit(token: Token) -> Bool {
  written = with_period_apart(token)
  size = match written {
    [sign, scale, ..] if sign.text == "°" and scale.gap is :touching and scale.text is "C" | "F" =>
      2
    [unit, ..] if unit_of(unit.text) is not none => 1
    else => return false
  }

  next = written.get(size) else return true
  next.gap is :touching and (next.text == "/" or (next.text == "." and written.size == size + 1))
}

// The window's next token is a number.
pub fn read_number(window: Window) -> Reading? {
  claim if succeeds and window.holds(1) { is_fair(result, window) }
  claim if window.is_closed { succeeds }

  height(window) else amount(window)
}

pub fn read_unit(window: Window) -> Reading? {
  claim if succeeds and window.holds(1) { is_fair(result, window) }
  claim if window.is_closed { succeeds }

  with_period(window, try unit(window))
}

// As in 5'6".
fn height(window: Window) -> Reading? {
  feet = try numbers.plain_value(window.at(0), 1, 1)
  if window.touching(1) is not "'" | "’" | "′" or window.touching(2).is_empty() { return none }
  inches = try numbers.plain_value(window.at(2), 1, 2)
  var parts: List<Text> = [spelling.cardinal(feet), "foot", spelling.cardinal(inches)]
  if window.touching(3) is "\"" | "”" | "\u{2033}" { parts.push("") }
  Reading { parts }
}

// A number that has a unit is never a year or a day.
fn amount(window: Window) -> Reading? {
  number = window.at(0).text
  suffix = window.touching(1)

  has_scale = suffix is "k" | "bn" or (suffix == "m" and comes_in_millions(window.at(2)))
  if has_scale {
    return Reading { parts: [spelling.quantity(number), try scale_of(suffix)] }
  }

  if is_unit(window.at(1)) { reading_of(spelling.quantity(number)) } else { none }
}

const races = word_set("finals heats hurdles olympics races relays sprints")

// "5m" is a distance, and so is "100m hurdles", but "5m people" isn't.
fn comes_in_millions(word: Token) -> Bool {
  numbers.has_plural_form(word) and not is_among(word, races)
}

fn unit(window: Window) -> Reading? {
  written = window.at(0).text
  noun = try unit_of(written)
  number = window.at(-1)
  if number.kind is not :number and written != "%" { return none }

  spoken = noun.for_amount(number.text)
  if written == "°" and window.touching(1) == "C" { return Reading { parts: [spoken, "Celsius"] } }
  if written == "°" and window.touching(1) == "F" {
    return Reading { parts: [spoken, "Fahrenheit"] }
  }

  if window.touching(1) == "/" and window.touching(2) is "h" | "hr" {
    return Reading { parts: [spoken, "per", "hour"] }
  }

  reading_of(spoken)
}

// A unit in letters takes its period in, silently, if the sentence goes on after it. Otherwise the
// period is left to be read like any other.
fn with_period(window: Window, reading: Reading) -> Reading {
  count = reading.parts.size
  is_silent = window.at(count - 1).text.bytes.any(byte => byte.is_letter())
    and window.touching(count) == "."
    and window.at(count + 1).text != "."  // As in "ft. . . ."
    and not boundaries.is_final(window, count + 1, :period)
  if is_silent { Reading { parts: reading.parts + [""] } } else { reading }
}
