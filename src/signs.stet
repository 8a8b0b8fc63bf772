// Reads fractions, and the signs that go before and between numbers.

import unicode
import ./currencies { is_scale }
import ./dates
import ./measures
import ./numbers { plain_value }
import ./numerals
import ./readings { Reading, is_fair, reading_of }
import ./spelling { Whole }
import ./sums
import ./times
import ./tokens { Token, Window }
import ./unpacking { as_written }

pub fn read(window: Window) -> Reading? {
  claim if succeeds and window.holds(1) { is_fair(result, window) }
  claim if window.is_closed { succeeds }

  if fraction(window) is some(reading) { return reading }
  match window.at(0).kind {
    :number => before_separator(window)
    :word => numerals.read(window)
    :mark | :edge => reading_of(try sign(window))
  }
}

fn sign(window: Window) -> Text? {
  match window.at(0).text {
    "&" => "and"
    "+" => "plus"
    "=" => "equals"
    "@" => "at"
    "×" => "times"
    "−" => "minus"
    "#" if window.has_touching_number(1) => "number"
    "-" | "–" => hyphen(window)
    else => none
  }
}

// A hyphen is "to" in "10-15", "minus" in "-5" and "and" in "2-1/2", but it's only a hyphen in
// "B-52".
fn hyphen(window: Window) -> Text? {
  follows_number = window.at(-1).kind is :number
  if window.at(1).gap is not :touching { return none }
  is_money = sums.starts(window, 1)
  if is_money and ends_with_figure(window.at(-1)) { return "to" }

  is_fraction = fraction_at(window, 1) is not none
  is_number = is_fraction or window.at(1).kind is :number
  if window.at(0).gap is not :touching or follows_opening_mark(window) {
    return if (is_number or is_money) and window.at(0).text == "-" { "minus" } else { none }
  }

  if not is_number { return none }
  if is_fraction and is_whole_part(window, -1) { return "and" }

  // "4-4-2" isn't a range.
  is_chain = (window.touching(2) == "-" and window.at(3).kind is :number)
    or (window.at(-2).text == "-" and window.at(-3).kind is :number)
  follows_time = window.at(-2).kind is :number and window.at(-1).text is "am" | "pm"
  if (follows_number or follows_time) and not is_chain { "to" } else { none }
}

// A straight quote that touches a word closes, as in `"Catch"-22`.
fn follows_opening_mark(window: Window) -> Bool {
  match window.at(-1).text {
    "(" | "[" | "“" | "‘" | "«" | "—" => true
    "\"" | "'" => window.at(-1).gap is not :touching or window.at(-2).text is "(" | "[" | "“" | "—"
    else => false
  }
}

// Returns true for a number or a sign such as "½", or a phrase that ends with one.
pub fn ends_with_figure(token: Token) -> Bool {
  as_written(token).last() is some(last)
    and (last.kind is :number or fraction_of_sign(last) is not none)
}

fn fraction_of_sign(token: Token) -> (Whole, Whole)? {
  if token.kind is not :mark or token.text.is_ascii() { return none }
  expanded = unicode.nfkd(token.text)
  (above, below) = expanded.cut_text("\u{2044}")
  (try spelling.whole(above), try spelling.whole(try below))
}

// Returns the numerator and the denominator of "¾", "3/4" or "15/20". Nobody says "24/7" as a
// fraction.
fn fraction_at(window: Window, offset: Size, is_in_sum: Bool = false) -> (Whole, Whole)? {
  claim if window.is_closed { succeeds }
  claim if succeeds and result is not none and window.ahead.get(offset)?.kind is not some(:mark) {
    window.holds(offset + 3)
  }

  first = window.at(offset)
  if first.kind is :mark { return fraction_of_sign(first) }

  top = try plain_value(first, 1, 3)
  if window.touching(offset + 1) != "/" or not window.has_touching_number(offset + 2) {
    return none
  }

  second = window.at(offset + 2)
  bottom = try plain_value(second, 1, 3)
  is_in_series = window.touching(offset + 3) == "/" or window.at(offset - 1).text == "/"
  if top >= bottom or is_in_series { return none }

  is_padded = first.text != "{top}"
  fits = if bottom <= max_named_denominator {
    top > 0 and not is_padded and second.text.size <= 2
  } else if is_in_sum and is_scale(window.at(offset + 3)) {
    not is_padded and second.text == "{bottom}"
  } else {
    not is_padded and is_said_plainly(window, offset + 2, bottom)
  }

  if fits { (top, bottom) } else { none }
}

// Beyond tenths, a fraction is said with "over".
const max_named_denominator = 10

// Returns true if the number at `offset` is only its value. It isn't in "1/020", "1/20th",
// "70/80s", "12/14 May" or "10/11:30", where it has a reading of its own.
fn is_said_plainly(window: Window, offset: Int, value: Whole) -> Bool {
  proved require window.holds(offset)
  claim if window.is_closed { succeeds }

  if window.touching(offset + 1).lower_ascii() is "sts" | "nds" | "rds" | "ths" { return false }

  var rest = copy window
  rest.advance(offset)
  reading = measures.read_number(rest)
    else dates.read(rest)
    else times.read(rest)
    else before_separator(rest)
    else numbers.read(rest)
  reading.parts == [spelling.cardinal(value)]
}

fn fraction(window: Window) -> Reading? {
  claim if succeeds and window.holds(1) { is_fair(result, window) }
  claim if window.is_closed { succeeds }

  (top, bottom) = try fraction_at(window, 0)
  Reading { parts: say_fraction(window.at(0), top, bottom, lead_of(window)) }
}

// Returns a part for each token of the fraction at `offset` in a sum of money.
pub fn fraction_in_sum(window: Window, offset: Size, lead: Lead) -> List<Text>? {
  claim if window.is_closed { succeeds }
  claim if succeeds and result is some(parts) {
    parts.size > 0 and window.holds(offset + parts.size)
  }

  (top, bottom) = try fraction_at(window, offset, is_in_sum: true)
  say_fraction(window.at(offset), top, bottom, lead)
}

// What a fraction follows. The hyphen is the one in "2-1/2", which has said "and".
pub type Lead = nothing | whole_part | hyphen

fn lead_of(window: Window) -> Lead {
  if is_whole_part(window, -1) { return :whole_part }
  has_hyphen = window.at(0).gap is :touching and window.touching(-1) is "-" | "–"
  if has_hyphen and is_whole_part(window, -2) { :hyphen } else { :nothing }
}

fn say_fraction(first: Token, top: Whole, bottom: Whole, lead: Lead) -> List<Text> {
  claim result.size == if first.kind is :mark { 1 } else { 3 }

  if first.kind is :mark {
    ["{numerator(top, lead, "a")} {denominator(top, bottom)}"]
  } else if bottom <= max_named_denominator {
    [numerator(top, lead, "a"), "", denominator(top, bottom)]
  } else {
    [numerator(top, lead, "one"), "over", spelling.cardinal(bottom)]
  }
}

// Returns true for the 2 of "2 1/2". It's false of a year, and of the end of a time, a date or a
// fraction.
fn is_whole_part(window: Window, offset: Int) -> Bool {
  number = window.at(offset)
  value = spelling.whole(number.text) else return false
  is_year = number.text.size == 4 and window.at(offset + 1).gap is not :touching
  is_last_field = number.gap is :touching and window.at(offset - 1).text is "/" | ":"
  value > 0 and not is_year and not is_last_field
}

// `one` is how a 1 is said after a whole part.
fn numerator(top: Whole, lead: Lead, one: Str) -> Text {
  spoken: Text = if top == 1 and lead is not :nothing { one } else { spelling.cardinal(top) }
  if lead is :whole_part { "and {spoken}" } else { spoken }
}

fn denominator(top: Whole, bottom: Whole) -> Text {
  if bottom == 2 { return "half" }
  name = if bottom == 4 { "quarter" } else { spelling.ordinal(bottom) }
  if top > 1 { name + "s" } else { name }
}

// The mark in "24/7" or "119:105" is silent.
fn before_separator(window: Window) -> Reading? {
  if window.touching(1) is not "/" | ":" { return none }
  if not window.has_touching_number(2) { return none }
  reading_of(numbers.alone(window), 2)
}
