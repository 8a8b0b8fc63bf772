// Reads the signs that go before and between numbers.

import ./fractions { ends_with_figure }
import ./readings { Reading, is_fair, reading_of }
import ./sums
import ./tokens { Window }

// The window's next token is a mark.
pub fn read(window: Window) -> Reading? {
  claim if succeeds and window.holds(1) { is_fair(result, window) }
  claim if window.is_closed { succeeds }

  reading_of(try sign(window))
}

fn sign(window: Window) -> Text? {
  match window.at(0).text {
    "&" => "and"
    "+" => "plus"
    "=" => "equals"
    "@" => "at"
    "×" => "times"
    "−" => "minus"
    "#" if window.has_touching_number(1) => "number"
    "-" | "–" => hyphen(window)
    else => none
  }
}

// A hyphen is "to" in "10-15", "minus" in "-5" and "and" in "2-1/2", but it's only a hyphen in
// "B-52".
fn hyphen(window: Window) -> Text? {
  follows_number = window.at(-1).kind is :number
  if window.at(1).gap is not :touching { return none }
  is_money = sums.starts(window, 1)
  if is_money and ends_with_figure(window.at(-1)) { return "to" }

  is_fraction = fractions.at(window, 1) is not none
  is_number = is_fraction or window.at(1).kind is :number
  if window.at(0).gap is not :touching or follows_opening_mark(window) {
    return if (is_number or is_money) and window.at(0).text == "-" { "minus" } else { none }
  }

  if not is_number { return none }
  if is_fraction and fractions.is_whole_part(window, -1) { return "and" }

  // "4-4-2" isn't a range.
  is_chain = (window.touching(2) == "-" and window.at(3).kind is :number)
    or (window.at(-2).text == "-" and window.at(-3).kind is :number)
  follows_time = window.at(-2).kind is :number and window.at(-1).text is "am" | "pm"
  if (follows_number or follows_time) and not is_chain { "to" } else { none }
}

// A straight quote that touches a word closes, as in `"Catch"-22`.
fn follows_opening_mark(window: Window) -> Bool {
  match window.at(-1).text {
    "(" | "[" | "“" | "‘" | "«" | "—" => true
    "\"" | "'" => window.at(-1).gap is not :touching or window.at(-2).text is "(" | "[" | "“" | "—"
    else => false
  }
}
