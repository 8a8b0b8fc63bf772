// Reads dates. It never checks one against a calendar, since a story may mean the 31st of February.

import ./numbers { plain_value }
import ./readings { Reading, is_fair, reading_of }
import ./spelling { Whole }
import ./tokens { Token, Window }

const months: List<Text> = [
  "January", "February", "March", "April", "May", "June", "July", "August", "September",
  "October", "November", "December",
]

// Returns the month that a token names in full or in short, as "Sept." or "OCT" does.
fn month_of(token: Token) -> Str? {
  if not token.is_capitalized() { return none }
  written = token.text.trim_suffix(".")
  for month in months {
    if written.equals_no_case_ascii(month)
        or written.equals_no_case_ascii(month.first_bytes(3))
        or (month == "September" and written.equals_no_case_ascii("sept")) {
      return month
    }
  }

  none
}

fn is_month(token: Token) -> Bool { token.role is :month or month_of(token) is not none }

pub fn is_short_month(token: Token) -> Bool {
  month_of(token) is some(month) and token.text.size < month.size
}

// The window's next token is a number.
pub fn read_number(window: Window) -> Reading? {
  claim if succeeds and window.holds(1) { is_fair(result, window) }
  claim if window.is_closed { succeeds }

  in_figures(window) else with_periods(window) else day(window) else year(window)
}

// "Jan" is a name unless it's beside a number, or follows "1st of".
pub fn read_short_month(window: Window) -> Reading? {
  claim if succeeds and window.holds(1) { is_fair(result, window) }
  claim if window.is_closed { succeeds }

  first = window.at(0)
  if not is_short_month(first) { return none }
  month = try month_of(first)
  count = if window.touching(1) == "." { 2 } else { 1 }
  follows_day =
    ends_day(window, -1) or (window.at(-1).text == "of" and window.is_ordinal_suffix(-2))
  if not follows_day and window.at(count).kind is not :number { return none }
  reading_of(month, count, if count == 2 { :abbreviation } else { :nothing })
}

// As in "1/10/1960", "1-10-1960" or "1960-10-01".
fn in_figures(window: Window) -> Reading? {
  separator = window.touching(1)
  if separator is not "/" | "-" or window.touching(3) != separator { return none }

  // "4-4-22" may be anything, but "4/4/22" is a date.
  last = window.touching(4)
  if separator == "-" and last.size < 4 and window.at(0).text.size < 4 { return none }
  date = try of_fields(window.at(0).text, window.touching(2), last)
  Reading { ..date, parts: [date.parts[0], "", date.parts[1], "", date.parts[2]] }
}

// "1.10.1960" is one token.
fn with_periods(window: Window) -> Reading? {
  [first, second, third] = window.at(0).text.split('.').list() else return none
  if third.size != 4 { return none }
  reading_of((try of_fields(first, second, third)).parts.join(" "))
}

// Returns a part for each field. The day comes first, unless it can't.
fn of_fields(first: Str, second: Str, third: Str) -> Reading? {
  (a, b, c) = (try spelling.whole(first), try spelling.whole(second), try spelling.whole(third))
  if second.size > 2 { return none }
  if first.size == 4 and third.size <= 2 and 1 <= b <= 12 and 1 <= c <= 31 {
    return Reading { parts: [spelling.year(a), months[b - 1], the(c)], is_first_said_last: true }
  }

  if first.size > 2 or third.size is not 2 | 4 { return none }
  spoken_year = if third.size == 2 { spelling.pair(c) } else { spelling.year(c) }
  if 1 <= a <= 31 and 1 <= b <= 12 {
    return Reading { parts: ["{the(a)} of", months[b - 1], spoken_year] }
  }

  if 1 <= a <= 12 and 1 <= b <= 31 {
    return Reading { parts: [months[a - 1], the(b), spoken_year] }
  }

  none
}

fn the(day: Whole) -> Text { "the {spelling.ordinal(day)}" }

// As in "1 October", "the 1st of October", "12–14 May" or "Oct. 1".
fn day(window: Window) -> Reading? {
  value = try plain_value(window.at(0), 1, 2)
  if value == 0 { return none }
  count = if window.is_ordinal_suffix(1) { 2 } else { 1 }
  spoken = if window.at(-1).text is "the" | "The" { spelling.ordinal(value) } else { the(value) }
  next = window.at(count)
  if next.gap is :space and is_month(next) { return reading_of("{spoken} of", count) }

  starts_range = next.text is "-" | "–"
    and window.at(count + 1).kind is :number
    and is_month(window.at(count + 2))
  follows_month = ends_month(window, -1) and not numbers.is_plural(next) and next.text != ":"
  if starts_range or follows_month { reading_of(spoken, count) } else { none }
}

// As in "October 3021" or "October 1st, 3021".
fn year(window: Window) -> Reading? {
  value = try plain_value(window.at(0), 4, 4)
  if window.touching(1) == "s" { return none }
  last = if window.at(-1).text == "," { -2 } else { -1 }
  day_size = if window.is_ordinal_suffix(last) { 2 } else { 1 }
  follows_date =
    ends_month(window, last) or (ends_day(window, last) and ends_month(window, last - day_size))
  if follows_date { reading_of(spelling.year(value)) } else { none }
}

pub fn ends_month(window: Window, offset: Int) -> Bool {
  is_month(window.at(offset))
    or (window.at(offset).text == "." and is_short_month(window.at(offset - 1)))
}

fn ends_day(window: Window, offset: Int) -> Bool {
  window.is_ordinal_suffix(offset) or plain_value(window.at(offset), 1, 2) is not none
}
