// Reads times of day.

import ./boundaries { Stop, closes }
import ./currencies { is_currency }
import ./dates
import ./numbers { plain_value }
import ./readings { Reading, is_fair, reading_of }
import ./spelling
import ./tokens { Token, Window }
import ./unpacking { as_written, read_whole }

// The window's next token is a number.
pub fn read_number(window: Window) -> Reading? {
  claim if succeeds and window.holds(1) { is_fair(result, window) }
  claim if window.is_closed { succeeds }

  with_colon(window) else with_period(window)
}

// As in "10:30". It suits "John 3:16" too.
fn with_colon(window: Window) -> Reading? {
  hour = try plain_value(window.at(0), 1, 2)
  if hour > 24 or window.touching(1) != ":" or window.touching(2).is_empty() { return none }
  minute = try plain_value(window.at(2), 2, 2)
  if minute > 59 { return none }

  minutes = if minute > 0 {
    spelling.pair(minute)
  } else if half_at(window, 3) is not none {
    ""
  } else if 1 <= hour <= 12 {
    "o'clock"
  } else {
    "hundred"
  }

  parts: List<Text> = [spelling.cardinal(hour), "", minutes]
  if window.touching(3) == ":"
      and not window.touching(4).is_empty()
      and plain_value(window.at(4), 2, 2) is some(seconds) {
    return Reading {
      parts: parts
        + ["and", spelling.cardinal(seconds) + if seconds == 1 { " second" } else { " seconds" }],
    }
  }

  Reading { parts }
}

// "5.30" is a time only before "a.m." or "p.m."
fn with_period(window: Window) -> Reading? {
  (hours, rest) = window.at(0).text.cut('.')
  minutes = try rest
  (hour, minute) = (try spelling.whole(hours), try spelling.whole(minutes))
  if hour > 12 or minutes.size != 2 or minute > 59 or half_at(window, 1) is none { return none }
  reading_of(spelling.cardinal(hour) + if minute > 0 { " {spelling.pair(minute)}" } else { "" })
}

// How "a.m." or "p.m." is written. A word such as "pm" is one token, and so is an entry.
type Form = one_token | without_final_period | with_final_period

// A half of the day, with a part for each of its tokens.
data Half { parts: List<Text>, form: Form }

fn half_at(window: Window, offset: Int) -> Half? {
  // Few words are worth looking into, which takes time.
  first = window.at(offset)
  may_be_merged = first.text.has('.') and first.text[0] is 'a' | 'A' | 'p' | 'P'
  if not may_be_merged { return unmerged_half_at(window, offset) }
  parts = try read_whole(first, written => unmerged_half_at(written, 0)?.parts)
  Half { parts, form: :one_token }
}

fn unmerged_half_at(window: Window, offset: Int) -> Half? {
  letter = match window.at(offset).text {
    "a" | "A" => "A"
    "p" | "P" => "P"
    "am" | "aM" | "Am" | "AM" => return Half { parts: ["A M"], form: :one_token }
    "pm" | "pM" | "Pm" | "PM" => return Half { parts: ["P M"], form: :one_token }
    else => return none
  }

  if window.touching(offset + 1) != "." or window.touching(offset + 2) is not "m" | "M" {
    return none
  }

  if window.touching(offset + 3) == "." {
    Half { parts: [letter, "", "M", ""], form: :with_final_period }
  } else {
    Half { parts: [letter, "", "M"], form: :without_final_period }
  }
}

pub fn read_half_of_day(window: Window) -> Reading? {
  claim if succeeds and window.holds(1) { is_fair(result, window) }
  claim if window.is_closed { succeeds }

  Half { parts, form } = try half_at(window, 0)
  match form {
    // As in "6am", but not "I am".
    :one_token => if window.at(-1).kind is :number { Reading { parts } } else { none }
    :without_final_period => Reading { parts }
    :with_final_period => Reading { parts, stop: stop_after_half(window, parts.size) }
  }
}

// The window's next `count` tokens are "a.m." or "p.m." A sentence that opens with a time goes on
// after it, as in "At 5 p.m. Ada left.", if it can.
fn stop_after_half(window: Window, count: Size) -> Stop {
  can_go_on = window.at(count).kind is not :edge and not closes(window, count)
  is_opening = word_before_time(window).text is "At" | "By" | "Around" | "After" | "Before"
  if can_go_on and is_opening { :nothing } else { :abbreviation }
}

// The time ends just before the window's next token. It's one token, or three with a colon.
fn word_before_time(window: Window) -> read Token {
  last = -1
  first = if window.at(last - 1).text == ":" { last - 2 } else { last }
  window.at(first - 1)
}

// Returns true if a time of day comes straight before the window's next token.
pub fn follows_time(window: Window) -> Bool {
  var before = List<Token>()
  for offset in -tokens.remembered..0 { before.append(as_written(window.at(offset))) }
  last = before.last() else return false
  if last.kind is :word { return ends_with_time_in_words(before) }

  // The 5 is a day in "May 5", and the 12 is a year in "1/10/12".
  if dates.ends_month(window, -2) and plain_value(last, 1, 2) is not none { return false }
  match before {
    [.., first, _, second, _] if first.text == "/" and second.text == "/" => false
    [.., sign, _] if is_currency(sign) => false
    else => is_time_in_figures(last_figures(before))
  }
}

// Returns the numbers and colons that these tokens end with, back to the last space.
fn last_figures(written: [Token]) -> Text {
  var figures = ""
  for token in written {
    is_figure = token.kind is :number or token.text == ":"
    if token.gap is not :touching or not is_figure { figures.clear() }
    if is_figure { figures.add(token.text) }
  }

  figures.trim_prefix(":")
}

// As in "5", "0530", "5.30", "17:30" or "5:30:15".
fn is_time_in_figures(figures: Str) -> Bool {
  fields = if figures.size == 4 and figures.starts_with("0") and not figures.has(':') {
    "{figures[..2]}:{figures[2..]}"
  } else {
    figures.replace(".", ":")
  }

  (hours, rest) = fields.cut(':')
  hour = spelling.whole(hours) else return false
  minutes = rest else return 1 <= hour <= 12
  hour <= 24 and minutes.split(':').all(field => field.size == 2 and "00" <= field <= "59")
}

const number_words: Map<Text, Int> =
  Map.of_pairs(List.filled_by(100, n => (if n == 0 { "oh" } else { spelling.cardinal(n) }, n)))

// As in "five", "half past five", "five forty-five" or "five o'clock", but not "twenty-five".
fn ends_with_time_in_words(written: [Token]) -> Bool {
  words = written
    .filter(token => token.text is not "-" | "\u{2010}" | "\u{2011}")
    .map(token => token.text.lower_ascii())
  if words.last() is some("o'clock" | "o’clock" | "noon" | "midnight") { return true }

  match words.map(word => copy number_words.get(word)) {
    [.., some(hour), some(0 | 20 | 30 | 40 | 50), some(1..=9)] => 1 <= hour <= 12
    [.., some(hour), some(minute)] => 1 <= hour <= 12 and minute < 60
    [.., some(hour)] => 1 <= hour <= 12
    else => false
  }
}
