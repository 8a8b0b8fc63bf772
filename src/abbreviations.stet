// Reads abbreviations, and says whether their periods could end a sentence.

import ./boundaries { Stop }
import ./fractions { ends_with_figure }
import ./numbers
import ./readings { Reading, is_fair, reading_of }
import ./titles
import ./tokens { Token, Window }
import ./unpacking { as_written, with_period_apart }
import ./vocabulary { is_name }

// Those that lead up to something, as "e.g." does, have no stop. One that's a word when it has no
// period, as in "Ave Maria", is only listed with it.
table expansion(written: Str) -> (Str, Stop)? {
  "approx." or "approx" => some(("approximately", :nothing))
  "cf."                 => some(("compare", :nothing))
  "e.g."                => some(("for example", :nothing))
  "i.e."                => some(("that is", :nothing))
  "mt." or "mt"         => some(("Mount", :nothing))
  "vs." or "vs"         => some(("versus", :nothing))
  "b.sc."               => some(("B S C", :initial))
  "m.sc."               => some(("M S C", :initial))
  "ph.d."               => some(("P H D", :initial))
  "dept." or "dept"     => some(("department", :initial))
  "govt." or "govt"     => some(("government", :initial))
  "nig."                => some(("Nigeria", :initial))
  "co."                 => some(("Company", :initial))
  "ave."                => some(("Avenue", :abbreviation))
  "esq."                => some(("Esquire", :abbreviation))
  "etc." or "etc"       => some(("et cetera", :abbreviation))
  "inc."                => some(("Incorporated", :abbreviation))
  "jr." or "jr"         => some(("Junior", :abbreviation))
  "jnr." or "jnr"       => some(("Junior", :abbreviation))
  "snr." or "snr"       => some(("Senior", :abbreviation))
  "ltd." or "ltd"       => some(("Limited", :abbreviation))
  "rd." or "rd"         => some(("Road", :abbreviation))
  "rtd." or "rtd"       => some(("retired", :abbreviation))
  else                  => none
}

// These are abbreviations only before a number.
table label(written: Str) -> Str? {
  "no."            => some("number")
  "p." or "pg."    => some("page")
  "pp."            => some("pages")
  "b."             => some("born")
  "c." or "ca."    => some("circa")
  "d."             => some("died")
  "vol."           => some("volume")
  "ch." or "chap." => some("chapter")
  else             => none
}

pub fn is_label(word: Token) -> Bool { label("{word.text.lower_ascii()}.") is not none }

pub fn is_bros(word: Token) -> Bool { word.text.equals_no_case_ascii("bros") }

pub fn read(window: Window) -> Reading? {
  claim if succeeds and window.holds(1) { is_fair(result, window) }
  claim if window.is_closed { succeeds }

  if window.at(0).kind is not :word { return none }
  retired(window)
    else listed(window)
    else before_number(window)
    else brothers(window)
    else saint_or_sister(window)
}

table book(written: Str) -> Str? {
  "gen." => some("Genesis")
  "col." => some("Colossians")
  "rev." => some("Revelation")
  else   => none
}

// Returns what the window's next token stands for, if it's a built-in title. Before a verse it may
// be a book of the Bible, whose period is like a title's.
pub fn title(window: Window) -> Text? {
  claim if window.is_closed { succeeds }

  written = window.at(0).text
  if book(written.lower_ascii()) is some(name) and precedes_verse(window) { return name }
  copy try titles.in_full(written.trim_suffix("."))
}

// Looks for a number, a colon and a number.
fn precedes_verse(window: Window) -> Bool {
  var found = 0
  for offset in 1..=3 {
    for part in with_period_apart(window.at(offset)) {
      fits = if found == 1 { part.text == ":" } else { part.kind is :number }
      if not fits { return false }
      if found == 2 { return true }
      found += 1
    }
  }

  false
}

// As in "Gen. (Rtd.) Bello".
fn retired(window: Window) -> Reading? {
  is_aside = window.at(-1).text == "("
    and window.touching(0).lower_ascii() == "rtd"
    and window.touching(1) == "."
    and window.touching(2) == ")"
  if is_aside { reading_of("retired", 2, :aside) } else { none }
}

// As in "e.g.", which has two words and their periods.
const max_tokens = 4

// Takes the longest form that's in the table, so "etc." comes before "etc".
fn listed(window: Window) -> Reading? {
  var written = window.at(0).text.lower_ascii(), ends_with_period = false, best: Reading? = none
  for count in 1..=max_tokens {
    invariant if window.holds(1) and window.ahead[0].kind is :word {
      window.holds(count) and is_fair(best, window)
    }

    invariant if ends_with_period { window.holds(count) and window.ahead[count - 1].text == "." }

    if expansion(written) is some((spoken, stop)) {
      best = reading_of(spoken, count, if ends_with_period { stop } else { :nothing })
    }

    // Words and periods take turns.
    next = window.touching(count)
    if next.is_empty() or (next == ".") == ends_with_period { break }

    // The first word speaks for a second, which it can't if the author has replaced either.
    if ends_with_period and (window.at(0).said is not none or window.at(count).said is not none) {
      break
    }

    written.add(next.lower_ascii())
    ends_with_period = next == "."
  }

  best
}

fn before_number(window: Window) -> Reading? {
  written = window.at(0).text

  if window.touching(1) != "." or window.has_initial(0) { return none }
  spoken = try label("{written.lower_ascii()}.")

  // "No." names a number, but "She said no. 40 men left" doesn't.
  if written == "no" and window.at(-1).text is "said" | "say" | "says" | "was" { return none }
  if window.at(2).kind is not :number or touches_number_before(window) { return none }
  if written is "no" | "No" | "chap" and is_count(window, 2) { none } else { reading_of(spoken, 2) }
}

// As in "4b" or "2½d".
fn touches_number_before(window: Window) -> Bool {
  window.at(0).gap is :touching and ends_with_figure(window.at(-1))
}

// Returns true if the number at `offset` counts something, as in "1500 men" but not "1500s".
fn is_count(window: Window, offset: Int) -> Bool {
  as_written(window.at(offset + 1)).first() is some(word)
    and word.text != "s"
    and numbers.is_plural(word)
}

// As in "Obi Bros." or "Obi & Bros.", but "Thank you, bros." is said to one friend.
fn brothers(window: Window) -> Reading? {
  word = window.at(0)
  if not is_bros(word) or not word.is_capitalized() or window.touching(1) != "." { return none }
  if window.at(-1).role is :title { return none }

  written = as_written(window.at(-1))
  before = try written.last()
  is_firm = is_name(before) or before.text.lower_ascii() is "and" | "&"
  if is_firm { reading_of("Brothers", 2, :abbreviation) } else { none }
}

// "St." and "Sr." each mean one thing before a name, and another after one.
fn saint_or_sister(window: Window) -> Reading? {
  (before_name, after_name) = match window.at(0).text {
    "St" | "ST" => ("Saint", "Street")
    "Sr" | "SR" => ("Sister", "Senior")
    else => return none
  }

  has_period = window.touching(1) == "."
  count = if has_period { 2 } else { 1 }

  // A sentence's first word may only look like a name, as in "Visit St. Mary's".
  follows_name = is_name(window.at(-1)) and window.at(-2).kind is :word | :number
  if is_name(window.at(count)) and not follows_name { return reading_of(before_name, count) }

  reading_of(after_name, count, if has_period { :abbreviation } else { :nothing })
}
