// Tries the rule that a number is said with the value that was written, in each way of reading one.

import ./helpers { entry, said }
import ./listener { heard }

// Returns the speech between two words that it has to have.
fn between(speech: Str, before: Str, after: Str) -> Text {
  rest = speech.cut_text(before).1 else panic("{speech} has no {before}")
  (middle, end) = rest.cut_text(after)
  expect end is not none
  middle
}

// A year or a time is said as two numbers, of which the second may start with "oh".
fn heard_in_pairs(spoken: Str) -> Int {
  (first, rest) = spoken.cut(' ')
  second = rest else panic("{spoken} isn't a pair")
  100 * heard(first)
    + heard(second.trim_prefix("oh ").replace("hundred", "").replace("o'clock", ""))
}

fn heard_ordinal(spoken: Str) -> Int {
  for (ending, plain) in [
    ("first", "one"),
    ("second", "two"),
    ("third", "three"),
    ("fifth", "five"),
    ("eighth", "eight"),
    ("ninth", "nine"),
    ("twelfth", "twelve"),
    ("tieth", "ty"),
    ("th", ""),
  ] {
    if spoken.strip_suffix(ending) is some(stem) { return heard("{stem}{plain}") }
  }

  panic("{spoken} isn't an ordinal")
}

test "every year" {
  for year in 1000..=9999 {
    spoken = between(said("In {year}."), "In ", ".")
    expect year == if spoken.contains("thousand") { heard(spoken) } else { heard_in_pairs(spoken) }
  }
}

test "every ordinal up to 1100" {
  for n in 1..=1100 { expect heard_ordinal(said("{n}th")) == n }
}

test "every time of day" {
  for hour in 0..24 {
    for minute in 0..60 {
      expect heard_in_pairs(said("{hour}:{minute.zero_pad(2)}")) == 100 * hour + minute
    }
  }
}

test "every day of the year, in figures" {
  months = "January February March April May June July August September October November December"
  for index, name in months.words().list() {
    for day in 1..=31 {
      for separator in ["/", "-", "."] {
        speech = said("{day}{separator}{index + 1}{separator}1960")
        expect heard_ordinal(between(speech, "the ", " of ")) == day
        expect speech.ends_with(" of {name} nineteen sixty")
      }

      expect heard_ordinal(
        between(said("1960-{index + 1}-{day}"), "{name} the ", " nineteen sixty")
      ) == day
    }
  }
}

test "any decimal" (whole: u32, fraction: u16, zeros: u8) {
  digits = "0".repeat(zeros % 3) + "{fraction}"
  speech = said("Take {Int(whole).with_commas()}.{digits} now")
  expect heard(between(speech, "Take ", " point ")) == whole
  expect between(speech, " point ", " now").words().map(word => "{heard(word)}").join("") == digits
}

test "any amount of naira and kobo" (naira: u32) {
  for kobo in 0..100 {
    speech = said("₦{naira}.{kobo.zero_pad(2)}")
    (large, small) = if speech.cut_text(" naira") is (before, some(after)) {
      (before, after)
    } else {
      ("", speech[..])
    }

    expect heard(large) == naira and heard(small.trim_suffix(" kobo")) == kobo
    expect small.is_empty() or small.ends_with(" kobo")
  }
}

test "an amount is said the same however its hundredths are named" (units: u32, hundredths: u8) {
  (sign, name) = each(
    ("₦", "k"),
    ("N", "K"),
    ("₦", "kobo"),
    ("NGN ", " kobo"),
    ("$", "c"),
    ("$", " cents"),
    ("€", " cent"),
    ("£", "p"),
    ("£", " pence"),
  )
  entries = [entry(each("yam", "kobo", "naira", sign), "zq")]
  amount = "{sign}{Int(units).with_commas()}.{(1 + hundredths % 99).zero_pad(2)}"
  expect said("Pay {amount}{name} now", entries) == said("Pay {amount} now", entries)
}

// Returns the sums that a listener hears in an amount or a range. A scale at the end of a range
// also applies to a start that has none.
fn heard_sums(speech: Str, currency: Str) -> List<Int> {
  figures = speech.strip_suffix(" {currency}") else panic("{speech} isn't in {currency}")
  (first, rest) = figures.cut_text(" to ")
  second = rest else return [heard(first)]
  scale = second.words().list().last_where(is_scale) else ""
  [heard(if first.words().any(is_scale) { "{first}" } else { "{first} {scale}" }), heard(second)]
}

fn is_scale(word: Str) -> Bool { word is "thousand" | "million" | "billion" }

test "any sum or range of money, however its scale is written" (a: u8, b: u8) {
  (sign, currency) = each(("₦", "naira"), ("N", "naira"), ("USD ", "dollars"), ("£", "pounds"))
  (suffix, scale) = each(
    ("", 1),
    ("k", 1000),
    (" k", 1000),
    ("m", 1_000_000),
    ("M", 1_000_000),
    (" m", 1_000_000),
    (" million", 1_000_000),
    ("bn", 1_000_000_000),
  )
  (low, high) = (Int(a) + 2, Int(a) + b + 3)
  expect heard_sums(said("{sign}{low}{suffix}"), currency) == [low * scale]
  for dash in "-|–|{suffix}-".split('|') {
    expect heard_sums(said("{sign}{low}{dash}{high}{suffix}"), currency)
      == [low * scale, high * scale]
  }
}

test "whatever kind of quantity is negative, it's said with a minus and nothing else changes" {
  quantity = each(
    "5",
    ".5",
    "1,000.25",
    "½",
    "3/4",
    "2½",
    "5%",
    "5°C",
    "7 km",
    "50k",
    "₦500",
    "N500",
    "NGN 5",
    "$2.50",
    "₦2.50k",
    "£1.5m",
    "€5 million",
    "₦5 naira",
  )
  (open, minus) = (each("", "It was ", "(", "“", "It was—"), each("-", "−"))
  expected = said("{quantity} now")
  expect said("{open}{minus}{quantity} now") == "{open}minus {expected}"

  // The minus may also follow a currency's sign.
  for sign in "₦ $ £ €".words() {
    if quantity.strip_prefix(sign) is some(figures) {
      expect said("{open}{sign}{minus}{figures} now") == "{open}minus {expected}"
    }
  }
}

test "a word that only looks plural is counted by no number" {
  words = """
    across afterwards always as backwards besides bus does downstairs downwards eastwards forwards has his
    indoors inwards is its less northwards onwards outdoors outwards perhaps plus radius says seems sideways
    sometimes southwards this thus towards unless upstairs upwards various versus was westwards whereas men's women’s
    """
  before = each("100m", "1967", "May 5")
  for word in words.words() {
    expect said("{before} {word}") == said("{before} today").replace("today", word)
  }
}

test "an m is millions of whatever is counted, in either case, and is the length of a race" {
  for word in "people votes awards taxis naira Naira Nigerians Muslims Women".words() {
    expect said("2.5m {word}") == "two point five million {word}"
  }

  for word in "race races heats hurdles sprints relays Finals Olympics Ada".words() {
    expect said("100m {word}") == "one hundred metres {word}"
  }
}

// Returns the whole part, the numerator and the denominator.
fn heard_fraction(speech: Str) -> (Int, Int, Int) {
  (before, after) = speech.cut_text(" and ")
  (top, rest) = (after else speech).cut(' ')
  name = (rest else panic("{speech} isn't a fraction")).trim_suffix("s")
  (
    if after is none { 0 } else { heard(before) },
    if top == "a" { 1 } else { heard(top) },
    match name {
      "half" => 2
      "quarter" => 4
      else => heard_ordinal(name)
    },
  )
}

fn expect_fraction(written: Str, top: Int, bottom: Int) {
  expect heard_fraction(said(written)) == (0, top, bottom)
  for whole in [1, 2, 12, 99] {
    expect heard_fraction(said("{whole} {written}")) == (whole, top, bottom)
    expect heard_fraction(said("{whole}-{written}")) == (whole, top, bottom)
  }

  // These have no fractional part.
  for number in ["1960", "3.5", "1/4", "10:30", "1/10/60"] {
    expect said("{number} {written}") == "{said(number)} {said(written)}"
  }

  expect said("1/8-{written}") == "one eighth to {said(written)}"
}

test "every fraction, alone and after each kind of number" {
  for bottom in 2..=10 {
    for top in 1..bottom { expect_fraction("{top}/{bottom}", top, bottom) }
  }

  for pair in "½12 ⅓13 ⅔23 ¼14 ¾34 ⅕15 ⅖25 ⅗35 ⅘45 ⅙16 ⅚56 ⅐17 ⅛18 ⅜38 ⅝58 ⅞78 ⅑19".words() {
    value = pair.last_bytes(2).to_int() else panic("{pair} has no value")
    expect_fraction(pair.first_bytes(pair.size - 2), value / 10, value % 10)
  }
}

fn heard_over(speech: Str) -> (Int, Int) {
  (top, bottom) = speech.cut_text(" over ")
  (heard(top), heard(bottom else panic("{speech} has no \"over\"")))
}

test "a slash is \"over\" between a smaller number and one from 11 to 999, and only there" {
  for bottom in 0..=1001 {
    for top in [0, 1, 9, 10, 11, 99, 100, max(bottom - 1, 0), bottom, bottom + 1] {
      speech = said("{top}/{bottom}")
      if top < bottom and 11 <= bottom <= 999 {
        expect heard_over(speech) == (top, bottom)
      } else {
        expect not speech.contains("over")
      }
    }
  }
}

test "such a fraction is joined to what's beside it as any other is" {
  (written, spoken) = each(
    ("3/16", "three over sixteen"),
    ("101/999", "one hundred and one over nine hundred and ninety-nine"),
  )
  for before in "|2 |2-|12–|1960 |3.5 |1/4 |1/8-|10:30 |1/10/60 |-|(|Got: ".split('|') {
    for after in "|.|, 5| km|mm| inches|%|-7/8|: good|) Ada".split('|') {
      expect said("{before}{written}{after}")
        == said("{before}3/4{after}").replace("three quarters", spoken)
    }
  }

  expect said(each("2 1/16", "2-1/16")) == "two and one over sixteen"
}

fn not_a_fraction(text: Str) -> Text { said(text) }

test not_a_fraction {
  "09/20, 9/020, 00/20" => "zero nine twenty, nine zero two zero, zero zero twenty"
  "1.5/20, 15/20.5"     => "one point five twenty, fifteen twenty point five"
  "5/12/1960"           => "the fifth of December nineteen sixty"
  "12/14 May"           => "twelve the fourteenth of May"
  "May 12/14"           => "May the twelfth/fourteen"
  "15/20/25/30"         => "fifteen twenty twenty-five thirty"
  "1/20th, 3/32nds"     => "one twentieth, three thirty-two nds"
  "70/80s, 70/80's"     => "seventy eighties, seventy eighties"
  "10/11:30"            => "ten eleven thirty"
  "15/20k"              => "fifteen twenty thousand"
  "5/20m people"        => "five twenty million people"
  "₦15/20"              => "fifteen naira/twenty"
  "50/50"               => "fifty fifty"
}
