// Reads amounts of money, and numbers that have a unit.

import ./boundaries
import ./figures
import ./numbers
import ./readings { Reading, is_fair, reading_of }
import ./spelling
import ./tokens { Token, Window }
import ./unpacking { with_period_apart }
import ./vocabulary { is_among, word_set }

data Noun { one: Str, many: Str }

fn Noun.for_amount(self, written: Str) -> Str {
  if written is "1" | "01" { @one } else { @many }
}

fn Noun.is_written(self, token: Token) -> Bool {
  written = token.text.lower_ascii()
  written == @one or written == @many
}

// `letter` is short for the hundredth.
table Currency | main: Noun                              | hundredth: Noun                      | letter: Str {
  naira        | Noun { one: "naira", many: "naira" }    | Noun { one: "kobo", many: "kobo" }   | "k"
  dollar       | Noun { one: "dollar", many: "dollars" } | Noun { one: "cent", many: "cents" }  | "c"
  pound        | Noun { one: "pound", many: "pounds" }   | Noun { one: "penny", many: "pence" } | "p"
  euro         | Noun { one: "euro", many: "euros" }     | Noun { one: "cent", many: "cents" }  | "c"
}

table currency_of(sign: Str) -> Currency? {
  "₦" or "N" or "NGN" => some(:naira)
  "$" or "USD"        => some(:dollar)
  "£" or "GBP"        => some(:pound)
  "€" or "EUR"        => some(:euro)
  else                => none
}

pub fn is_currency(token: Token) -> Bool { currency_of(token.text) is not none }

table scale_of(written: Str) -> Str? {
  "k" or "thousand"           => some("thousand")
  "m" or "mn" or "million"    => some("million")
  "b" or "bn" or "billion"    => some("billion")
  "tn" or "trn" or "trillion" => some("trillion")
  else                        => none
}

table unit_of(written: Str) -> Noun? {
  "%"             => some(Noun { one: "percent", many: "percent" })
  "°"             => some(Noun { one: "degree", many: "degrees" })
  "km"            => some(Noun { one: "kilometre", many: "kilometres" })
  "m"             => some(Noun { one: "metre", many: "metres" })
  "cm"            => some(Noun { one: "centimetre", many: "centimetres" })
  "mm"            => some(Noun { one: "millimetre", many: "millimetres" })
  "ft"            => some(Noun { one: "foot", many: "feet" })
  "kg"            => some(Noun { one: "kilogram", many: "kilograms" })
  "g"             => some(Noun { one: "gram", many: "grams" })
  "mg"            => some(Noun { one: "milligram", many: "milligrams" })
  "ml"            => some(Noun { one: "millilitre", many: "millilitres" })
  "mph"           => some(Noun { one: "mile per hour", many: "miles per hour" })
  "hr" or "hrs"   => some(Noun { one: "hour", many: "hours" })
  "min" or "mins" => some(Noun { one: "minute", many: "minutes" })
  "yr" or "yrs"   => some(Noun { one: "year", many: "years" })
  else            => none
}

// Returns true for a unit, which may have been merged with what follows it, as in "ft." or "km/h".
pub fn is_unit(token: Token) -> Bool {
  written = with_period_apart(token)
  size = match written {
    [sign, scale, ..] if sign.text == "°" and scale.gap is :touching and scale.text is "C" | "F" =>
      2
    [unit, ..] if unit_of(unit.text) is not none => 1
    else => return false
  }

  next = written.get(size) else return true
  next.gap is :touching and (next.text == "/" or (next.text == "." and written.size == size + 1))
}

pub fn read(window: Window) -> Reading? {
  claim if succeeds and window.holds(1) { is_fair(result, window) }
  claim if window.is_closed { succeeds }

  if window.at(0).kind is :number {
    read_number(window)
  } else {
    money(window) else with_period(window, try unit(window))
  }
}

// The window's next token is a number.
pub fn read_number(window: Window) -> Reading? { height(window) else amount(window) }

// Returns true if the tokens at `offset` are a currency and a figure.
pub fn starts_money(window: Window, offset: Size) -> Bool {
  sign = window.at(offset).text
  currency_of(sign) is not none
    and (sign != "N" or window.at(offset + 1).gap is :touching)
    and figures.starts(window, offset + 1)
}

// As in "₦-500", but not "5$-10$" or "Flight N-500".
fn has_inner_minus(window: Window) -> Bool {
  window.at(0).kind is :mark
    and window.at(-1).kind is not :number
    and window.touching(1) is "-" | "−"
    and window.at(2).gap is :touching
    and figures.starts(window, 2)
}

fn money(window: Window) -> Reading? {
  sign = window.at(0)
  currency = try currency_of(sign.text)

  // The first part is the currency's, and is said last.
  var parts: List<Text> = [""]
  if has_inner_minus(window) {
    parts.push("minus")
  } else if not starts_money(window, 0) {
    return none
  }

  number = window.at(parts.size)
  var sum = try figure_at(window, parts.size, currency)

  // The ends of "₦5-10m" share a currency.
  dash = parts.size + sum.size
  if figures.starts_range(window, dash) {
    sum.push("to")
    sum.append(try figure_at(window, dash + 1, currency))
  }

  // "N500 naira" names its currency once.
  if not currency.main.is_written(window.at(parts.size + sum.size)) {
    if sign.said is none
        and number.said is none
        and sum is [_] | [_, ""]
        and with_hundredths(number.text, currency) is some((spoken, name)) {
      // A name that's written out is its own token's part, where an entry for it can replace it.
      sum = if sum.size == 1 { ["{spoken} {name}".trim()] } else { [spoken, name] }
    } else {
      parts[0] = if sum.size == 1 {
        currency.main.for_amount(number.text)
      } else {
        currency.main.many
      }
    }
  }

  Reading { parts: parts + sum, is_first_said_last: true }
}

// Returns a part for each token of the figure at `offset` in a sum of money, and one for its suffix
// if it has one.
fn figure_at(window: Window, offset: Size, currency: Currency) -> List<Text>? {
  var parts = try figures.read(window, offset)
  after = window.at(offset + parts.size)
  if suffix_of(window.at(offset), after, currency) is some(suffix) { parts.push(suffix) }
  parts
}

// A letter after a space may be an initial.
fn may_be_suffix(token: Token) -> Bool {
  token.gap is :touching or token.text.size != 1 or token.text is "k" | "m"
}

// Returns true for a token that would be a scale after a sum's figure.
pub fn is_scale(token: Token) -> Bool {
  may_be_suffix(token) and scale_of(token.text.lower_ascii()) is not none
}

// If `after` belongs to a sum of money, returns what it adds. That's a scale such as "million", or
// nothing if it only names the hundredths, as in "₦2.50k".
fn suffix_of(number: Token, after: Token, currency: Currency) -> Text? {
  if not may_be_suffix(after) { return none }

  written = after.text.lower_ascii()
  has_hundredths = number.text.cut('.').1?.size == 2
  if has_hundredths and (written == currency.letter or currency.hundredth.is_written(after)) {
    return ""
  }

  copy try scale_of(written)
}

// Says "2.50" as "two naira fifty" and "kobo".
fn with_hundredths(written: Str, currency: Currency) -> (Text, Text)? {
  (units, rest) = written.cut('.')
  hundredths = try rest
  if hundredths.size != 2 { return none }
  large = "{spelling.quantity(units)} {currency.main.for_amount(units)}"
  small = spelling.cardinal(try spelling.whole(hundredths))
  name = currency.hundredth.for_amount(hundredths)
  if units is "" | "0" { return (small, name) }
  if hundredths == "00" { (large, "") } else { ("{large} {small}", name) }
}

// As in 5'6".
fn height(window: Window) -> Reading? {
  feet = try numbers.plain_value(window.at(0), 1, 1)
  if window.touching(1) is not "'" | "’" | "′" or window.touching(2).is_empty() { return none }
  inches = try numbers.plain_value(window.at(2), 1, 2)
  var parts: List<Text> = [spelling.cardinal(feet), "foot", spelling.cardinal(inches)]
  if window.touching(3) is "\"" | "”" | "\u{2033}" { parts.push("") }
  Reading { parts }
}

// A number that has a unit is never a year or a day.
fn amount(window: Window) -> Reading? {
  spoken = spelling.quantity(window.at(0).text)
  suffix = window.touching(1)

  has_scale = suffix is "k" | "bn" or (suffix == "m" and comes_in_millions(window.at(2)))
  if has_scale { return Reading { parts: [spoken, try scale_of(suffix)] } }
  if is_unit(window.at(1)) { reading_of(spoken) } else { none }
}

const races = word_set("finals heats hurdles olympics races relays sprints")

// "5m" is a distance, and so is "100m hurdles", but "5m people" isn't.
fn comes_in_millions(word: Token) -> Bool {
  numbers.has_plural_form(word) and not is_among(word, races)
}

fn unit(window: Window) -> Reading? {
  written = window.at(0).text
  noun = try unit_of(written)
  number = window.at(-1)
  if number.kind is not :number and written != "%" { return none }

  spoken = noun.for_amount(number.text)
  if written == "°" and window.touching(1) == "C" { return Reading { parts: [spoken, "Celsius"] } }
  if written == "°" and window.touching(1) == "F" {
    return Reading { parts: [spoken, "Fahrenheit"] }
  }

  if window.touching(1) == "/" and window.touching(2) is "h" | "hr" {
    return Reading { parts: [spoken, "per", "hour"] }
  }

  reading_of(spoken)
}

// A unit in letters takes its period in, silently, if the sentence goes on after it. Otherwise the
// period is left to be read like any other.
fn with_period(window: Window, reading: Reading) -> Reading {
  count = reading.parts.size
  is_silent = window.at(count - 1).text.bytes.any(byte => byte.is_letter())
    and window.touching(count) == "."
    and window.at(count + 1).text != "."  // As in "ft. . . ."
    and not boundaries.is_final(window, count + 1, :period)
  if is_silent { Reading { parts: reading.parts + [""] } } else { reading }
}
