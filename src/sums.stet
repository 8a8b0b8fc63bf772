// Reads sums of money.

import ./currencies { Currency, currency_of, may_be_suffix, scale_of }
import ./figures
import ./readings { Reading, is_fair }
import ./spelling
import ./tokens { Token, Window }

pub fn read(window: Window) -> Reading? {
  claim if succeeds and window.holds(1) { is_fair(result, window) }
  claim if window.is_closed { succeeds }

  sign = window.at(0)
  currency = try currency_of(sign.text)

  // The first part is the currency's, and is said last.
  var parts: List<Text> = [""]
  if has_inner_minus(window) { parts.push("minus") } else if not starts(window, 0) { return none }

  number = window.at(parts.size)
  var sum = try figure_at(window, parts.size, currency)

  // The ends of "₦5-10m" share a currency.
  dash = parts.size + sum.size
  if figures.starts_range(window, dash) {
    sum.push("to")
    sum.append(try figure_at(window, dash + 1, currency))
  }

  // "N500 naira" names its currency once.
  if not currency.main.is_written(window.at(parts.size + sum.size)) {
    if sign.said is none
        and number.said is none
        and sum is [_] | [_, ""]
        and with_hundredths(number.text, currency) is some((spoken, name)) {
      // A name that's written out is its own token's part, where an entry for it can replace it.
      sum = if sum.size == 1 { ["{spoken} {name}".trim()] } else { [spoken, name] }
    } else {
      parts[0] = if sum.size == 1 {
        currency.main.for_amount(number.text)
      } else {
        currency.main.many
      }
    }
  }

  Reading { parts: parts + sum, is_first_said_last: true }
}

// Returns true if the tokens at `offset` are a currency and a figure.
pub fn starts(window: Window, offset: Size) -> Bool {
  sign = window.at(offset).text
  currency_of(sign) is not none
    and (sign != "N" or window.at(offset + 1).gap is :touching)
    and figures.starts(window, offset + 1)
}

// As in "₦-500", but not "5$-10$" or "Flight N-500".
fn has_inner_minus(window: Window) -> Bool {
  window.at(0).kind is :mark
    and window.at(-1).kind is not :number
    and window.touching(1) is "-" | "−"
    and window.at(2).gap is :touching
    and figures.starts(window, 2)
}

// Returns a part for each token of the figure at `offset` in a sum of money, and one for its suffix
// if it has one.
fn figure_at(window: Window, offset: Size, currency: Currency) -> List<Text>? {
  var parts = try figures.read(window, offset)
  after = window.at(offset + parts.size)
  if suffix_of(window.at(offset), after, currency) is some(suffix) { parts.push(suffix) }
  parts
}

// If `after` belongs to a sum of money, returns what it adds. That's a scale such as "million", or
// nothing if it only names the hundredths, as in "₦2.50k".
fn suffix_of(number: Token, after: Token, currency: Currency) -> Text? {
  if not may_be_suffix(after) { return none }

  written = after.text.lower_ascii()
  has_hundredths = number.text.cut('.').1?.size == 2
  if has_hundredths and (written == currency.letter or currency.hundredth.is_written(after)) {
    return ""
  }

  copy try scale_of(written)
}

// Says "2.50" as "two naira fifty" and "kobo".
fn with_hundredths(written: Str, currency: Currency) -> (Text, Text)? {
  (units, rest) = written.cut('.')
  hundredths = try rest
  if hundredths.size != 2 { return none }
  large = "{spelling.quantity(units)} {currency.main.for_amount(units)}"
  small = spelling.cardinal(try spelling.whole(hundredths))
  name = currency.hundredth.for_amount(hundredths)
  if units is "" | "0" { return (small, name) }
  if hundredths == "00" { (large, "") } else { ("{large} {small}", name) }
}
