// Reads fractions, and the whole numbers that they belong to.

import unicode
import ./number_rules
import ./numbers { plain_value }
import ./readings { Reading, is_fair }
import ./spelling { Whole }
import ./tokens { Token, Window }
import ./unpacking { as_written }

pub type Form =
  // One token, as in "¾".
  | sign
  // Three tokens, whose denominator has a name, as in "3/4".
  | named
  // Three tokens beyond tenths, which are said with "over", as in "15/20".
  | over

const max_named_denominator = 10

pub data Fraction { top: Whole, bottom: Whole, form: Form }

pub fn read(window: Window) -> Reading? {
  claim if succeeds and window.holds(1) { is_fair(result, window) }
  claim if window.is_closed { succeeds }

  fraction = try at(window, 0)
  Reading { parts: fraction.say(lead_of(window)) }
}

// Returns the fraction at `offset`.
pub fn at(window: Window, offset: Size) -> Fraction? {
  claim if window.is_closed { succeeds }

  fraction = try written_at(window, offset)
  if fraction.keeps_denominator(window, offset) { fraction } else { none }
}

// Returns what's written like a fraction at `offset`, whatever comes after it. Nobody says "24/7"
// as one.
pub fn written_at(window: Window, offset: Size) -> Fraction? {
  claim if window.is_closed { succeeds }
  claim if succeeds and result is some(fraction) {
    if fraction.form is :sign { window.holds(offset + 1) } else { window.holds(offset + 3) }
  }

  first = window.at(offset)
  if first.kind is :mark { return of_sign(first) }

  top = try plain_value(first, 1, 3)
  if window.touching(offset + 1) != "/" or not window.has_touching_number(offset + 2) {
    return none
  }

  second = window.at(offset + 2)
  bottom = try plain_value(second, 1, 3)
  is_in_series = window.touching(offset + 3) == "/" or window.at(offset - 1).text == "/"
  is_padded = first.text != "{top}"
  if top >= bottom or is_in_series or is_padded { return none }
  if bottom > max_named_denominator { return Fraction { top, bottom, form: :over } }
  if top > 0 and second.text.size <= 2 { Fraction { top, bottom, form: :named } } else { none }
}

fn of_sign(token: Token) -> Fraction? {
  if token.kind is not :mark or token.text.is_ascii() { return none }
  expanded = unicode.nfkd(token.text)
  (above, below) = expanded.cut_text("\u{2044}")
  Fraction { top: try spelling.whole(above), bottom: try spelling.whole(try below), form: :sign }
}

// Beyond tenths, the fraction at `offset` loses a denominator that has a reading of its own, as in
// "1/020", "1/20th", "70/80s", "12/14 May" or "10/11:30". It's then only two numbers.
pub fn Fraction.keeps_denominator(self, window: Window, offset: Size) -> Bool {
  proved require @form is not :over or window.holds(offset + 2)
  claim if window.is_closed { succeeds }

  if @form is not :over { return true }
  if window.touching(offset + 3).lower_ascii() is "sts" | "nds" | "rds" | "ths" { return false }

  var rest = copy window
  rest.advance(offset + 2)
  number_rules.read(rest, _ => none).parts == [spelling.cardinal(@bottom)]
}

// Returns true for a number or a sign such as "½", or a phrase that ends with one.
pub fn ends_with_figure(token: Token) -> Bool {
  as_written(token).last() is some(last) and (last.kind is :number or of_sign(last) is not none)
}

// Returns true for a number that a fraction could belong to.
pub fn may_be_whole_part(number: Token) -> Bool {
  spelling.whole(number.text) is some(value) and value > 0
}

// Returns true for the 2 of "2 1/2". In prose such a number may instead be a year, or the end of a
// time, a date or another fraction.
pub fn is_whole_part(window: Window, offset: Int) -> Bool {
  number = window.at(offset)
  if not may_be_whole_part(number) { return false }
  is_year = number.text.size == 4 and window.at(offset + 1).gap is not :touching
  is_last_field = number.gap is :touching and window.at(offset - 1).text is "/" | ":"
  not is_year and not is_last_field
}

// What a fraction follows. The hyphen is the one in "2-1/2", which has said "and".
pub type Lead = nothing | whole_part | hyphen

fn lead_of(window: Window) -> Lead {
  if is_whole_part(window, -1) { return :whole_part }
  has_hyphen = window.at(0).gap is :touching and window.touching(-1) is "-" | "–"
  if has_hyphen and is_whole_part(window, -2) { :hyphen } else { :nothing }
}

// Returns a part for each of its tokens.
pub fn Fraction.say(self, lead: Lead) -> List<Text> {
  claim result.size == if @form is :sign { 1 } else { 3 }

  match @form {
    :sign => ["{@numerator(lead, "a")} {@denominator()}"]
    :named => [@numerator(lead, "a"), "", @denominator()]
    :over => [@numerator(lead, "one"), "over", spelling.cardinal(@bottom)]
  }
}

// `one` is how a 1 is said after a whole part.
fn Fraction.numerator(self, lead: Lead, one: Str) -> Text {
  spoken: Text = if @top == 1 and lead is not :nothing { one } else { spelling.cardinal(@top) }
  if lead is :whole_part { "and {spoken}" } else { spoken }
}

fn Fraction.denominator(self) -> Text {
  if @bottom == 2 { return "half" }
  name = if @bottom == 4 { "quarter" } else { spelling.ordinal(@bottom) }
  if @top > 1 { name + "s" } else { name }
}
