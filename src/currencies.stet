// The currencies and the scales that a sum of money is written with.

import ./nouns { Noun }
import ./tokens { Token }

// `letter` is short for the hundredth.
pub table Currency | main: Noun                              | hundredth: Noun                      | letter: Str {
  naira            | Noun { one: "naira", many: "naira" }    | Noun { one: "kobo", many: "kobo" }   | "k"
  dollar           | Noun { one: "dollar", many: "dollars" } | Noun { one: "cent", many: "cents" }  | "c"
  pound            | Noun { one: "pound", many: "pounds" }   | Noun { one: "penny", many: "pence" } | "p"
  euro             | Noun { one: "euro", many: "euros" }     | Noun { one: "cent", many: "cents" }  | "c"
}

pub table currency_of(sign: Str) -> Currency? {
  "₦" or "N" or "NGN" => some(:naira)
  "$" or "USD"        => some(:dollar)
  "£" or "GBP"        => some(:pound)
  "€" or "EUR"        => some(:euro)
  else                => none
}

pub fn is_currency(token: Token) -> Bool { currency_of(token.text) is not none }

pub table scale_of(written: Str) -> Str? {
  "k" or "thousand"           => some("thousand")
  "m" or "mn" or "million"    => some("million")
  "b" or "bn" or "billion"    => some("billion")
  "tn" or "trn" or "trillion" => some("trillion")
  else                        => none
}

// A letter after a space may be an initial.
pub fn may_be_suffix(token: Token) -> Bool {
  token.gap is :touching or token.text.size != 1 or token.text is "k" | "m"
}

// Returns true for a token that would be a scale after a sum's figure.
pub fn is_scale(token: Token) -> Bool {
  may_be_suffix(token) and scale_of(token.text.lower_ascii()) is not none
}
