// The name of a unit or a currency, which agrees with the number before it.

import ./tokens { Token }

pub data Noun { one: Str, many: Str }

pub fn Noun.for_amount(self, written: Str) -> Str {
  if written is "1" | "01" { @one } else { @many }
}

pub fn Noun.is_written(self, token: Token) -> Bool {
  written = token.text.lower_ascii()
  written == @one or written == @many
}
