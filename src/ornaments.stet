// Leaves out the marks that are only for the eye, such as the stars in "*never*" and "* * *".

import ./tokens { Gap, Token }

// `skipped` is the gap that the ornaments since the last real token came after.
pub type Sieve { skipped: Gap = :touching }

pub fn Sieve.new() -> Sieve { Sieve {} }

// Returns the token, with the gaps of any ornaments before it, unless it's an ornament itself.
pub fn Sieve.pass(edit self, take token: Token) -> Token? {
  // A paragraph of nothing but ornaments is a break between scenes.
  gap = if @skipped is :paragraph and token.gap is :paragraph {
    Gap.scene
  } else {
    wider(@skipped, token.gap)
  }

  widened = Token { ..token, gap }
  if is_ornament(widened) {
    @skipped = gap
    return none
  }

  @skipped = :touching
  widened
}

fn wider(a: Gap, b: Gap) -> Gap {
  if Int(a) > Int(b) { a } else { b }
}

pub fn is_emphasis(token: Token) -> Bool { token.text is "*" | "_" | "~" }

fn is_ornament(token: Token) -> Bool {
  if token.said is not none { return false }
  if is_emphasis(token) or token.text is "•" | "⁂" { return true }
  token.starts_paragraph() and (token.text is "#" | "=" or token.text.starts_with("---"))
}
