// Leaves out the marks that are only for the eye, such as the stars in "*never*" and "* * *".

import ./tokens { Gap, Token }

// `skipped` is the gap that the ornaments since the last real token came after, and `taken_to` is
// where the last token of any kind ends.
pub type Sieve { skipped: Gap = :touching, pub readonly taken_to: Size = 0 }

pub spec fn Sieve.follows_break(self) -> Bool { @skipped is :paragraph | :scene }

pub fn Sieve.new() -> Sieve { Sieve {} }

// Returns the token, with the gaps of any ornaments before it, unless it's an ornament itself.
pub fn Sieve.pass(edit self, take token: Token) -> Token? {
  spec has_break = (old self).follows_break() or (old token).starts_paragraph()

  // It drops no word, nothing that the author pronounced, and no break.
  claim if result is some(kept) {
    kept == Token { ..token, gap: kept.gap }
      and kept.starts_paragraph() == has_break
      and not @follows_break()
  } else {
    not token.is_spoken() and @follows_break() == has_break
  }

  claim @taken_to == (old token).end

  @taken_to = token.end

  // A paragraph of nothing but ornaments is a break between scenes.
  gap = if @skipped is :paragraph and token.gap is :paragraph {
    Gap.scene
  } else {
    wider(@skipped, token.gap)
  }

  widened = Token { ..token, gap }
  if is_ornament(widened) {
    @skipped = gap
    return none
  }

  @skipped = :touching
  widened
}

fn wider(a: Gap, b: Gap) -> Gap {
  if Int(a) > Int(b) { a } else { b }
}

pub fn is_emphasis(token: Token) -> Bool { token.text is "*" | "_" | "~" }

// Returns true for a mark that's an ornament at least at the start of a paragraph.
pub fn may_be_ornament(token: Token) -> Bool {
  token.kind is :mark
    and (is_silent_anywhere(token) or token.text is "#" | "=" or token.text.starts_with("---"))
}

fn is_silent_anywhere(token: Token) -> Bool { is_emphasis(token) or token.text is "•" | "⁂" }

fn is_ornament(token: Token) -> Bool {
  may_be_ornament(token)
    and token.said is none
    and (token.starts_paragraph() or is_silent_anywhere(token))
}
