// How a rule looks inside a token that was merged from several.
//
// An entry or a cue makes one token of all that it covers, such as "3:16", "km/h" or "de Souza".
// That changes the sound and not the meaning, so the rules still go by what was written. A rule
// that asks about a token's words uses `as_written`, and one that reads a run of tokens, which may
// have been merged whole, uses `read_whole`. No rule scans a token's text again itself.

import ./scanner
import ./tokens { NeedMore, Token, Window }

// Returns the tokens that were written for an entry or a cue, and any other token as it is. They
// have no sound or role, and their positions are in the merged token's text.
pub fn as_written(token: Token) -> List<Token> {
  if token.said is none { [token] } else { parts_of(token) }
}

// A title is merged with its period even if it has no entry. This takes that apart too, for a rule
// that has to read the title's own word, which may be a number or a unit.
pub fn with_period_apart(token: Token) -> List<Token> {
  if token.role is :title { parts_of(token) } else { as_written(token) }
}

fn parts_of(token: Token) -> List<Token> {
  var parts = scanner.scan(token.text)
  if edit parts.first() is some(first) { first.gap = token.gap }
  parts
}

// Tries a rule, which returns a part for each token that it reads, on what was written for an entry
// or a cue. If it reads all of that, the token gets one part, which the author's sound will
// replace.
pub fn read_whole(token: Token, rule: fn(Window) -> List<Text>? fails NeedMore) -> List<Text>? {
  // What was written is all there, so no rule waits for more.
  claim succeeds
  claim if succeeds and result is some(parts) { parts.size == 1 and token.kind is :word }

  if token.kind is not :word or token.said is none { return none }
  written = scanner.window_of(token.text)
  if (try rule(written)).size == written.ahead.size { [token.text] } else { none }
}
