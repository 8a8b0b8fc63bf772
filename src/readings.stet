// What a built-in rule proposes to say for the next few tokens.

import ./boundaries { Stop }
import ./tokens { Window }

// There's a part for each token, which is "" if it's silent. The reader replaces the part of any
// token that the author has pronounced, so a rule needn't know about those, and can't override one.
pub data Reading {
  parts: List<Text>,
  // What the tokens end with.
  stop: Stop = :nothing,
  // Set for "₦5", which is "five naira".
  is_first_said_last: Bool = false,
} where parts.size > 0

// Says that a rule proposed nothing that it mustn't. It stays within the paragraph, and doesn't let
// a quote or a bracket end a sentence by itself.
pub spec fn is_fair(reading: Reading?, window: Window) -> Bool {
  some(Reading { parts, stop, .. }) = reading else return true
  window.holds(parts.size)
    and (stop is :nothing | :title or not window.ahead[parts.size - 1].is_quote_or_bracket())
}

// Returns a reading of `count` tokens, of which only the first is heard.
pub fn reading_of(spoken: Str, count: Int = 1, stop: Stop = :nothing) -> Reading {
  claim result.parts.size == max(count, 1) and result.stop == stop

  var parts: List<Text> = [spoken]
  for _ in 1..count { parts.push("") }
  Reading { parts, stop }
}
