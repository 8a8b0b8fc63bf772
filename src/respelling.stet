// Applies the list to the words of a built-in expansion, so that an entry for "Doctor" is also
// heard in "Dr." An expansion has no periods, so it doesn't matter which of its words are titles.

import ./lexicon { Lexicon }
import ./matches
import ./scanner { Scanner }
import ./tokens { Window }

pub fn respell(expansion: Str, lexicon: Lexicon) -> Text {
  if lexicon.is_empty() { return expansion }

  // A number may have any length, and a window is only quick while it's short.
  var words = Scanner.new(false), window = Window.new(), spoken = ""
  for c in expansion.chars {
    words.push(c, edit window)
    say_settled(edit window, edit spoken, lexicon)
  }

  words.finish(edit window)
  say_settled(edit window, edit spoken, lexicon)
  spoken
}

// Adds the window's tokens to `spoken`, until one needs more text.
fn say_settled(edit window: Window, edit spoken: Text, lexicon: Lexicon) {
  while window.ahead.first() is some(first) {
    found = matches.at_start(window, lexicon) catch _ { return }
    if not spoken.is_empty() and first.gap is not :touching { spoken.push(' ') }
    spoken.add(found?.entry.spoken else first.text)
    window.advance(found?.count else 1)
  }
}
