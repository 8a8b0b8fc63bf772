// Makes a line of ornaments a paragraph of its own, as if it had blank lines around it. This comes
// before the lexicon, so that no entry or title is found across such a line.

import ./lexicon { Lexicon }
import ./ornaments { may_be_ornament }
import ./tokens { Token, Window }

pub type SceneFinder {
  // How many of the window's tokens are known to be the ornaments that start a line.
  checked: Size = 0,
  follows_break: Bool = false,
}

pub fn SceneFinder.new() -> SceneFinder { SceneFinder {} }

// Takes the next token from the window, or all the ornaments that start a line, unless that needs
// more text.
pub fn SceneFinder.next(edit self, edit window: Window, lexicon: Lexicon) -> List<Token>? {
  while window.ahead.get(@checked) is some(token)
      and may_be_ornament(token)
      and token.starts_line == (@checked == 0) {
    @checked += 1
  }

  after = window.ahead.get(@checked)
  if window.ahead.is_empty() or (after is none and not window.is_closed) { return none }
  is_break = @checked > 0
    and (after?.starts_line else true)
    and not lexicon.has_match(window.ahead[..@checked])

  var run = window.remove_first(max(@checked, 1))
  if is_break or @follows_break { run[0].gap = :paragraph }
  (@checked, @follows_break) = (0, is_break)
  run
}
