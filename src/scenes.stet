// Makes a line of ornaments a paragraph of its own, as if it had blank lines around it. This comes
// before the pronouncer, so that no entry or title is found across such a line.

import ./lexicon { Lexicon }
import ./matches
import ./ornaments { may_be_ornament }
import ./tokens { Token, Window, are_handed_on, lie_within }

pub type SceneFinder {
  // How many of the window's tokens are known to be the ornaments that start a line.
  checked: Size = 0,
  follows_break: Bool = false,
}

pub fn SceneFinder.new() -> SceneFinder { SceneFinder {} }

// Takes the next token from the window, or all the ornaments that start a line, unless that needs
// more text.
pub fn SceneFinder.next(edit self, edit window: Window, lexicon: Lexicon) -> List<Token>? {
  claim if result is some(run) {
    0 < run.size <= (old window).ahead.size
      and are_handed_on((old window).ahead[..run.size], run)
      and lie_within(run, (old window).taken_to, window.taken_to)
      and window.ahead == (old window).ahead[run.size..]
      and window.taken_to == run[run.size - 1].end
      and window.filled_to == (old window).filled_to
  } else {
    identical(window, old window)
  }

  // Once the text has ended, no token is left waiting.
  claim window.is_closed == old window.is_closed
  claim if window.is_closed and result is none { window.ahead.is_empty() }

  while window.ahead.get(@checked) is some(token)
      and may_be_ornament(token)
      and token.starts_line == (@checked == 0) {
    @checked += 1
  }

  after = window.ahead.get(@checked)
  if window.ahead.is_empty() or (after is none and not window.is_closed) { return none }
  is_break = @checked > 0
    and (after?.starts_line else true)
    and not matches.any_in(window.ahead[..@checked], lexicon)

  var run = window.remove_first(max(@checked, 1))
  if is_break or @follows_break { run[0].gap = :paragraph }
  (@checked, @follows_break) = (0, is_break)
  run
}
