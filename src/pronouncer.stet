// Gives tokens the author's pronunciations and marks the titles, before any built-in rule sees the
// text.

import ./lexicon { Lexicon }
import ./matches { entry_for_word }
import ./title_search { Span, TitleSearch }
import ./titles
import ./tokens { Token, Window }

pub type Pronouncer { titles: TitleSearch }

pub fn Pronouncer.new() -> Pronouncer { Pronouncer { titles: TitleSearch.new() } }

// Takes the next token from the window, unless that needs more text. The tokens of an entry are
// merged into one, which carries what the author wants said. So are a title and its period.
pub fn Pronouncer.next(edit self, edit window: Window, lexicon: Lexicon) -> Token? {
  claim if result is some(token) {
    tokens.took(old window, window, token.start, token.end)
  } else {
    identical(window, old window)
  }

  claim if result is some(token) {
    token.gap == (old window).ahead[0].gap
      and if token.kind is :mark {
        tokens.taken_between(old window, window) is [only] and only.kind is :mark
      }
  }

  // A word that has an entry gets the entry's sound, unless it starts a longer entry.
  claim if result is some(token) and entry_for_word(old window, lexicon) is some(entry) {
    token.said == entry.spoken or (token.said is not none and token.end > (old window).ahead[0].end)
  }

  // A built-in title and its period are a title, unless an entry takes them both in.
  claim if result is some(token)
      and (old window).ahead is [word, period, ..]
      and titles.in_full(word.text) is not none
      and period.gap is :touching
      and period.text == "." {
    (token.role is :title and (token.end == period.end or period.is_cue()))
      or (token.said is not none and token.end >= period.end)
  }

  // Once the text has ended, no token is left waiting.
  claim window.is_closed == old window.is_closed
  claim if window.is_closed and result is none { window.ahead.is_empty() }

  var token = try window.ahead.first()
  found = matches.at_start(window, lexicon) catch _ { return none }
  matched = found?.count else 1
  if matched > 1 and found is some(phrase) { token.text = phrase.written }

  role = found?.entry.role else :word
  span = Span { count: matched, written: token.text, role }
  title = @titles.find(window, span, lexicon) catch _ { return none }
  count = title?.size else matched
  if count > matched { token.text.push('.') }
  if count > 1 {
    (token.kind, token.end) = (:word, window.ahead[count - 1].end)
  }

  token.said = found?.entry.spoken
  has_period = title?.has_period else false
  token.role = if has_period { :title } else if role is :month { :month } else { :word }
  token.is_bare_title = title is not none and not has_period
  window.advance(count)
  token
}
