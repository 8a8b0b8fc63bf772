// Finds the titles in the text, built in or listed, and the periods that are theirs.
//
// There are two ways to be a title. A *winning* title is built in, or its entry is the one that
// gives the sound, and it's a title with a period or without. A *listed* title may have lost any of
// its words to another entry or a cue, and then only its periods are still a title's.

import ./keys { extend, is_ending, key_of, key_with, spelling_of, start_of, with_plain_marks }
import ./lexicon { Lexicon }
import ./matches { is_inside_word, neighbor }
import ./scanner
import ./titles
import ./tokens { Role, Token, Window }
import ./unpacking { as_written }

pub type TitleSearch {
  // The position in the text that the listed titles reach, of those that have started so far.
  reach: Size = 0,
}

pub fn TitleSearch.new() -> TitleSearch { TitleSearch {} }

// The window's next `count` tokens, which are an entry, a cue or one plain token.
pub data Span { count: Size, written: Str, role: Role }

// `size` is the number of its tokens, with its period if it has one.
pub data Title { size: Size, has_period: Bool }

// Returns a title if the span ends with one. A title is still one when the author only gave its
// sound, or made it the end of a phrase. It has to be asked of each span of the text in turn.
pub fn TitleSearch.find(edit self, window: Window, span: Span, lexicon: Lexicon) -> Title? {
  claim if window.is_closed { succeeds }
  claim if succeeds and window.holds(span.count) and result is some(title) {
    span.count <= title.size and window.holds(title.size)
  }

  claim if succeeds
      and span.count == 1
      and titles.in_full(span.written) is not none
      and window.ahead is [_, period, ..]
      and period.gap is :touching
      and period.text == "."
      and not period.is_cue() {
    result is some(title) and title.size == 2 and title.has_period
  }

  @reach = max(@reach, reach_from_span(window, span, lexicon))
  if @has_own_period(window, span, lexicon) { return Title { size: span.count, has_period: true } }

  is_winning = is_winning_span(window, span, lexicon)
  is_inside_listed = window.at(span.count - 1).end < @reach
  if not is_winning and not is_inside_listed { return none }
  end = period_end(window, span.count, lexicon) else {
    return if is_winning { Title { size: span.count, has_period: false } } else { none }
  }

  // A period that's a cue has to be heard, so the title doesn't take it in.
  Title { size: if window.at(end - 1).is_cue() { span.count } else { end }, has_period: true }
}

// Returns true if the span has taken a title's period in, as an entry for "Rev. Fr." does.
fn TitleSearch.has_own_period(self, window: Window, span: Span, lexicon: Lexicon) -> Bool {
  stem = span.written.strip_suffix(".") else return false
  if not may_be_phrase(window, span) { return false }
  is_listed = window.at(span.count - 1).end <= @reach and not stem.is_empty()
  is_listed or ends_with_winning_title(stem, lexicon)
}

// A cue is one token, though it may have several words.
fn may_be_phrase(window: Window, span: Span) -> Bool {
  span.count > 1 or (window.at(0).is_cue() and titles.in_full(span.written) is none)
}

// If the token at `offset` is a period that touches what's before it, returns where that ends.
fn period_end(window: Window, offset: Size, lexicon: Lexicon) -> Size? {
  claim if window.is_closed { succeeds }
  claim if succeeds and window.holds(offset) and result is some(end) {
    offset < end and window.holds(end)
  }

  claim if succeeds
      and window.holds(offset)
      and window.ahead.get(offset) is some(period)
      and period.gap is :touching
      and period.text == "." {
    result == offset + 1
  }

  next = neighbor(window, offset, lexicon, (_, _) => false)
  if next.spacing is :touching and window.at(next.offset).text == "." {
    next.offset + 1
  } else {
    none
  }
}

// Returns true if the span is a winning title, or a phrase that ends with one.
fn is_winning_span(window: Window, span: Span, lexicon: Lexicon) -> Bool {
  if span.role is :title or titles.in_full(span.written) is not none { return true }
  may_be_phrase(window, span)
    and ends_with_winning_title(span.written, lexicon)
    and not ends_with_suffix(window, span)
}

// The "st" of "21st" is no title.
fn ends_with_suffix(window: Window, span: Span) -> Bool {
  if span.count > 1 { return is_inside_word(window, span.count - 1) }
  as_written(window.at(0)) is [.., before, last] and last.is_suffix_of(before)
}

// The title may itself have several tokens.
fn ends_with_winning_title(phrase: Str, lexicon: Lexicon) -> Bool {
  scanner.scan(phrase).any(token => is_winning_title(phrase[token.start..], lexicon))
}

fn is_winning_title(written: Str, lexicon: Lexicon) -> Bool {
  is_short_enough(written, lexicon)
    and (titles.in_full(written) is not none or lexicon.find(written)?.role == some(:title))
}

fn is_listed_title(written: Str, lexicon: Lexicon) -> Bool {
  is_short_enough(written, lexicon) and lexicon.has_title_entry(written)
}

const max_char_size = 4

// Every part of a cue may be tried, so one that's too long for a title is refused unread.
fn is_short_enough(written: Str, lexicon: Lexicon) -> Bool {
  written.size <= lexicon.max_title_length * max_char_size
}

// Returns how far the listed titles reach that start anywhere in the span. That's a position in the
// text, which is 0 if there's no such title.
fn reach_from_span(window: Window, span: Span, lexicon: Lexicon) -> Size {
  claim if window.is_closed { succeeds }

  if lexicon.title_prefixes.is_empty() or is_inside_word(window, 0) { return 0 }
  if span.count == 1 and not window.at(0).is_cue() {
    return reach_from(span.written, window, span.count, lexicon)
  }

  parts = scanner.scan(span.written)
  var reach: Size = 0
  for index, part in parts {
    if index > 0 and part.is_suffix_of(parts[index - 1]) { continue }
    reach = max(reach, reach_from(span.written[part.start..], window, span.count, lexicon))
  }

  reach
}

// The same, for the titles that begin with `start`, which is what the window's next `count` tokens
// end with. A title reaches to the end of its period.
fn reach_from(start: Str, window: Window, count: Size, lexicon: Lexicon) -> Size {
  claim if window.is_closed { succeeds }

  if not lexicon.title_starts.has(start_of(start)) { return 0 }
  if not is_short_enough(start.trim_suffix("."), lexicon) { return 0 }

  var written = with_plain_marks(start), offset = count, reach: Size = 0
  loop {
    goes_on = lexicon.title_prefixes.has(key_of(written))
    if (goes_on or written.ends_with(".")) and is_listed_title(written.trim_suffix("."), lexicon) {
      reach = window.at(offset - 1).end
    }

    if not goes_on { return reach }
    next = neighbor(
      window,
      offset,
      lexicon,
      (mark, spacing) => lexicon.title_prefixes.has(key_with(written, mark, spacing)),
    )
    token = window.at(next.offset)
    if token.kind is :edge { return reach }

    size = written.size
    extend(edit written, token, next.spacing)
    if starts_with_listed_title(written, size, lexicon) { reach = window.at(offset - 1).end }
    offset = next.offset + 1
  }
}

// Only a title of more than `longer_than` bytes counts. It may end inside a token, as in "H.R.M's"
// or a cue.
fn starts_with_listed_title(phrase: Str, longer_than: Size, lexicon: Lexicon) -> Bool {
  scanner.scan(phrase).any(part => {
    written = phrase[..part.end]
    stem = written.cut_last('\'').0
    part.end > longer_than
      and (is_listed_title(written, lexicon)
        or (is_ending(written[stem.size..]) and is_listed_title(stem, lexicon)))
  })
}

// Returns what was written for an entry or a cue, with each title in it marked and merged as it
// would have been alone. Each part has the author's sound.
pub fn titles_inside(token: Token, lexicon: Lexicon) -> List<Token> {
  if token.is_cue() and token.kind is :mark { return [token] }

  written = spelling_of(token)
  var parts = List<Token>()
  for part in as_written(Token { ..token, text: written }) {
    parts.push(Token { ..part, said: token.said })
    first = parts.find_where(other => {
      stem = written[other.start..part.end].trim_suffix(".")
      is_winning_title(stem, lexicon) or (part.text == "." and is_listed_title(stem, lexicon))
    }) else continue

    parts.truncate(first + 1)
    edit title = parts[first]
    title.text = written[title.start..part.end]
    title.is_bare_title = part.text != "."
    title.role = if title.is_bare_title { :word } else { :title }
  }

  parts
}
