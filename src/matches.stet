// Finds where the author's entries match the text, which may be across a line or marks of emphasis.

import ./keys { Spacing, extend, spacing_of, spelling_of, with_plain_marks }
import ./lexicon { Lexicon, Pronunciation }
import ./tokens { Token, Window, lie_within }

// An entry, the number of tokens that it covers, and their text.
pub data Match { count: Size, written: Text, entry: Pronunciation }

// The entry for the window's next token, if that's a whole word, number or mark.
pub spec fn entry_for_word(window: Window, lexicon: Lexicon) -> Pronunciation? {
  first = try window.ahead.first()
  is_part = (is_inside_word(window, 0) or is_inside_word(window, 1)) catch _ { true }
  if first.kind is :edge or first.is_cue() or is_part {
    none
  } else {
    lexicon.find_with_ending(spelling_of(first))
  }
}

// Returns the entry or the cue that starts at the window's next token.
pub fn at_start(window: Window, lexicon: Lexicon) -> Match? {
  first = window.at(0)
  if first.is_cue() { match_of_cue(first, lexicon) } else { longest_match(window, lexicon) }
}

// Returns true if any entry matches in these tokens, when they stand alone.
pub fn any_in(line: [Token], lexicon: Lexicon) -> Bool {
  proved require lie_within(line, 0, Int.max_value())

  var window = Window.new()
  for index, token in line {
    window.push(token)
    if index == line.size - 1 { window.close() }
    while not window.ahead.is_empty() {
      found = at_start(window, lexicon) catch _ { break }
      if found is not none { return true }
      window.advance(1)
    }
  }

  false
}

// A cue is an entry for its own token. The list gives it nothing but a role.
fn match_of_cue(cue: Token, lexicon: Lexicon) -> Match? {
  said = try cue.said
  written = spelling_of(cue)
  ending = with_plain_marks(cue.text[cue.cued_size..]).lower_ascii()
  role = lexicon.find(written)?.role else :word
  Match { count: 1, written, entry: Pronunciation { written, spoken: said + ending, role } }
}

// No entry reaches into a cue.
fn longest_match(window: Window, lexicon: Lexicon) -> Match? {
  claim if window.is_closed { succeeds }
  claim if succeeds and result is some(found) {
    window.holds(found.count) and lexicon.find_with_ending(found.written) == found.entry
  }

  claim if succeeds and entry_for_word(window, lexicon) is some(entry) {
    result is some(found) and (found.count > 1 or found.entry == entry)
  }

  if is_inside_word(window, 0) { return none }

  var written = "", best: Match? = none, next = Neighbor { offset: 0, spacing: :touching }
  loop {
    invariant written.is_empty() or next.offset > 0

    invariant if next.offset > 0 and entry_for_word(window, lexicon) is some(entry) {
      best is some(found) and (found.count > 1 or found.entry == entry)
    }

    token = window.at(next.offset)
    if token.kind is :edge or token.is_cue() { return best }

    // An entry for ".5" is for a decimal, which the end of "No.5" isn't.
    if written == "." and token.kind is :number and next.spacing is :touching { return best }
    extend(edit written, token, next.spacing)
    count = next.offset + 1
    if lexicon.find_with_ending(written) is some(entry) and not is_inside_word(window, count) {
      best = Match { count, written, entry }
    }

    if not lexicon.has_longer_entry(written) { return best }
    next =
      neighbor(window, count, lexicon, (mark, spacing) => lexicon.expects(written, mark, spacing))
  }
}

// Returns true if the place before `offset` is inside a word such as "3rd". Only a number has to
// wait for the token after it.
pub fn is_inside_word(window: Window, offset: Int) -> Bool {
  before = window.at(offset - 1)
  before.kind is :number and window.at(offset).is_suffix_of(before)
}

// Far more than prose has in a row. A window is only quick while it's short, so a rule can't wait
// for every mark of a hostile text.
const max_emphasis_marks = 16

// The first token after some marks of emphasis, and the widest white space on the way to it.
pub data Neighbor { offset: Size, spacing: Spacing }

// Looks from `from` on, past any emphasis. It stops at a mark that's wanted as a part of an entry.
pub fn neighbor(
  window: Window,
  from: Size,
  lexicon: Lexicon,
  is_wanted: fn(Token, Spacing) -> Bool,
) -> Neighbor {
  var offset = from, spacing = Spacing.touching
  loop {
    token = window.at(offset)
    if spacing is not :new_line and token.gap is not :touching { spacing = spacing_of(token) }
    if offset == from + max_emphasis_marks
        or not lexicon.is_emphasis(token)
        or is_wanted(token, spacing) {
      return Neighbor { offset, spacing }
    }

    offset += 1
  }
}
