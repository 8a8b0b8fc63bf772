// The words, numbers and marks that every stage works on, and the queue between two stages.

import unicode

// What separates a token from the one before it, from the narrowest to the widest.
pub type Gap = touching | space | paragraph | scene

// An `edge` stands for what's outside the paragraph, so that a rule can look there with no test.
pub type Kind = word | number | mark | edge

// What a word does in its sentence.
pub type Role =
  | word
  // It comes before a name, so a period after it ends no sentence within a paragraph.
  | title
  // It names a month, so the numbers beside it are read as a date.
  | month

// `start` and `end` count bytes from the beginning of the whole text.
pub data Token {
  start: Size,
  end: Size,
  gap: Gap,
  kind: Kind,
  text: Text,
  starts_line: Bool = false,
  // A pause cue has come since the last white space.
  follows_pause: Bool = false,
  // The author's pronunciation.
  said: Text? = none,
  // If that's from a cue, this is the size of the cue's part of `text`. The rest is an ending.
  cued_size: Size = 0,
  role: Role = :word,
  // It's a title with no period, which gets that role only if it leads to a name.
  is_bare_title: Bool = false,
}

const edge = Token { start: 0, end: 0, gap: :paragraph, kind: :edge, text: "" }

pub fn Token.starts_paragraph(self) -> Bool { @gap is :paragraph | :scene }

pub fn Token.is_cue(self) -> Bool { @cued_size > 0 }

pub spec fn Token.is_spoken(self) -> Bool { @kind is not :mark or @said is not none }

// Says that the author's words for the token, if it has any, are in some speech. If it's read alone
// they're all of that speech, except for the period that may end its sentence.
pub spec fn Token.is_heard_in(self, speech: [u8], is_alone: Bool) -> Bool {
  said = @said else return true
  speech.contains(said) and if is_alone { speech == said or speech == said + "." }
}

pub fn Token.is_capitalized(self) -> Bool {
  var rest = @text[..]
  @kind is :word and rest.next_char() is some(c) and unicode.lower_char(c) != c
}

pub fn Token.is_lowercase(self) -> Bool {
  var rest = @text[..]
  @kind is :word and rest.next_char() is some(c) and unicode.is_lower(c)
}

pub fn Token.is_letter(self) -> Bool { @kind is :word and unicode.grapheme_count(@text) == 1 }

// "3rd" and "1960s" are two tokens each, but one word, which no entry, cue or title may divide.
pub fn Token.is_suffix_of(self, before: Token) -> Bool {
  before.kind is :number and @gap is :touching and (is_ordinal_ending(@text) or @text == "s")
}

pub spec fn Token.is_quote_or_bracket(self) -> Bool {
  @kind is :mark and @text is "\"" | "'" | "“" | "”" | "‘" | "’" | "«" | "»" | "(" | ")" | "[" | "]"
}

// Says that the last of these tokens is a title, leaving aside any quotes and brackets.
pub spec fn ends_in_title(tokens: [Token]) -> Bool {
  last = tokens.last() else return false
  last.role is :title or (last.is_quote_or_bracket() and ends_in_title(tokens[..tokens.size - 1]))
}

// Says that the tokens are in `from..to`, in order, with no overlap.
pub spec fn lie_within(tokens: [Token], from: Int, to: Int) -> Bool {
  from <= to
    and every token in tokens { from <= token.start < token.end <= to }
    and every j in 0..tokens.size {
      every i in 0..j { tokens[i].end <= tokens[j].start }
    }
}

// Says that a stage has handed on the tokens that it was given, with their text and their sounds.
// It may have added a break, or made a title of one that has no period.
pub spec fn are_handed_on(given: [Token], handed: [Token]) -> Bool {
  given.size == handed.size and every i in 0..given.size {
    handed[i] == Token { ..given[i], gap: handed[i].gap, role: handed[i].role }
      and (handed[i].gap == given[i].gap or handed[i].gap is :paragraph)
      and (handed[i].role == given[i].role or (given[i].is_bare_title and handed[i].role is :title))
  }
}

// A rule asked about text that hasn't arrived. Its stage waits, and asks again after the next
// token. So no rule ever guesses, and none waits for more text than it needs.
pub type NeedMore {}

// The furthest that any rule looks back.
pub const remembered = 6

// The tokens that a stage has yet to take, and the last few that it took.
pub type Window {
  behind: List<Token> = [],
  pub readonly ahead: List<Token> = [],
  pub readonly is_closed: Bool = false,
  // Where the last token that was taken ends, and the last that was pushed.
  pub readonly taken_to: Size = 0,
  pub readonly filled_to: Size = 0,
  // Every token that it has taken.
  pub readonly taken: ProofOnly<List<Token>> = proof_only([]),
}
  claim @taken_to <= @filled_to
  claim every token in @ahead { @taken_to <= token.start < token.end <= @filled_to }
  claim every j in 0..@ahead.size {
    every i in 0..j { @ahead[i].end <= @ahead[j].start }
  }

pub fn Window.new() -> Window { Window {} }

pub fn Window.push(edit self, take token: Token) {
  proved require @filled_to <= token.start < token.end

  @filled_to = token.end
  @ahead.push(token)
}

// Says that no more tokens will come.
pub fn Window.close(edit self) { @is_closed = true }

// Says that the next `count` tokens have come, and that they're all in one paragraph.
pub spec fn Window.holds(self, count: Int) -> Bool {
  0 < count <= @ahead.size and every i in 1..count { not @ahead[i].starts_paragraph() }
}

// Moves past the next `count` tokens. Nothing is ever read across a break.
pub fn Window.advance(edit self, count: Size) {
  require 0 < count <= @ahead.size
  proved require @holds(count)
  claim @taken_to == (old @ahead)[count - 1].end and @filled_to == old @filled_to
  claim @ahead == (old @ahead)[count..] and @taken == old @taken + (old @ahead)[..count]

  for token in @ahead[..count] {
    if token.starts_paragraph() { @behind.clear() }
    if @behind.size == remembered { _ = @behind.remove(0) }
    @behind.push(token)
  }

  @taken_to = @ahead[count - 1].end
  @taken = proof_only(@taken + @ahead[..count])
  @ahead.remove_range(0, count)
}

// Returns the next `count` tokens, for a stage that hands them on and never looks back.
pub fn Window.remove_first(edit self, count: Size) -> List<Token> {
  require 0 < count <= @ahead.size
  claim result == (old @ahead)[..count] and @ahead == (old @ahead)[count..]
  claim @taken_to == result[count - 1].end and @filled_to == old @filled_to

  @taken_to = @ahead[count - 1].end
  @taken = proof_only(@taken + @ahead[..count])
  rest = @ahead.split_off(count)
  replace(edit @ahead, rest)
}

// Returns a copy with some tokens in place of the next one. It's only for trying rules on, since
// its positions aren't those of the text.
pub fn Window.with_next_as(self, tokens: [Token]) -> Window {
  require not @ahead.is_empty()
  claim result.is_closed == @is_closed

  var trial = Window { behind: @behind, is_closed: @is_closed }
  for index, token in tokens + @ahead[1..] {
    gap = if index == 0 { @ahead[0].gap } else { token.gap }
    trial.push(Token { ..token, start: trial.filled_to, end: trial.filled_to + 1, gap })
  }

  trial
}

// Returns the token that's `offset` places from the next one, or an edge if that's outside the next
// one's paragraph.
pub fn Window.at(self, offset: Int) -> read Token fails NeedMore {
  claim if @holds(offset + 1) { succeeds and result == @ahead[offset] }
  claim if succeeds and offset >= 0 and not @holds(offset + 1) {
    result.kind is :edge and result.gap is :paragraph and result.text == "" and result.said is none
  }

  claim if @is_closed { succeeds }

  if offset < 0 {
    if @ahead.first() is some(next) and next.starts_paragraph() { return edge }
    return @behind.get(@behind.size + offset) else edge
  }

  for index, token in @ahead {
    if index > 0 and token.starts_paragraph() { return edge }
    if index == offset { return token }
  }

  if not @is_closed { fail NeedMore {} }
  edge
}

// Returns the text at `offset` if no space comes before it, and otherwise "".
pub fn Window.touching(self, offset: Int) -> Str fails NeedMore {
  token = @at(offset)
  if token.gap is :touching { token.text } else { "" }
}

// Returns true if the token at `offset` is a number, and no space comes before it.
pub fn Window.has_touching_number(self, offset: Int) -> Bool fails NeedMore {
  token = @at(offset)
  token.kind is :number and token.gap is :touching
}

// Returns true if the tokens at `offset` are one capital and a period.
pub fn Window.has_initial(self, offset: Int) -> Bool fails NeedMore {
  letter = @at(offset)
  letter.is_capitalized() and letter.is_letter() and @touching(offset + 1) == "."
}

// Returns true if the token at `offset` is the "st" of "21st", or the like.
pub fn Window.is_ordinal_suffix(self, offset: Int) -> Bool fails NeedMore {
  @at(offset - 1).kind is :number and is_ordinal_ending(@touching(offset))
}

fn is_ordinal_ending(text: Str) -> Bool { text.lower_ascii() is "st" | "nd" | "rd" | "th" }

pub spec fn taken_between(before: Window, after: Window) -> [Token] {
  before.ahead[..before.ahead.size - min(after.ahead.size, before.ahead.size)]
}

// Says that a stage took the tokens from `start` to `end` out of a window.
pub spec fn took(before: Window, after: Window, start: Int, end: Int) -> Bool {
  span = taken_between(before, after)
  before.holds(span.size)
    and start == span[0].start
    and end == span[span.size - 1].end
    and after.ahead == before.ahead[span.size..]
    and after.taken == before.taken + span
    and after.taken_to == end
    and after.filled_to == before.filled_to
}
