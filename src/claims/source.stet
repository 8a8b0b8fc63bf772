// The text as the claims see it, and how tokens stand to it.

import ../scanner { class_of }
import ../tokens { Token }

// `chars` has a character for each byte, so that it shares its positions with the pieces.
pub spec data Source { chars: List<Char>, each_line_is_paragraph: Bool }

pub spec fn Source.size(self) -> Int { @chars.size }

pub spec fn Source.add(self, c: Char) -> Source {
  Source { ..self, chars: @chars + range_list(0, c.utf8_size()).map(_ => c) }
}

pub spec fn Source.add_all(self, chars: [Char]) -> Source {
  last = chars.last() else return self
  @add_all(chars[..chars.size - 1]).add(last)
}

// A cue's bytes are blanked out with a mark that no rule takes for a word, a point or a space.
pub spec fn Source.add_cue(self, size: Int) -> Source {
  Source { ..self, chars: @chars + range_list(0, size).map(_ => '|') }
}

// Says that this is `text`, except for some of what's in braces.
pub spec fn Source.is_heard_of(self, text: Source) -> Bool {
  @size() == text.size()
    and @each_line_is_paragraph == text.each_line_is_paragraph
    and every k in 0..@size() {
      @char(k) == text.char(k)
        or (@char(k) == '|' and any start in 0..=k { text.is_open(start, k) })
    }
}

// Says that a brace opens at `start`, and that none closes it before `k`.
pub spec fn Source.is_open(self, start: Int, k: Int) -> Bool {
  start <= k < @size() and @char(start) == '{' and every j in start..k { @char(j) != '}' }
}

pub spec fn Source.starts_with(self, earlier: Source) -> Bool {
  earlier.size() <= @size()
    and @each_line_is_paragraph == earlier.each_line_is_paragraph
    and every k in 0..earlier.size() { @char(k) == earlier.char(k) }
}

// What the rules need to know of a byte. It depends on nothing that comes after it.
pub spec data Byte {
  // It's in a letter or a digit.
  is_word: Bool,
  // It's the line feed that ends a blank line, or any line if each is a paragraph.
  is_break: Bool,
  // How many of the bytes before it belong with it, which is 2 for the 5 of "3.5" and 1 in " .5".
  reach: Int,
}

pub spec fn Source.at(self, k: Int) -> Byte {
  opaque
  byte_of(@char(k), self, k)
}

// Describes a byte of `c` that comes after the first `k` bytes of a text.
pub spec fn byte_of(c: Char, text: Source, k: Int) -> Byte {
  follows_point = c is '0'..='9' and text.char(k - 1) == '.'
  Byte {
    is_word: c is 'a'..='z' | 'A'..='Z' | '0'..='9' or class_of(c) is :letter,
    is_break: c == '\n' and (text.each_line_is_paragraph or text.is_line_blank(k)),
    reach: match text.char(k - 2) {
      '0'..='9' if follows_point => 2
      ' ' | '\n' if follows_point => 1
      else => 0
    },
  }
}

// There are spaces all around the text.
pub spec fn Source.char(self, k: Int) -> Char {
  if 0 <= k < @chars.size { @chars[k] } else { ' ' }
}

// Says that there's only white space between an earlier line feed and `k`.
pub spec fn Source.is_line_blank(self, k: Int) -> Bool {
  k > 0 and (@char(k - 1) == '\n' or (@char(k - 1) is ' ' | '\t' | '\r' and @is_line_blank(k - 1)))
}

// Says that there's no word in `from..to`, and that a break there has been noticed.
pub spec fn Source.is_gap(self, from: Int, to: Int, has_break: Bool) -> Bool {
  0 <= from <= to <= @size() and every k in from..to {
    not @at(k).is_word and @at(k).reach == 0 and (has_break or not @at(k).is_break)
  }
}

// Says that this is the first token after `from`. It has no break inside it, it's spoken if it has
// a letter or a digit, and it doesn't start in the middle of a decimal.
pub spec fn Source.goes_on_with(self, from: Int, token: Token) -> Bool {
  @is_gap(from, token.start, token.starts_paragraph())
    and token.start < token.end <= @size()
    and every k in token.start..token.end {
      not @at(k).is_break
        and (token.kind is not :mark or (not @at(k).is_word and @at(k).reach == 0))
        and token.start <= k - @at(k).reach
    }
}

// Says that these are all of the tokens in `from..to`, and that the last of them ends there.
pub spec fn Source.is_split(self, from: Int, tokens: [Token], to: Int) -> Bool {
  to == end_of(from, tokens, tokens.size)
    and every i in 0..tokens.size { @goes_on_with(end_of(from, tokens, i), tokens[i]) }
}

// Where the first `count` tokens end.
pub spec fn end_of(from: Int, tokens: [Token], count: Int) -> Int {
  if 0 < count <= tokens.size { tokens[count - 1].end } else { from }
}

pub proof fn adding_keeps_the_past(source: Source, c: Char) {
  claim every k in 0..source.size() { source.add(c).at(k) == source.at(k) }
  claim every k in 0..=source.size() { source.add(c).is_line_blank(k) == source.is_line_blank(k) }
}

pub proof fn what_is_added(source: Source, c: Char) {
  spec (after, at) = (source.add(c), source.size())

  claim after.size() == at + c.utf8_size()
    and after.each_line_is_paragraph == source.each_line_is_paragraph
  claim after.char(after.size() - 1) == c
  claim after.char(after.size() - 2) == if c.utf8_size() == 1 { source.char(at - 1) } else { c }
  claim after.is_line_blank(after.size())
    == (c == '\n' or (c is ' ' | '\t' | '\r' and source.is_line_blank(at)))
  claim every k in at..after.size() { after.at(k) == byte_of(c, source, at) }
}

pub proof fn what_a_cue_adds(source: Source, size: Int) {
  require size > 0

  spec (after, at) = (source.add_cue(size), source.size())

  claim after.size() == at + size and after.each_line_is_paragraph == source.each_line_is_paragraph
  claim after.char(after.size() - 1) == '|' and not after.is_line_blank(after.size())
  claim every k in 0..at { after.at(k) == source.at(k) }
  claim after.is_gap(at, at + size, false)
}

pub proof fn a_char_is_heard(heard: Source, text: Source, c: Char) {
  claim if heard.is_heard_of(text) { heard.add(c).is_heard_of(text.add(c)) }
}

pub proof fn a_cue_is_blanked(heard: Source, text: Source, longer: Source, size: Int) {
  require longer.starts_with(text), longer.size() == text.size() + size
  require longer.is_open(text.size(), longer.size() - 1)
  claim if heard.is_heard_of(text) { heard.add_cue(size).is_heard_of(longer) }
}

pub proof fn adding_the_first(source: Source, c: Char, rest: [Char]) {
  claim source.add(c).add_all(rest) == source.add_all([c] + rest)

  if rest.size > 0 { adding_the_first(source, c, rest[..rest.size - 1]) }
}

// The first `count` tokens can be made into one, if no break comes between them.
pub proof fn merging_keeps_the_split(
  source: Source,
  from: Int,
  tokens: [Token],
  to: Int,
  count: Int,
  merged: Token,
) {
  require source.is_split(from, tokens, to), 0 < count <= tokens.size
  require every i in 1..count { not tokens[i].starts_paragraph() }
  require merged.start == tokens[0].start,
    merged.end == tokens[count - 1].end,
    merged.gap == tokens[0].gap
  require merged.kind is not :mark or (count == 1 and tokens[0].kind is :mark)
  claim source.goes_on_with(from, merged) and source.is_split(merged.end, tokens[count..], to)

  if count > 1 {
    merging_keeps_the_split(source, from, tokens, to, count - 1, Token {
      ..merged,
      end: tokens[count - 2].end,
    })
  }
}
