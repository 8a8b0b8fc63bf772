// Turns characters into tokens. It takes one character at a time, so nothing after it can tell how
// the text was divided.

import unicode
import ./tokens { Gap, Kind, Token, Window }

pub type Scanner {
  each_line_is_paragraph: Bool,
  pub readonly position: Size = 0,
  // The token that the next character may still extend.
  open: Token? = none,
  // A mark that's part of `open` only if the right character follows, as in "3.5" or "don't".
  joiner: Token? = none,
  gap: Gap = :paragraph,
  has_line_break: Bool = false,
  follows_return: Bool = false,
  follows_mark: Bool = false,
}
  claim if @open is some(open) { open.start < open.end <= @position }
  claim if @joiner is some(joiner) {
    @open is some(open) and open.end <= joiner.start < joiner.end <= @position
  }

// No token that's still to come starts before this.
pub spec fn Scanner.next_start(self) -> Int {
  if @open is some(open) { open.start } else { @position }
}

type Class = letter | accent | digit | mark | space | line_break | invisible

fn class_of(c: Char) -> Class {
  match c {
    'a'..='z' | 'A'..='Z' => :letter
    '0'..='9' => :digit
    '!'..='~' => :mark
    '\n' | '\r' | '\u{85}' | '\u{2028}' | '\u{2029}' => :line_break
    ' ' | '\u{200b}' => :space
    else => match unicode.category(c) {
      :control | :space_separator => :space
      :format => :invisible
      :nonspacing_mark | :spacing_mark | :enclosing_mark => :accent
      else => if unicode.is_letter(c) { :letter } else { :mark }
    }
  }
}

pub fn Scanner.new(each_line_is_paragraph: Bool) -> Scanner { Scanner { each_line_is_paragraph } }

// Takes the text's next character, and adds to `out` any tokens that it completes.
pub fn Scanner.push(edit self, c: Char, edit out: Window) {
  proved require out.filled_to <= @next_start()
  claim out.filled_to <= @next_start() and out.taken_to == old out.taken_to
  claim @position == old @position + c.utf8_size()

  class = class_of(c)
  match class {
    :invisible => @position += c.utf8_size()
    :space | :line_break => {
      @flush(edit out)
      @widen_gap(c, class)
      @position += c.utf8_size()
    }
    :letter | :accent => @add(c, :word, edit out)
    :digit => @add(c, :number, edit out)
    :mark => @add(c, :mark, edit out)
  }

  @follows_return = c == '\r'
}

// Adds the last tokens to `out`, and closes it.
pub fn Scanner.finish(edit self, edit out: Window) {
  proved require out.filled_to <= @next_start()
  claim out.filled_to <= @next_start() and out.taken_to == old out.taken_to
  claim @position == old @position

  @flush(edit out)
  out.close()
}

fn Scanner.widen_gap(edit self, c: Char, class: Class) {
  if @gap is :touching { @gap = :space }
  if class is not :line_break or (c == '\n' and @follows_return) { return }
  if @has_line_break or @each_line_is_paragraph or c == '\u{2029}' { @gap = :paragraph }
  @has_line_break = true
}

fn Scanner.add(edit self, c: Char, kind: Kind, edit out: Window) {
  proved require out.filled_to <= @next_start()

  @settle_joiner(kind, edit out)
  start = @position
  @position += c.utf8_size()
  if edit @open is some(open) {
    if open.text == "." and kind is :number and (open.gap is not :touching or @follows_mark) {
      open.kind = :number  // As in ".5".
    }

    if extends(open, c, kind) {
      open.text.push_char(c)
      open.end = @position
      return
    }
  }

  token = Token { start, end: @position, gap: @gap, kind, text: "{c}" }
  (@gap, @has_line_break) = (:touching, false)
  if @open is some(open) and may_join(open.kind, c) {
    @joiner = token
  } else {
    @emit(edit out)
    @open = token
  }
}

// A run of periods or hyphens is one mark, so that "..." and "--" aren't taken for "." and "-".
fn extends(open: Token, c: Char, kind: Kind) -> Bool {
  open.kind == kind and (kind is not :mark or (c is '.' | '-' and open.text.ends_with("{c}")))
}

table may_join(kind: Kind, c: Char) -> Bool {
  :number | '.' or ','  => true
  :word   | '\'' or '’' => true
  _       | _           => false
}

// Decides whether the joiner is inside the open token or after it, now that we know what's next.
fn Scanner.settle_joiner(edit self, next: Kind, edit out: Window) {
  proved require out.filled_to <= @next_start()

  joiner = @joiner.take() else return
  if edit @open is some(open) and open.kind == next {
    open.text.add(joiner.text)
  } else {
    @emit(edit out)
    @open = joiner
  }
}

fn Scanner.flush(edit self, edit out: Window) {
  proved require out.filled_to <= @next_start()

  @settle_joiner(:edge, edit out)
  @emit(edit out)
}

fn Scanner.emit(edit self, edit out: Window) {
  proved require out.filled_to <= @next_start() and @joiner is none

  var token = @open.take() else return

  // Keyboards differ in whether a tone mark is typed as part of its letter.
  if not token.text.is_ascii() { token.text = unicode.nfc(token.text) }
  @follows_mark = token.kind is :mark
  out.push(token)
}

// Returns the tokens of a whole text.
pub fn scan(text: Str) -> List<Token> {
  var scanner = Scanner.new(false), out = Window.new()
  for c in text.chars { scanner.push(c, edit out) }
  scanner.finish(edit out)
  out.ahead
}
