// Turns characters into tokens. It takes one character at a time, so nothing after it can tell how
// the text was divided.

import unicode
import ./claims/source { Source, adding_keeps_the_past, what_a_cue_adds, what_is_added }
import ./tokens { Gap, Kind, Token, Window }

pub type Scanner {
  each_line_is_paragraph: Bool,
  pub readonly position: Size = 0,
  // The token that the next character may still extend.
  open: Token? = none,
  // A mark that's part of `open` only if the right character follows, as in "3.5" or "don't".
  inner_mark: Token? = none,
  gap: Gap = :paragraph,
  has_line_break: Bool = false,
  follows_return: Bool = false,
  follows_mark: Bool = false,
  follows_pause: Bool = false,
  // A silent cue has come straight after a word or a number.
  is_parted: Bool = false,
  // A cue keeps its line from being blank, even if it makes no token.
  line_has_cue: Bool = false,
  // The text so far, with its cues blanked out.
  pub readonly source: ProofOnly<Source>,
}
  claim if @open is some(open) { open.start < open.end <= @position }
  claim if @inner_mark is some(mark) {
    @open is some(open) and open.end <= mark.start < mark.end <= @position
  }

// No token that's still to come starts before this.
pub spec fn Scanner.next_start(self) -> Int {
  if @open is some(open) { open.start } else { @position }
}

// Says that the scanner holds what's in the text from `from` on.
pub spec fn Scanner.is_faithful(self, from: Int) -> Bool {
  @source.size() == @position
    and @source.each_line_is_paragraph == @each_line_is_paragraph
    and @holds_tokens(from)
    and @minds_lines()
    and @minds_points()
}

// Says that a window has the tokens of the text that it spans.
pub spec fn is_filled(window: Window, source: Source) -> Bool {
  source.is_split(window.taken_to, window.ahead, window.filled_to)
}

spec fn Scanner.has_lost_nothing(self, out: Window) -> Bool {
  is_filled(out, @source) and @holds_tokens(out.filled_to)
}

spec fn Scanner.holds_tokens(self, from: Int) -> Bool {
  open = @open else return @source.is_gap(from, @position, @gap is :paragraph)
  @gap is :touching and @source.goes_on_with(from, open) and match @inner_mark {
    some(mark) => mark.gap is :touching
      and mark.kind is :mark
      and open.kind is not :mark
      and @source.goes_on_with(open.end, mark)
      and @source.is_gap(mark.end, @position, false)
    none => @source.is_gap(open.end, @position, false)
  }
}

spec fn Scanner.minds_lines(self) -> Bool {
  is_blank = @source.is_line_blank(@position)
  ((@has_line_break and not @line_has_cue) or not (is_blank or @follows_return))
    and if @follows_return and (is_blank or @each_line_is_paragraph) { @gap is :paragraph }
}

// Says that a digit that came next would extend the number or the point that the text ends with.
spec fn Scanner.minds_points(self) -> Bool {
  match (@source.char(@position - 2), @source.char(@position - 1)) {
    (_, ' ' | '\n') => @open is none and @gap is not :touching
    (_, '0'..='9') => @open is some(open) and open.kind is :number and @inner_mark is none
    ('0'..='9', '.') => @open is some(open) and open.kind is :number and @inner_mark is not none
    (' ' | '\n', '.') =>
      @open is some(open) and open.text == "." and open.gap is not :touching and @inner_mark is none
    else => true
  }
}

// Says that since `before` it has taken a cue, and has lost nothing of the text around it.
pub spec fn Scanner.has_passed_cue(
  self,
  before: Scanner,
  size: Int,
  out_before: Window,
  out: Window,
) -> Bool {
  @position == before.position + size
    and @source == before.source.add_cue(size)
    and (out_before.filled_to > before.next_start() or out.filled_to <= @next_start())
    and out.taken_to == out_before.taken_to
    and out.is_closed == out_before.is_closed
    and if before.is_faithful(out_before.filled_to) and is_filled(out_before, before.source) {
      @is_faithful(out.filled_to) and is_filled(out, @source)
    }
}

pub type Class = letter | accent | digit | mark | space | line_break | invisible

pub fn class_of(c: Char) -> Class {
  match c {
    'a'..='z' | 'A'..='Z' => :letter
    '0'..='9' => :digit
    '!'..='~' => :mark
    '\n' | '\r' | '\u{85}' | '\u{2028}' | '\u{2029}' => :line_break
    ' ' | '\t' | '\u{200b}' => :space
    else => match unicode.category(c) {
      :control | :space_separator => :space
      :format => :invisible
      :nonspacing_mark | :spacing_mark | :enclosing_mark => :accent
      else => if unicode.is_letter(c) { :letter } else { :mark }
    }
  }
}

pub fn is_white_space(c: Char) -> Bool { class_of(c) is :space | :line_break }

pub fn Scanner.new(each_line_is_paragraph: Bool) -> Scanner {
  Scanner {
    each_line_is_paragraph,
    source: proof_only(Source { chars: [], each_line_is_paragraph }),
  }
}

// Takes the text's next character, and adds to `out` any tokens that it completes.
pub fn Scanner.push(edit self, c: Char, edit out: Window) {
  proved require out.filled_to <= @next_start()
  claim out.filled_to <= @next_start() and out.taken_to == old out.taken_to
  claim @position == old @position + c.utf8_size()
  claim @source == (old @source).add(c) and out.is_closed == old out.is_closed
  claim if (old self).is_faithful(old out.filled_to) and is_filled(old out, old @source) {
    @is_faithful(out.filled_to) and is_filled(out, @source)
  }

  spec was_faithful = @is_faithful(out.filled_to) and is_filled(out, @source)
  proof {
    adding_keeps_the_past(@source, c)
    what_is_added(@source, c)
  }

  @source = proof_only(@source.add(c))
  prove if was_faithful { @has_lost_nothing(out) }

  class = class_of(c)
  match class {
    :invisible => @position += c.utf8_size()
    :space | :line_break => {
      @flush(edit out)
      @widen_gap(c, class)
      @position += c.utf8_size()
    }
    :letter | :accent => @add(c, :word, edit out)
    :digit => @add(c, :number, edit out)
    :mark => @add(c, :mark, edit out)
  }

  @follows_return = c == '\r'
}

// Passes over a pause cue, which may be in the middle of a token.
pub fn Scanner.skip_pause(edit self, size: Size) {
  proved require size > 0
  claim every out: Window { @has_passed_cue(old self, size, out, out) }

  @follows_pause = true
  @skip(size)
}

// Where a silent cue stands. It's before an ending in "Ade{[1]|}'s", which is still one word.
pub type Silence = between_words | before_ending

// Passes over a silent cue. It may end a word or a number, but a run of periods goes on across it.
pub fn Scanner.skip_silence(edit self, size: Size, silence: Silence, edit out: Window) {
  proved require size > 0 and out.filled_to <= @next_start()
  claim @has_passed_cue(old self, size, old out, out)

  @settle_inner_mark(:mark, edit out)
  @is_parted = if @open is some(open) { open.kind is not :mark } else { not @follows_mark }
  if @is_parted and silence is :between_words { @emit(edit out) }
  @skip(size)
}

// What a cue shows and says. `text` and `kind` are those of the token that an entry would make.
pub data Sound {
  text: Text,
  kind: Kind,
  said: Text,
  // The kind of the last token that's written.
  last_kind: Kind,
  starts_with_space: Bool,
  ends_with_space: Bool,
}

// Makes one token of a cue that gives a sound.
pub fn Scanner.push_sound(edit self, size: Size, sound: Sound, edit out: Window) {
  proved require size > 0 and out.filled_to <= @next_start()
  claim @has_passed_cue(old self, size, old out, out)

  proof what_a_cue_adds(@source, size)
  @flush(edit out)
  if sound.starts_with_space { @widen_gap(' ', :space) }
  start = @position
  @skip(size)
  token = @new_token(start, sound.kind, sound.text)
  @open = Token { ..token, said: sound.said, cued_size: sound.text.size }

  // A word stays open for its ending. If anything else went on with it, it wouldn't be a cue.
  if sound.last_kind is :word and not sound.ends_with_space { return }
  @emit(edit out)
  @follows_mark = sound.last_kind is :mark
  if sound.ends_with_space { @widen_gap(' ', :space) }
}

fn Scanner.skip(edit self, size: Size) {
  proved require size > 0

  proof what_a_cue_adds(@source, size)
  @source = proof_only(@source.add_cue(size))
  @position += size
  (@follows_return, @line_has_cue) = (false, true)
}

// Adds the last tokens to `out`, and closes it.
pub fn Scanner.finish(edit self, edit out: Window) {
  proved require out.filled_to <= @next_start()
  claim out.filled_to <= @next_start() and out.taken_to == old out.taken_to
  claim @position == old @position and @source == old @source and out.is_closed
  claim if (old self).is_faithful(old out.filled_to) and is_filled(old out, @source) {
    is_filled(out, @source) and @source.is_gap(out.filled_to, @position, true)
  }

  @flush(edit out)
  out.close()
}

fn Scanner.widen_gap(edit self, c: Char, class: Class) {
  if @gap is :touching { @gap = :space }
  @follows_pause = false
  if class is not :line_break or (c == '\n' and @follows_return) { return }
  is_blank = @has_line_break and not @line_has_cue
  if is_blank or @each_line_is_paragraph or c == '\u{2029}' { @gap = :paragraph }
  (@has_line_break, @line_has_cue) = (true, false)
}

// Says that the next bytes are those of a token of this kind, and that the scanner is ready for a
// digit that follows a decimal point.
spec fn Scanner.can_add(self, c: Char, kind: Kind) -> Bool {
  end = @position + c.utf8_size()
  end <= @source.size()
    and (kind is :mark or c is not '.' | ',' | '\'' | '’')
    and every k in @position..end {
      byte = @source.at(k)
      not byte.is_break and (kind is not :mark or not byte.is_word) and match byte.reach {
        0 => true
        1 => kind is :number
          and @inner_mark is none
          and @open is some(open)
          and open.text == "."
          and open.gap is not :touching
        2 => kind is :number
          and @inner_mark is not none
          and @open is some(open)
          and open.kind is :number
        else => false
      }
    }
}

fn Scanner.add(edit self, c: Char, kind: Kind, edit out: Window) {
  proved require out.filled_to <= @next_start()
  claim if (old self).has_lost_nothing(old out) and (old self).can_add(c, kind) {
    @has_lost_nothing(out)
  }

  @settle_inner_mark(kind, edit out)
  start = @position
  @position += c.utf8_size()
  if edit @open is some(open) {
    if open.text == "." and kind is :number and (open.gap is not :touching or @follows_mark) {
      open.kind = :number  // As in ".5".
    }

    if extends(open, c, kind) {
      open.text.push_char(c)
      open.end = @position
      @is_parted = false
      return
    }
  }

  token = @new_token(start, kind, "{c}")
  if @open is some(open) and may_be_inside(open.kind, c) {
    @inner_mark = token
  } else {
    @emit(edit out)
    @open = token
  }
}

// Returns a token for the text from `start` on, which takes the gap that came before it.
fn Scanner.new_token(edit self, start: Size, kind: Kind, take text: Text) -> Token {
  gap = if @is_parted and kind is not :mark and @gap is :touching { Gap.space } else { @gap }
  starts_line = @has_line_break or gap is :paragraph
  (@gap, @has_line_break, @is_parted) = (:touching, false, false)
  Token { start, end: @position, gap, kind, text, starts_line, follows_pause: @follows_pause }
}

// A run of periods or hyphens is one mark, so that "..." and "--" aren't taken for "." and "-".
fn extends(open: Token, c: Char, kind: Kind) -> Bool {
  open.kind == kind and (kind is not :mark or (c is '.' | '-' and open.text.ends_with("{c}")))
}

table may_be_inside(kind: Kind, c: Char) -> Bool {
  :number | '.' or ','  => true
  :word   | '\'' or '’' => true
  _       | _           => false
}

// Decides whether the mark is really inside the open token, or after it, now that we know what's
// next.
fn Scanner.settle_inner_mark(edit self, next: Kind, edit out: Window) {
  proved require out.filled_to <= @next_start()
  claim if (old self).has_lost_nothing(old out) { @has_lost_nothing(out) }

  mark = @inner_mark.take() else return
  if edit @open is some(open) and open.kind == next {
    open.text.add(mark.text)
  } else {
    @emit(edit out)
    @open = mark
  }
}

fn Scanner.flush(edit self, edit out: Window) {
  proved require out.filled_to <= @next_start()
  claim if (old self).has_lost_nothing(old out) { @has_lost_nothing(out) }

  @settle_inner_mark(:edge, edit out)
  @emit(edit out)
}

fn Scanner.emit(edit self, edit out: Window) {
  proved require out.filled_to <= @next_start() and @inner_mark is none
  claim if old @open is some(open)
      and @source.goes_on_with(old out.filled_to, open)
      and is_filled(old out, @source) {
    is_filled(out, @source)
  }

  var token = @open.take() else return

  // Keyboards differ in whether a tone mark is typed as part of its letter.
  if not token.text.is_ascii() and not token.is_cue() { token.text = unicode.nfc(token.text) }
  @follows_mark = token.kind is :mark
  out.push(token)
}

// Returns the tokens of a whole text.
pub fn scan(text: Str) -> List<Token> { window_of(text).ahead }

// The same, for trying rules on.
pub fn window_of(text: Str) -> Window {
  claim result.is_closed

  var scanner = Scanner.new(false), out = Window.new()
  for c in text.chars { scanner.push(c, edit out) }
  scanner.finish(edit out)
  out
}
