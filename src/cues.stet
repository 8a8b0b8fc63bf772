// Decides which braces are part of a good cue, and what each cue asks for.

import ./lexicon { Lexicon }
import ./pieces { Milliseconds }
import ./scanner { Scanner, is_white_space }
import ./scenes { SceneFinder }
import ./tokens { Window }

pub type Cue = pause(Milliseconds)

// In bytes, with its braces.
const max_cue_size = 1000

const max_pause_ms = 60_000

// The text from an opening brace on, while it may still be a cue. It goes through stages of its
// own, so that a break means here what it does anywhere else.
type Draft {
  start: Size,
  text: Text = "",
  scanner: Scanner,
  scanned: Window = Window.new(),
  scenes: SceneFinder = SceneFinder.new(),
  has_break: Bool = false,
}
  claim @scanned.filled_to <= @scanner.next_start()

fn Draft.add(edit self, c: Char, lexicon: Lexicon) {
  @text.push_char(c)
  @scanner.push(c, edit @scanned)
  if c == '}' { @scanner.finish(edit @scanned) }
  while @scenes.next(edit @scanned, lexicon) is some(run) {
    if run.any(token => token.start > 0 and token.starts_paragraph()) { @has_break = true }
  }
}

fn Draft.may_be_cue(self) -> Bool { not @has_break and @text.size <= max_cue_size }

// Reads what's between the braces of "{pause 1500}".
fn pause_of(inside: Str) -> Milliseconds? {
  rest = try inside.strip_prefix("pause")
  digits = single_spaced(rest)
  is_spaced = rest.size > digits.size and rest.ends_with(digits)
  ms = try digits.to_u64()
  if is_spaced and ms <= max_pause_ms { u32(ms) } else { none }
}

// Drops the white space around a text, and makes each run inside it one space.
fn single_spaced(text: Str) -> Text {
  var tidy = "", is_spaced = false
  for c in text.chars {
    if not is_white_space(c) {
      if is_spaced and not tidy.is_empty() { tidy.push(' ') }
      tidy.push_char(c)
    }

    is_spaced = is_white_space(c)
  }

  tidy
}

pub type CueFinder {
  each_line_is_paragraph: Bool,
  position: Size = 0,
  draft: Draft? = none,
  // The good cues that haven't been taken, by where they start.
  found: Map<Size, Cue> = Map(),
}

pub fn CueFinder.new(each_line_is_paragraph: Bool) -> CueFinder {
  CueFinder { each_line_is_paragraph }
}

// Takes the text's next character.
pub fn CueFinder.push(edit self, c: Char, lexicon: Lexicon) {
  if c == '{' {
    @draft = Draft { start: @position, scanner: Scanner.new(@each_line_is_paragraph) }
  }

  @position += c.utf8_size()
  edit draft = @draft else return
  draft.add(c, lexicon)
  if not draft.may_be_cue() {
    @draft = none
  } else if c == '}' {
    if pause_of(draft.text[1..draft.text.size - 1]) is some(ms) { @found[draft.start] = :pause(ms) }
    @draft = none
  }
}

// Every cue that starts before this has been found.
pub fn CueFinder.settled_to(self) -> Size { @draft?.start else @position }

// Removes and returns the cue that starts here, if one does.
pub fn CueFinder.take_cue(edit self, start: Size) -> Cue? { @found.swap_remove(start) }
