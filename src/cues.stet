// Decides which braces are part of a good cue, and what each cue asks for.

import ./keys { is_ending, phrase_of }
import ./lexicon { Lexicon }
import ./pieces { Milliseconds }
import ./scanner { Scanner, Silence, Sound, class_of, is_white_space }
import ./scenes { SceneFinder }
import ./tokens { Window }

pub type Cue =
  | pause(Milliseconds)
  // These two have the size of the text that's shown.
  | silence(Size, Silence)
  | sound(Size, Sound)

// In bytes, with its braces.
const max_cue_size = 1000

const max_pause_ms = 60_000

// The text from an opening brace on, while it may still be a cue. It goes through stages of its
// own, so that a break means here what it does anywhere else.
type Draft {
  start: Size,
  text: Text = "",
  scanner: Scanner,
  scanned: Window = Window.new(),
  scenes: SceneFinder = SceneFinder.new(),
  has_break: Bool = false,
}
  claim @scanned.filled_to <= @scanner.next_start()

fn Draft.add(edit self, c: Char, lexicon: Lexicon) {
  @text.push_char(c)
  @scanner.push(c, edit @scanned)
  if c == '}' { @scanner.finish(edit @scanned) }
  while @scenes.next(edit @scanned, lexicon) is some(run) {
    if run.any(token => token.start > 0 and token.starts_paragraph()) { @has_break = true }
  }
}

fn Draft.may_be_cue(self) -> Bool { not @has_break and @text.size <= max_cue_size }

// Reads what's between the braces of "{pause 1500}".
fn pause_of(inside: Str) -> Milliseconds? {
  rest = try inside.strip_prefix("pause")
  digits = single_spaced(rest)
  is_spaced = rest.size > digits.size and rest.ends_with(digits)
  ms = try digits.to_u64()
  if is_spaced and ms <= max_pause_ms { u32(ms) } else { none }
}

// Drops the white space around a text, and makes each run inside it one space.
fn single_spaced(text: Str) -> Text {
  var tidy = "", is_spaced = false
  for c in text.chars {
    if not is_white_space(c) {
      if is_spaced and not tidy.is_empty() { tidy.push(' ') }
      tidy.push_char(c)
    }

    is_spaced = is_white_space(c)
  }

  tidy
}

// A cue that has a bar. It's good only if what follows doesn't go on with its last word.
data Candidate {
  start: Size,
  // With its braces.
  text: Text,
  written: Text,
  spoken: Text,
  // What the page has after it, so far.
  after: Text = "",
}

// Returns the cue, if it's a good one after this text.
fn Candidate.cue(self, before: Str) -> Cue? {
  if not has_whole_words(before, @written, @after) { return none }
  if not @spoken.is_empty() { return :sound(@written.size, sound_of(@written, @spoken)) }

  // Nothing is after it if another cue is, and then that one decides.
  is_in_word = @after.is_empty() or starts_with_ending(@after)
  :silence(@written.size, if is_in_word { :before_ending } else { :between_words })
}

// Returns true if `written` starts and ends where an entry could, between these two texts.
fn has_whole_words(before: Str, written: Str, after: Str) -> Bool {
  text = "{before}{written}{after}"
  (start, end) = (before.size, before.size + written.size)
  parts = scanner.scan(text)
  first = parts.find_where(part => part.end > start) else return false
  last = parts.find_last_where(part => part.start < end) else return false
  first <= last
    and parts[first].start >= start
    and (parts[last].end <= end or is_ending(text[end..parts[last].end]))
    and not (first > 0 and parts[first].is_suffix_of(parts[first - 1]))
    and not (parts.get(last + 1) is some(next) and next.is_suffix_of(parts[last]))
}

// Returns true if this text would be no more than an ending to a word that it touched.
fn starts_with_ending(text: Str) -> Bool {
  word = "a{text}"
  is_ending(word[1..scanner.scan(word)[0].end])
}

fn sound_of(written: Str, said: Str) -> Sound {
  parts = scanner.scan(written)
  (first, last) = (parts[0], parts[parts.size - 1])
  Sound {
    text: if parts.size == 1 { first.text } else { phrase_of(parts) },
    kind: if parts.size == 1 { first.kind } else { :word },
    said,
    last_kind: last.kind,
    starts_with_space: written[..first.start].chars.any(is_white_space),
    ends_with_space: written[last.end..].chars.any(is_white_space),
  }
}

// Enough to tell the ending of "Ade'll" from the start of "Ade'll'a".
const lookahead = 5

pub type CueFinder {
  each_line_is_paragraph: Bool,
  position: Size = 0,
  // The last two characters on the page, which tell whether the next goes on with their token. They
  // come before the candidate, and that comes before the draft.
  shown: (Char, Char) = (' ', ' '),
  candidate: Candidate? = none,
  draft: Draft? = none,
  // The good cues that haven't been taken, by where they start.
  found: Map<Size, Cue> = Map(),
}

pub fn CueFinder.new(each_line_is_paragraph: Bool) -> CueFinder {
  CueFinder { each_line_is_paragraph }
}

// Takes the text's next character.
pub fn CueFinder.push(edit self, c: Char, lexicon: Lexicon) {
  if c == '{' {
    @drop_draft()
    @draft = Draft { start: @position, scanner: Scanner.new(@each_line_is_paragraph) }
  }

  @position += c.utf8_size()
  edit draft = @draft else return @show(c)
  draft.add(c, lexicon)
  if not draft.may_be_cue() or (c == '}' and not @accept(draft.start, draft.text)) {
    @drop_draft()
  } else if c == '}' {
    @draft = none
  }
}

// Settles whatever was waiting for more text.
pub fn CueFinder.finish(edit self) {
  @drop_draft()
  @judge_candidate()
}

// Takes in some text in braces, unless it has the form of no cue.
fn CueFinder.accept(edit self, start: Size, text: Str) -> Bool {
  inside = text[1..text.size - 1]
  if pause_of(inside) is some(ms) {
    @found[start] = :pause(ms)
    return true
  }

  [written, spoken] = inside.split('|').list() else return false

  // If this cue goes on with the last one's word, it's this one that's the mistake.
  @judge_candidate()
  @candidate = Candidate { start, text, written, spoken: single_spaced(spoken) }
  true
}

fn CueFinder.drop_draft(edit self) {
  draft = @draft.take() else return
  for c in draft.text.chars { @show(c) }
}

// Takes the next character that's on the page.
fn CueFinder.show(edit self, c: Char) {
  if class_of(c) is :invisible { return }
  if edit @candidate is some(candidate) {
    candidate.after.push_char(c)
    if is_white_space(c) or candidate.after.char_count() == lookahead { @judge_candidate() }
  } else {
    @shown = (@shown.1, c)
  }
}

fn CueFinder.judge_candidate(edit self) {
  candidate = @candidate.take() else return
  cue = candidate.cue("{@shown.0}{@shown.1}")
  page = (if cue is none { candidate.text } else { candidate.written }) + candidate.after
  if take cue is some(good) { @found[candidate.start] = good }
  for c in page.chars {
    if class_of(c) is not :invisible { @shown = (@shown.1, c) }
  }
}

// Every cue that starts before this has been found.
pub fn CueFinder.settled_to(self) -> Size { @candidate?.start else @draft?.start else @position }

// Removes and returns the cue that starts here, if one does.
pub fn CueFinder.take_cue(edit self, start: Size) -> Cue? { @found.swap_remove(start) }
