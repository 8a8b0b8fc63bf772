// Holds the text back from the scanner until it's known which of its braces are cues.

import ./cues { Cue, CueFinder }
import ./lexicon { Lexicon }

// What comes next in the text. A cue is passed on whole, with its size in bytes.
pub type Step = char(Char) | cue(Cue, Size)

pub type Backlog {
  finder: CueFinder,
  held: Deque<Char> = Deque(),
  // Where the first character that's held starts.
  position: Size = 0,
  is_closed: Bool = false,
}

pub fn Backlog.new(each_line_is_paragraph: Bool) -> Backlog {
  Backlog { finder: CueFinder.new(each_line_is_paragraph) }
}

pub fn Backlog.push(edit self, c: Char, lexicon: Lexicon) {
  @finder.push(c, lexicon)
  @held.push_back(c)
}

// Says that the text has ended.
pub fn Backlog.close(edit self) {
  @finder.finish()
  @is_closed = true
}

// Takes the next step, unless that needs more text.
pub fn Backlog.next(edit self) -> Step? {
  start = @position
  if not @is_closed and start >= @finder.settled_to() { return none }
  first = try @pop()
  if first != '{' { return :char(first) }
  cue = @finder.take_cue(start) else return :char(first)
  while @pop() is some(c) and c != '}' {}
  :cue(cue, @position - start)
}

fn Backlog.pop(edit self) -> Char? {
  c = try @held.pop_front()
  @position += c.utf8_size()
  c
}
