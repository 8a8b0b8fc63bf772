// Holds the text back from the scanner until it's known which of its braces are cues.

import ./claims/source { Source, adding_the_first }
import ./cues { Cue, CueFinder }
import ./lexicon { Lexicon }

// What comes next in the text. A cue is passed on whole, with its size in bytes.
pub type Item = char(Char) | cue(Cue, Size)

pub type Backlog {
  finder: CueFinder,
  held: Deque<Char> = Deque(),
  // Where the first character that's held starts.
  position: Size = 0,
  pub readonly is_closed: Bool = false,
  // The text that has been passed on.
  pub readonly passed: ProofOnly<Source>,
}
  claim @passed.size() == @position

// All of the text that has been pushed.
pub spec fn Backlog.text(self) -> Source { @passed.add_all(@held.items()) }

pub spec fn Backlog.is_empty(self) -> Bool { @held.items().is_empty() }

// The bytes that it holds.
pub spec fn Backlog.size(self) -> Int { @held.items().sum(c => c.utf8_size()) }

pub fn Backlog.new(each_line_is_paragraph: Bool) -> Backlog {
  Backlog {
    finder: CueFinder.new(each_line_is_paragraph),
    passed: proof_only(Source { chars: [], each_line_is_paragraph }),
  }
}

pub fn Backlog.push(edit self, c: Char, lexicon: Lexicon) {
  claim @text() == (old self).text().add(c) and @size() == (old self).size() + c.utf8_size()
  claim @passed == old @passed

  @finder.push(c, lexicon)
  @held.push_back(c)
}

// Says that the text has ended.
pub fn Backlog.close(edit self) {
  @finder.finish()
  @is_closed = true
}

// Takes the next item, unless that needs more text.
pub fn Backlog.next(edit self) -> Item? {
  claim @text() == (old self).text() and @is_closed == old @is_closed
  claim @passed.size() + @size() == (old @passed).size() + (old self).size()
  claim if result is none { @passed == old @passed } else { not (old self).is_empty() }
  claim if (old self).is_empty() { @is_empty() }
  claim if result is none and @is_closed { @is_empty() }
  claim if result is some(:char(c)) { @passed == (old @passed).add(c) }

  // A cue starts at a brace, and goes no further than the next closing one.
  claim if result is some(:cue(_, size)) {
    @passed.starts_with(old @passed)
      and @passed.size() == (old @passed).size() + size
      and @passed.is_open((old @passed).size(), @passed.size() - 1)
  }

  start = @position
  if not @is_closed and start >= @finder.settled_to() { return none }
  first = try @pop()
  if first != '{' { return :char(first) }
  cue = @finder.take_cue(start) else return :char(first)
  loop {
    invariant @text() == (old self).text() and @passed.starts_with(old @passed)
    invariant start < @position and @passed.char(start) == '{'
    invariant every k in start..@position { @passed.char(k) != '}' }

    if @pop() is none | some('}') { break }
  }

  :cue(cue, @position - start)
}

fn Backlog.pop(edit self) -> Char? {
  claim @text() == (old self).text() and @is_closed == old @is_closed
  claim if result is some(c) {
    @passed == (old @passed).add(c)
      and @size() == (old self).size() - c.utf8_size()
      and not (old self).is_empty()
  } else {
    @passed == old @passed and @is_empty() and (old self).is_empty()
  }

  c = try @held.pop_front()
  proof adding_the_first(@passed, c, @held.items())
  @passed = proof_only(@passed.add(c))
  @position += c.utf8_size()
  c
}
