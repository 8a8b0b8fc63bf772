// What the braces have asked of the text that isn't in a piece yet. It's kept beside the stages, by
// position, so that no rule has to look past it.

import ./backlog { Item }
import ./pieces { Milliseconds, Range }

data Pause { at: Size, ms: Milliseconds }

// Each queue is in the order of the text.
pub type Margin {
  pauses: Deque<Pause> = Deque(),
  hidden: Deque<Range> = Deque(),
  mistakes: Deque<Size> = Deque(),
}

pub spec fn Margin.is_empty(self) -> Bool {
  @pauses.size == 0 and @hidden.size == 0 and @mistakes.size == 0
}

pub fn Margin.new() -> Margin { Margin {} }

// Notes the item that's at `start`.
pub fn Margin.note(edit self, start: Size, item: Item) {
  match item {
    :char(c) => if c is '{' | '}' { @mistakes.push_back(start) }
    :cue(:pause(ms), size) => {
      @pauses.push_back(Pause { at: start, ms })
      @hidden.push_back(Range { start, end: start + size })
    }
    :cue(:silence(shown, _) | :sound(shown, _), size) => {
      @hidden.push_back(Range { start, end: start + 1 })
      @hidden.push_back(Range { start: start + 1 + shown, end: start + size })
    }
  }
}

// Removes the pauses that are before `end`, and returns the longest.
pub fn Margin.take_pause(edit self, end: Size) -> Milliseconds? {
  claim if (old self).is_empty() { @is_empty() and result is none }
  claim if result is not none { end > 0 }

  take_while(edit @pauses, pause => pause.at < end).map(pause => pause.ms).max()
}

pub fn Margin.take_hidden(edit self, end: Size) -> List<Range> {
  take_while(edit @hidden, range => range.start < end)
}

pub fn Margin.take_mistakes(edit self, end: Size) -> List<Size> {
  take_while(edit @mistakes, at => at < end)
}

fn take_while<T: Owned>(edit queue: Deque<T>, is_due: fn(T) -> Bool) -> List<T> {
  claim result.size + queue.size == old queue.size
  claim every item in result { is_due(item) }

  var taken = List<T>()
  while queue.first() is some(first) and is_due(first) { taken.push(queue.remove(0)) }
  taken
}
