// What the braces have asked of the text that isn't in a piece yet. It's kept beside the stages, by
// position, so that no rule has to look past it.

pub type Margin { mistakes: Deque<Size> = Deque() }

pub fn Margin.new() -> Margin { Margin {} }

pub fn Margin.add_mistake(edit self, at: Size) { @mistakes.push_back(at) }

// Removes and returns the mistakes that are before `end`.
pub fn Margin.take_mistakes(edit self, end: Size) -> List<Size> {
  var taken = List<Size>()
  while @mistakes.first() is some(at) and at < end {
    taken.push(at)
    @mistakes.pop_front()
  }

  taken
}
