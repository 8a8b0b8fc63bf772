// Gathers phrases into pieces.

import ./boundaries { Boundary }
import ./pieces { Ending, Options, Piece, Word, covers }
import ./reader { Phrase }

pub type Cutter {
  options: Options,
  // The phrases that aren't in a piece yet.
  waiting: List<Phrase> = [],
  // The sum of their widths.
  width: Int = 0,
  // The pieces that haven't been collected.
  ready: List<Piece> = [],
  // Where the last piece that was collected ends, the last that was made, and the last phrase.
  pub readonly collected_to: Size = 0,
  cut_to: Size = 0,
  pub readonly filled_to: Size = 0,
}
  claim covers(@ready, @collected_to, @cut_to) and @cut_to <= @filled_to
  claim every phrase in @waiting { @cut_to <= phrase.start < phrase.end <= @filled_to }
  claim every j in 0..@waiting.size {
    every i in 0..j { @waiting[i].end <= @waiting[j].start }
  }

pub fn Cutter.new(options: Options) -> Cutter { Cutter { options } }

// Takes the next phrase, and makes any pieces that it completes.
pub fn Cutter.push(edit self, take phrase: Phrase) {
  proved require @filled_to <= phrase.start < phrase.end
  claim @filled_to == phrase.end and @collected_to == old @collected_to

  boundary = phrase.boundary_before
  @filled_to = phrase.end
  @width += width_of(phrase)
  @waiting.push(phrase)
  if boundary.ends_sentence and @waiting.size > 1 { @cut_before(@waiting.size - 1) }
  while @waiting.size > 1 and @is_too_long() { @cut_before(@best_cut()) }
}

fn width_of(phrase: Phrase) -> Int {
  phrase.spoken.size + if phrase.has_space_before { 1 } else { 0 }
}

fn Cutter.is_too_long(self) -> Bool {
  // A piece doesn't start with a space.
  first = @waiting[0]
  @width - width_of(first) + first.spoken.size > @options.max_piece_size
}

// Chooses where to divide a sentence that its last phrase made too long. Any clause is better than
// none. Then it avoids a very short piece, and takes the last of the strongest boundaries.
fn Cutter.best_cut(self) -> Size {
  require @waiting.size > 1
  claim 0 < result < @waiting.size

  var best = 1, best_merit = (0, false, 0), width = 0
  for index in 1..@waiting.size {
    width += width_of(@waiting[index - 1])
    strength = Int(@waiting[index].boundary_before)
    merit =
      (min(strength, Int(Boundary.conjunction)), width >= @options.max_piece_size / 4, strength)
    if merit >= best_merit { (best, best_merit) = (index, merit) }
  }

  best
}

// Returns the pieces that have been made since the last call.
pub fn Cutter.collect(edit self) -> List<Piece> {
  claim covers(result, old @collected_to, @collected_to) and @filled_to == old @filled_to

  @collected_to = @cut_to
  replace(edit @ready, [])
}

// Returns the rest of the pieces. `size` is the size of the whole text.
pub fn Cutter.finish(take self, size: Size) -> List<Piece> {
  proved require @filled_to <= size
  claim covers(result, old @collected_to, size)

  @filled_to = size
  if size > @cut_to { @cut(@waiting.size, size, :end_of_text) }
  @collect()
}

fn Cutter.cut_before(edit self, index: Size) {
  proved require 0 < index < @waiting.size

  @cut(index, @waiting[index].start, @waiting[index].boundary_before.ending)
}

// Makes a piece of the first `count` phrases.
fn Cutter.cut(edit self, count: Size, end: Size, ending: Ending) {
  proved require count <= @waiting.size and @cut_to < end <= @filled_to
  proved require every phrase in @waiting[count..] { end <= phrase.start }

  (spoken, words) = speak(@waiting[..count])
  pause_ms = @options.pauses.after(ending)
  @ready.push(Piece { spoken, start: @cut_to, end, ending, pause_ms, words })
  @waiting.remove_range(0, count)
  @width = @waiting.sum(width_of)
  @cut_to = end
}

fn speak(phrases: [Phrase]) -> (Text, List<Word>) {
  var spoken = "", words = List<Word>()
  for index, phrase in phrases {
    if index > 0 and phrase.has_space_before { spoken.push(' ') }
    spoken_start = spoken.size
    spoken.add(phrase.spoken)
    if phrase.is_word {
      words.push(Word {
        start: phrase.start,
        end: phrase.end,
        spoken_start,
        spoken_end: spoken.size,
      })
    }
  }

  // Given punctuation alone, an engine may say its name.
  if words.is_empty() { spoken.clear() }
  (spoken, words)
}
