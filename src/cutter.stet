// Gathers phrases into pieces.

import ./boundaries { Boundary }
import ./pieces { Ending, Options, Piece, Word }
import ./reader { Phrase }

pub type Cutter {
  options: Options,
  // The phrases that aren't in a piece yet.
  waiting: List<Phrase> = [],
  // The sum of their widths.
  width: Int = 0,
  // Where the last piece ended.
  pub readonly covered: Size = 0,
}

pub fn Cutter.new(options: Options) -> Cutter { Cutter { options } }

// Takes the next phrase, and adds to `out` any pieces that it completes.
pub fn Cutter.push(edit self, take phrase: Phrase, edit out: List<Piece>) {
  boundary = phrase.boundary_before
  @width += width_of(phrase)
  @waiting.push(phrase)
  if boundary.ends_sentence and @waiting.size > 1 { @cut_before(@waiting.size - 1, edit out) }
  while @waiting.size > 1 and @is_too_long() { @cut_before(@best_cut(), edit out) }
}

fn width_of(phrase: Phrase) -> Int {
  phrase.spoken.size + if phrase.has_space_before { 1 } else { 0 }
}

fn Cutter.is_too_long(self) -> Bool {
  // A piece doesn't start with a space.
  first = @waiting[0]
  @width - width_of(first) + first.spoken.size > @options.max_piece_size
}

// Chooses where to divide a sentence that its last phrase made too long. Any clause is better than
// none. Then it avoids a very short piece, and takes the last of the strongest boundaries.
fn Cutter.best_cut(self) -> Size {
  var best = 1, best_merit = (0, false, 0), width = 0
  for index in 1..@waiting.size {
    width += width_of(@waiting[index - 1])
    strength = Int(@waiting[index].boundary_before)
    merit =
      (min(strength, Int(Boundary.conjunction)), width >= @options.max_piece_size / 4, strength)
    if merit >= best_merit { (best, best_merit) = (index, merit) }
  }

  best
}

// Adds the last piece to `out`. `size` is the size of the whole text.
pub fn Cutter.finish(edit self, size: Size, edit out: List<Piece>) {
  if size > @covered { @cut(@waiting.size, size, :end_of_text, edit out) }
}

fn Cutter.cut_before(edit self, index: Size, edit out: List<Piece>) {
  @cut(index, @waiting[index].start, @waiting[index].boundary_before.ending, edit out)
}

// Makes a piece of the first `count` phrases.
fn Cutter.cut(edit self, count: Size, end: Size, ending: Ending, edit out: List<Piece>) {
  (spoken, words) = speak(@waiting[..count])
  pause_ms = @options.pauses.after(ending)
  out.push(Piece { spoken, start: @covered, end, ending, pause_ms, words })
  @waiting.remove_range(0, count)
  @width = @waiting.sum(width_of)
  @covered = end
}

fn speak(phrases: [Phrase]) -> (Text, List<Word>) {
  var spoken = "", words = List<Word>()
  for index, phrase in phrases {
    if index > 0 and phrase.has_space_before { spoken.push(' ') }
    spoken_start = spoken.size
    spoken.add(phrase.spoken)
    if phrase.is_word {
      words.push(Word {
        start: phrase.start,
        end: phrase.end,
        spoken_start,
        spoken_end: spoken.size,
      })
    }
  }

  // Given punctuation alone, an engine may say its name.
  if words.is_empty() { spoken.clear() }
  (spoken, words)
}
