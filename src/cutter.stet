// Gathers phrases into pieces.

import ./pieces { Ending, Options, Piece, Word }
import ./reader { Phrase }

pub type Cutter {
  options: Options,
  // The phrases that aren't in a piece yet.
  waiting: List<Phrase> = [],
  // Where the last piece ended.
  pub readonly covered: Size = 0,
}

pub fn Cutter.new(options: Options) -> Cutter { Cutter { options } }

// Takes the next phrase, and adds to `out` any pieces that it completes.
pub fn Cutter.push(edit self, take phrase: Phrase, edit out: List<Piece>) {
  boundary = phrase.boundary_before
  @waiting.push(phrase)
  if boundary.ends_sentence and @waiting.size > 1 { @cut_before(@waiting.size - 1, edit out) }
}

// Adds the last piece to `out`. `size` is the size of the whole text.
pub fn Cutter.finish(edit self, size: Size, edit out: List<Piece>) {
  if size > @covered { @cut(@waiting.size, size, :end_of_text, edit out) }
}

fn Cutter.cut_before(edit self, index: Size, edit out: List<Piece>) {
  @cut(index, @waiting[index].start, @waiting[index].boundary_before.ending, edit out)
}

// Makes a piece of the first `count` phrases.
fn Cutter.cut(edit self, count: Size, end: Size, ending: Ending, edit out: List<Piece>) {
  (spoken, words) = speak(@waiting[..count])
  pause_ms = @options.pauses.after(ending)
  out.push(Piece { spoken, start: @covered, end, ending, pause_ms, words })
  @waiting.remove_range(0, count)
  @covered = end
}

fn speak(phrases: [Phrase]) -> (Text, List<Word>) {
  var spoken = "", words = List<Word>()
  for index, phrase in phrases {
    if index > 0 and phrase.has_space_before { spoken.push(' ') }
    spoken_start = spoken.size
    spoken.add(phrase.spoken)
    if phrase.is_word {
      words.push(Word {
        start: phrase.start,
        end: phrase.end,
        spoken_start,
        spoken_end: spoken.size,
      })
    }
  }

  // Given punctuation alone, an engine may say its name.
  if words.is_empty() { spoken.clear() }
  (spoken, words)
}
