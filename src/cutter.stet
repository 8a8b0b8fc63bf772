// Gathers phrases into pieces.

import ./backlog { Item }
import ./boundaries { Boundary }
import ./claims/cutting { highlights, keeps_boundaries, keeps_breaks, says_all }
import ./claims/joining { joining_keeps_the_phrases }
import ./joiner { Joiner }
import ./margin { Margin }
import ./pieces { Ending, Milliseconds, Options, Piece, Word, are_in_order, covers, is_sound }
import ./reader { Phrase }

pub type Cutter {
  pub readonly options: Options,
  margin: Margin = Margin.new(),
  // The phrases that aren't in a piece yet.
  waiting: List<Phrase> = [],
  // The sum of their widths.
  width: Int = 0,
  // It has each piece from when it's cut until it's collected.
  pub readonly joiner: Joiner,
  // Where the last piece that was cut ends, and the last phrase.
  cut_to: Size = 0,
  pub readonly filled_to: Size = 0,
  // Every phrase that's in a piece.
  cut_off: ProofOnly<List<Phrase>> = proof_only([]),
}
  claim @joiner.filled_to() == @cut_to <= @filled_to
  claim if @joiner.is_waiting() { @cut_to < @filled_to }
  claim every phrase in @waiting { @cut_to <= phrase.start < phrase.end <= @filled_to }
  claim every j in 0..@waiting.size {
    every i in 0..j { @waiting[i].end <= @waiting[j].start }
  }
  claim every i in 1..@waiting.size { not @waiting[i].boundary_before.ends_sentence }
  claim @width == @waiting.sum(width_of)
  claim @waiting.size <= 1 or @width - space_before(@waiting[0]) <= @options.max_piece_size
  claim @joiner.options == @options
  claim says_all(@joiner.taken, @cut_off)
  claim @options.cues or @margin.is_empty()

// Every phrase that it has been given.
pub spec fn Cutter.phrases(self) -> [Phrase] { @cut_off + @waiting }

// The last phrase is still waiting, so the next one can end its piece.
pub spec fn Cutter.is_faithful(self) -> Bool {
  keeps_boundaries(@joiner.taken, @phrases())
    and ((@cut_off.is_empty() and @cut_to == 0) or not @waiting.is_empty())
    and every piece in @joiner.taken { piece.ending is not :end_of_text }
}

pub fn Cutter.new(options: Options) -> Cutter { Cutter { options, joiner: Joiner.new(options) } }

// Notes any cue or mistake that's at `start`, before the phrases after it come.
pub fn Cutter.note(edit self, start: Size, item: Item) {
  proved require @options.cues
  claim identical(self, Cutter { ..old self, margin: @margin })

  @margin.note(start, item)
}

// Takes the next phrase, and makes any pieces that it completes.
pub fn Cutter.push(edit self, take phrase: Phrase) {
  proved require @filled_to <= phrase.start < phrase.end and @is_faithful()
  claim @filled_to == phrase.end and @joiner.collected_to == old @joiner.collected_to

  claim @phrases() == (old self).phrases() + [phrase] and @joiner.collected == old @joiner.collected
  claim @is_faithful()

  // A sentence ends only where the reader said that one does.
  claim every piece in @joiner.taken[old @joiner.taken.size..] {
    piece.ending is :breath | :clause | :cue
      or (phrase.boundary_before.ends_sentence and piece.end == phrase.start)
  }

  // And wherever the reader said so, a piece ends, with that ending and at least its pause.
  claim not @waiting.is_empty()
  claim if phrase.boundary_before.ends_sentence and not (old @waiting).is_empty() {
    @joiner.taken.last() is some(piece)
      and piece.end == phrase.start
      and piece.ending == phrase.boundary_before.ending
      and piece.pause_ms >= @options.pauses.after(piece.ending)
      and (@options.cues or piece.pause_ms == @options.pauses.after(piece.ending))
      and match phrase.boundary_before {
        :paragraph => piece.ending is :paragraph and piece.pause_ms >= @options.pauses.paragraph
        :scene => piece.ending is :scene and piece.pause_ms >= @options.pauses.scene
        else => true
      }
  }

  spec all = @phrases() + [phrase]
  @filled_to = phrase.end
  if phrase.boundary_before.ends_sentence and not @waiting.is_empty() {
    asked = @margin.take_pause(phrase.start)
    @cut(@waiting.size, phrase.start, phrase.boundary_before.ending, asked)
  } else if not phrase.is_closing and @margin.take_pause(phrase.start) is some(asked) {
    @cut(@waiting.size, phrase.start, :cue, asked)
  }

  while not @waiting.is_empty() and not @has_room_for(phrase) {
    invariant @phrases() + [phrase] == all
    invariant keeps_boundaries(@joiner.taken, all)

    count = @best_cut(phrase)
    next = @waiting.get(count) else phrase
    @cut(count, next.start, next.boundary_before.ending)
  }

  @width += width_of(phrase)
  @waiting.push(phrase)
}

fn width_of(phrase: Phrase) -> Int { phrase.spoken.size + space_before(phrase) }

fn space_before(phrase: Phrase) -> Int {
  if phrase.has_space_before { 1 } else { 0 }
}

fn Cutter.has_room_for(self, phrase: Phrase) -> Bool {
  require not @waiting.is_empty()

  // A piece doesn't start with a space.
  @width - space_before(@waiting[0]) + width_of(phrase) <= @options.max_piece_size
}

// Chooses how many phrases to cut off to make room for `next`. Any clause is better than none. Then
// it avoids a very short piece, and takes the last of the strongest boundaries.
fn Cutter.best_cut(self, next: Phrase) -> Size {
  require not @waiting.is_empty()
  claim 0 < result <= @waiting.size

  var best = 1, best_merit = (0, false, 0), width = 0
  for index, phrase in @waiting {
    width += width_of(phrase)
    strength = Int((@waiting.get(index + 1) else next).boundary_before)
    is_long_enough = width >= @options.max_piece_size / 4
    merit = (min(strength, Int(Boundary.conjunction)), is_long_enough, strength)
    if merit >= best_merit { (best, best_merit) = (index + 1, merit) }
  }

  best
}

// Returns the pieces that have been settled since the last call.
pub fn Cutter.collect(edit self) -> List<Piece> {
  claim covers(result, old @joiner.collected_to, @joiner.collected_to)
    and @filled_to == old @filled_to
  claim every piece in result { is_sound(piece, @options) }
  claim @joiner.collected == old @joiner.collected + result and @phrases() == (old self).phrases()
  claim if (old self).is_faithful() { @is_faithful() }
  claim if not (old @joiner).is_waiting() {
    @joiner.collected == (old @joiner).pieces() and @joiner.collected_to == old @cut_to
  }

  @joiner.collect()
}

// Returns the rest of the pieces. `size` is the size of the whole text.
pub fn Cutter.finish(take self, size: Size) -> List<Piece> {
  proved require @filled_to <= size
  claim covers(result, old @joiner.collected_to, size)
  claim every piece in result { is_sound(piece, old @options) }
  claim says_all(old @joiner.collected + result, (old self).phrases())
  claim if (old self).is_faithful() {
    keeps_breaks(old @joiner.collected + result, (old self).phrases())
      and every piece in old @joiner.collected + result {
        piece.ending is not :end_of_text or piece.end == size
      }
  }

  claim if (old self).is_faithful() and old @options.min_piece_size == 0 {
    keeps_boundaries(old @joiner.collected + result, (old self).phrases())
  }

  @filled_to = size
  if size > @cut_to {
    asked = @margin.take_pause(size)
    @cut(@waiting.size, size, :end_of_text, asked)
  }

  prove not @joiner.is_waiting() and @joiner.filled_to() == size
  proof joining_keeps_the_phrases(@joiner.pieces(), @joiner.taken, @phrases())
  @collect()
}

// Makes a piece of the first `count` phrases. `asked` is the pause that its cues ask for, if any.
fn Cutter.cut(edit self, count: Size, end: Size, ending: Ending, asked: Milliseconds? = none) {
  proved require count <= @waiting.size and @cut_to < end <= @filled_to
  proved require end < @filled_to or ending is :end_of_text
  proved require @options.cues or (asked is none and ending is not :cue)
  proved require every phrase in @waiting[..count] { phrase.end <= end }
  proved require every phrase in @waiting[count..] { end <= phrase.start }
  claim @phrases() == (old self).phrases()
  claim @cut_to == end and if ending is :end_of_text { not @joiner.is_waiting() }
  claim @joiner.taken.last() is some(last)
    and @joiner.taken == old @joiner.taken + [last]
    and last.end == end
    and last.ending == ending
    and last.pause_ms == max(@options.pauses.after(ending), asked else 0)
  claim @waiting == (old @waiting)[count..]

  (spoken, words) = speak(@waiting[..count])
  pause_ms = max(@options.pauses.after(ending), asked else 0)
  (hidden, mistakes) = (@margin.take_hidden(end), @margin.take_mistakes(end))
  piece = Piece { spoken, start: @cut_to, end, ending, pause_ms, words, hidden, mistakes }
  @joiner.push(piece, is_paused: asked is not none)
  @cut_off = proof_only(@cut_off + @waiting[..count])
  @waiting.remove_range(0, count)
  @width = @waiting.sum(width_of)
  @cut_to = end
}

fn speak(phrases: [Phrase]) -> (Text, List<Word>) {
  proved require every phrase in phrases { phrase.start < phrase.end }
  proved require every j in 0..phrases.size {
    every i in 0..j { phrases[i].end <= phrases[j].start }
  }

  claim are_in_order(result.1) and if result.1.is_empty() { result.0.is_empty() }
  claim every phrase in phrases {
    if phrase.is_word {
      any word in result.1 { highlights(word, result.0, phrase) }
    }
  }

  claim every word in result.1 {
    phrases.size > 0
      and phrases[0].start <= word.start < word.end <= phrases[phrases.size - 1].end
      and word.spoken_start <= word.spoken_end <= result.0.size
  }

  claim if phrases.size <= 1 {
    result.0.is_empty()
      or (result.1 is [word] and word.spoken_start == 0 and word.spoken_end == result.0.size)
  }

  claim if phrases.size > 0 {
    result.0.size <= phrases.sum(width_of) - space_before(phrases[0])
  }

  var spoken = "", words = List<Word>()
  for index, phrase in phrases {
    invariant words.size <= index and if index == 0 { spoken.is_empty() }

    if index > 0 and phrase.has_space_before { spoken.push(' ') }
    spoken_start = spoken.size
    spoken.add(phrase.spoken)
    if phrase.is_word {
      words.push(Word {
        start: phrase.start,
        end: phrase.end,
        spoken_start,
        spoken_end: spoken.size,
      })
    }
  }

  // Given punctuation alone, an engine may say its name.
  if words.is_empty() { spoken.clear() }
  (spoken, words)
}
