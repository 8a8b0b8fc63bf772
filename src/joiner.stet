// Joins each piece that's too short to the next, and keeps the pieces until they're collected.

import ./claims/joining { are_joined_from, end_alike, holds }
import ./pieces { Options, Piece, Word, covers, is_sound }

pub type Joiner {
  pub readonly options: Options,
  // The pieces that haven't been collected, and a short one after them that's waiting for the next.
  ready: List<Piece> = [],
  short: Piece? = none,
  // Where the last piece that was collected ends.
  pub readonly collected_to: Size = 0,
  // Every piece that it has been given, and every piece that has been collected.
  pub readonly taken: ProofOnly<List<Piece>> = proof_only([]),
  pub readonly collected: ProofOnly<List<Piece>> = proof_only([]),
}
  claim covers(@ready, @collected_to, @settled_to())
  claim every piece in @ready { is_sound(piece, @options) }
  claim if @short is some(short) { short.start < short.end and is_sound(short, @options) }

  // Only a short piece is held back, and never at a break.
  claim if @short is some(short) {
    short.spoken.size < @options.min_piece_size and short.ending is not :paragraph | :scene
  }

  // Rule 11. With `@pieces()` in place of these lists, the prover loses the ranges of their types.
  claim if @short is some(short) {
    are_joined_from(@collected + @ready + [short], @taken)
  } else {
    are_joined_from(@collected + @ready, @taken)
  }

  claim if @options.min_piece_size == 0 { @pieces() == @taken }

// Every piece that it has made, with any that's waiting.
pub spec fn Joiner.pieces(self) -> [Piece] {
  if @short is some(short) { @collected + @ready + [short] } else { @collected + @ready }
}

pub spec fn Joiner.is_waiting(self) -> Bool { @short is not none }

// Where the last piece that it was given ends, and the last that's settled.
pub spec fn Joiner.filled_to(self) -> Int {
  if @short is some(short) { short.end } else { @settled_to() }
}

spec fn Joiner.settled_to(self) -> Int {
  if @short is some(short) { return short.start }
  if @ready.last() is some(last) { last.end } else { @collected_to }
}

pub fn Joiner.new(options: Options) -> Joiner { Joiner { options } }

// Takes the next piece. `is_paused` says that a pause cue takes effect at its end.
pub fn Joiner.push(edit self, take piece: Piece, is_paused: Bool) {
  proved require @filled_to() == piece.start < piece.end and is_sound(piece, @options)
  claim @filled_to() == piece.end and @taken == old @taken + [piece]
  claim @collected_to == old @collected_to and @collected == old @collected
  claim @options == old @options

  // Nothing is ever joined across a pause cue, or waits beyond the end of the text.
  claim if is_paused or piece.ending is :end_of_text { not @is_waiting() }

  @taken = proof_only(@taken + [piece])
  var last = piece
  if @short.take() is some(short) {
    if have_room(short, last, @options) {
      last = joined(short, last, proof_only(@options))
    } else {
      @ready.push(short)
    }
  }

  if waits(last, is_paused, @options) { @short = last } else { @ready.push(last) }
}

// A join would lose the first piece's pause, and a break has to keep its own.
fn waits(piece: Piece, is_paused: Bool, options: Options) -> Bool {
  piece.spoken.size < options.min_piece_size
    and not is_paused
    and piece.ending is not :paragraph | :scene | :end_of_text
}

// A piece with no words adds nothing, so it can be joined even to a word that's too long.
fn have_room(first: Piece, second: Piece, options: Options) -> Bool {
  first.words.is_empty()
    or second.words.is_empty()
    or first.spoken.size + 1 + second.spoken.size <= options.max_piece_size
}

// The first piece grows in place, so that a long run of joins copies nothing twice.
fn joined(take first: Piece, second: Piece, options: ProofOnly<Options>) -> Piece {
  proved require first.start < first.end, first.end == second.start < second.end
  proved require is_sound(first, options),
    is_sound(second, options),
    have_room(first, second, options)
  claim result.start == first.start and end_alike(result, second)
  claim holds(result, first) and holds(result, second)
  claim is_sound(result, options)

  var both = first
  if not both.spoken.is_empty() and not second.spoken.is_empty() { both.spoken.push(' ') }
  offset = both.spoken.size
  both.spoken.add(second.spoken)
  both.words.append(second.words.map(word => moved(word, offset)))
  both.hidden.extend(second.hidden)
  both.mistakes.extend(second.mistakes)
  (both.end, both.ending, both.pause_ms) = (second.end, second.ending, second.pause_ms)
  both
}

fn moved(word: Word, offset: Size) -> Word {
  Word { ..word, spoken_start: offset + word.spoken_start, spoken_end: offset + word.spoken_end }
}

// Returns the pieces that have been settled since the last call.
pub fn Joiner.collect(edit self) -> List<Piece> {
  claim covers(result, old @collected_to, @collected_to)
  claim every piece in result { is_sound(piece, @options) }
  claim @collected == old @collected + result and @taken == old @taken
  claim @filled_to() == (old self).filled_to() and @is_waiting() == (old self).is_waiting()
  claim if not @is_waiting() { @collected == @pieces() and @collected_to == @filled_to() }

  if @ready.last() is some(last) { @collected_to = last.end }
  @collected = proof_only(@collected + @ready)
  replace(edit @ready, [])
}
