// Joins each piece that's too short to the next, and keeps the pieces until they're collected.

import ./pieces { Options, Piece, Word }

pub type Joiner {
  pub readonly options: Options,
  // The pieces that haven't been collected, and a short one after them that's waiting for the next.
  ready: List<Piece> = [],
  short: Piece? = none,
  // Where the last piece that was collected ends.
  pub readonly collected_to: Size = 0,
  // Every piece that it has been given, and every piece that has been collected.
  pub readonly taken: ProofOnly<List<Piece>> = proof_only([]),
  pub readonly collected: ProofOnly<List<Piece>> = proof_only([]),
}

pub fn Joiner.new(options: Options) -> Joiner { Joiner { options } }

// Takes the next piece. `is_paused` says that a pause cue takes effect at its end.
pub fn Joiner.push(edit self, take piece: Piece, is_paused: Bool) {
  @taken = proof_only(@taken + [piece])
  var last = piece
  if @short.take() is some(short) {
    if have_room(short, last, @options) { last = joined(short, last) } else { @ready.push(short) }
  }

  if waits(last, is_paused, @options) { @short = last } else { @ready.push(last) }
}

// A join would lose the first piece's pause, and a break has to keep its own.
fn waits(piece: Piece, is_paused: Bool, options: Options) -> Bool {
  piece.spoken.size < options.min_piece_size
    and not is_paused
    and piece.ending is not :paragraph | :scene | :end_of_text
}

// A piece with no words adds nothing, so it can be joined even to a word that's too long.
fn have_room(first: Piece, second: Piece, options: Options) -> Bool {
  first.words.is_empty()
    or second.words.is_empty()
    or first.spoken.size + 1 + second.spoken.size <= options.max_piece_size
}

// The first piece grows in place, so that a long run of joins copies nothing twice.
fn joined(take first: Piece, second: Piece) -> Piece {
  var both = first
  if not both.spoken.is_empty() and not second.spoken.is_empty() { both.spoken.push(' ') }
  offset = both.spoken.size
  both.spoken.add(second.spoken)
  both.words.append(second.words.map(word => moved(word, offset)))
  both.hidden.extend(second.hidden)
  both.mistakes.extend(second.mistakes)
  (both.end, both.ending, both.pause_ms) = (second.end, second.ending, second.pause_ms)
  both
}

fn moved(word: Word, offset: Size) -> Word {
  Word { ..word, spoken_start: offset + word.spoken_start, spoken_end: offset + word.spoken_end }
}

// Returns the pieces that have been settled since the last call.
pub fn Joiner.collect(edit self) -> List<Piece> {
  if @ready.last() is some(last) { @collected_to = last.end }
  @collected = proof_only(@collected + @ready)
  replace(edit @ready, [])
}
