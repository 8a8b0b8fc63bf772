// What the library returns, and the choices that a caller has about it.

// Why a piece ends where it does.
pub type Ending =
  // The sentence is too long, and had no clause to be divided at.
  | breath
  // The sentence is too long, and is divided at a clause.
  | clause
  | sentence
  // The sentence ends in an ellipsis.
  | trailing_off
  | paragraph
  // A line of ornaments follows, such as "* * *".
  | scene
  | end_of_text
  // The author asked for a pause, where no sentence ends.
  | cue

pub type Milliseconds = u32

// How long to stay silent after each kind of ending. The end of the text gets a paragraph's pause.
pub data Pauses {
  breath: Milliseconds = 50,
  clause: Milliseconds = 200,
  sentence: Milliseconds = 450,
  trailing_off: Milliseconds = 700,
  paragraph: Milliseconds = 900,
  scene: Milliseconds = 1800,
}

// Returns the pause that an ending has unless a cue asks for more.
pub fn Pauses.after(self, ending: Ending) -> Milliseconds {
  match ending {
    :breath => @breath
    :clause => @clause
    :sentence => @sentence
    :trailing_off => @trailing_off
    :paragraph | :end_of_text => @paragraph
    :scene => @scene
    :cue => 0
  }
}

pub type PieceSize = Size where it >= 1

pub data Options {
  // The most bytes in a piece's `spoken`. A single word or expansion is never divided, so it may
  // make a longer piece by itself.
  max_piece_size: PieceSize = 240,
  // Set this if the manuscript has a paragraph on each line. Otherwise only a blank line ends one.
  each_line_is_paragraph: Bool = false,
  pauses: Pauses = Pauses {},
  // Set this to follow the cues that the author wrote in braces. Otherwise a brace is only a mark.
  cues: Bool = false,
  // A piece with fewer bytes in its `spoken` is joined to the next, unless a pause cue or a break
  // comes between them, or the two would be too long.
  min_piece_size: Size = 0,
}

// A word or an expansion, for highlighting as it's said. `start..end` is where it is in the whole
// text, and `spoken_start..spoken_end` is where it is in its piece's `spoken`. All count bytes.
pub data Word { start: Size, end: Size, spoken_start: Size, spoken_end: Size }

// Some bytes of the whole text.
pub data Range { start: Size, end: Size }

// A sentence, or a part of a long one, and any short ones before it that were joined to it.
pub data Piece {
  // What to give the speech engine. It's empty if the source has no words, and only the pause is
  // left.
  spoken: Text,
  // Where the piece starts, in bytes from the beginning of the whole text.
  start: Size,
  // Where the next piece starts. So a piece has the white space that follows it.
  end: Size,
  ending: Ending,
  // The silence that follows the piece.
  pause_ms: Milliseconds,
  words: List<Word>,
  // The markup of its cues, in order, which a page shouldn't show.
  hidden: List<Range> = [],
  // Where it has a brace that isn't part of a cue, in order. It's empty if cues are off.
  mistakes: List<Size> = [],
}

// Says that the pieces cover `from..to` in order, with no gap and no overlap, and that none is
// empty.
pub spec fn covers(pieces: [Piece], from: Int, to: Int) -> Bool {
  if pieces.is_empty() { return from == to }
  pieces[0].start == from
    and pieces[pieces.size - 1].end == to
    and every piece in pieces { piece.start < piece.end }
    and every i in 1..pieces.size { pieces[i - 1].end == pieces[i].start }
}

// Says that a piece keeps the rules that can be told from it alone.
pub spec fn is_sound(piece: Piece, options: Options) -> Bool {
  fits(piece, options)
    and has_its_pause(piece, options)
    and highlights_in_order(piece)
    and (piece.spoken.is_empty() or not piece.words.is_empty())
    and (options.cues or (piece.hidden.is_empty() and piece.mistakes.is_empty()))
}

// A piece is too long only if it's one word or expansion, and nothing else.
pub spec fn fits(piece: Piece, options: Options) -> Bool {
  piece.spoken.size <= options.max_piece_size
    or (piece.words is [word] and word.spoken_start == 0 and word.spoken_end == piece.spoken.size)
}

// Only a cue makes a pause longer than its ending's, and nothing makes one shorter.
pub spec fn has_its_pause(piece: Piece, options: Options) -> Bool {
  pauses = options.pauses
  usual = match piece.ending {
    :breath => pauses.breath
    :clause => pauses.clause
    :sentence => pauses.sentence
    :trailing_off => pauses.trailing_off
    :paragraph => pauses.paragraph
    :scene => pauses.scene
    :end_of_text => pauses.paragraph
    :cue => 0
  }

  if options.cues {
    piece.pause_ms >= usual
  } else {
    piece.pause_ms == usual and piece.ending is not :cue
  }
}

// Each word's ranges are inside the piece's source and its speech, and after those of the words
// before it.
pub spec fn highlights_in_order(piece: Piece) -> Bool {
  are_in_order(piece.words) and every word in piece.words {
    piece.start <= word.start < word.end <= piece.end
      and word.spoken_start <= word.spoken_end <= piece.spoken.size
  }
}

pub spec fn are_in_order(words: [Word]) -> Bool {
  every j in 0..words.size {
    every i in 0..j {
      words[i].end <= words[j].start and words[i].spoken_end <= words[j].spoken_start
    }
  }
}
