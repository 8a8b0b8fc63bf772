// How pieces stand to the phrases that they were made of.

import ../pieces { Piece, Word }
import ../reader { Phrase }

pub spec fn keeps_boundaries(pieces: [Piece], phrases: [Phrase]) -> Bool {
  ends_at_boundaries(pieces, phrases) and ends_every_sentence(pieces, phrases)
}

// What's left of that once short pieces have been joined.
pub spec fn keeps_breaks(pieces: [Piece], phrases: [Phrase]) -> Bool {
  ends_at_boundaries(pieces, phrases) and every i in 1..phrases.size {
    if phrases[i].boundary_before is :paragraph | :scene {
      any piece in pieces { ends_before(piece, phrases[i]) }
    }
  }
}

// Says that each phrase is whole in one piece, and is highlighted there if it's a word.
pub spec fn says_all(pieces: [Piece], phrases: [Phrase]) -> Bool {
  every phrase in phrases {
    any piece in pieces { says(piece, phrase) }
  }
}

pub spec fn says(piece: Piece, phrase: Phrase) -> Bool {
  piece.start <= phrase.start
    and phrase.end <= piece.end
    and if phrase.is_word {
      any word in piece.words { highlights(word, piece.spoken, phrase) }
    }
}

pub spec fn highlights(word: Word, spoken: [u8], phrase: Phrase) -> Bool {
  word.start == phrase.start
    and word.end == phrase.end
    and word.spoken_start <= word.spoken_end <= spoken.size
    and spoken[word.spoken_start..word.spoken_end] == phrase.spoken
}

// Unless a cue ends it, a piece ends only where a phrase starts, and for the reason that the reader
// gave there.
pub spec fn ends_at_boundaries(pieces: [Piece], phrases: [Phrase]) -> Bool {
  every piece in pieces {
    piece.ending is :end_of_text | :cue or any phrase in phrases { ends_before(piece, phrase) }
  }
}

// And one does end wherever the reader ended a sentence.
pub spec fn ends_every_sentence(pieces: [Piece], phrases: [Phrase]) -> Bool {
  every i in 1..phrases.size {
    if phrases[i].boundary_before.ends_sentence {
      any piece in pieces { ends_before(piece, phrases[i]) }
    }
  }
}

pub spec fn ends_before(piece: Piece, phrase: Phrase) -> Bool {
  piece.end == phrase.start and piece.ending == phrase.boundary_before.ending
}
