// How joined pieces stand to their parts, which are the pieces as they were cut.

import ../pieces { Piece, Word }
import ../reader { Phrase }
import ./cutting { keeps_boundaries, keeps_breaks, says_all }

// Says that each part is whole in a piece, that a piece ends only as one of the parts does, and
// that no break has lost its pause.
pub spec fn are_joined_from(pieces: [Piece], parts: [Piece]) -> Bool {
  every part in parts {
    any piece in pieces { holds(piece, part) }
  }
    and every piece in pieces {
      any part in parts { end_alike(piece, part) }
    }
    and every part in parts {
      if part.ending is :paragraph | :scene {
        any piece in pieces { end_alike(piece, part) }
      }
    }
}

// Says that the piece has the part's source, and each of its highlights.
pub spec fn holds(piece: Piece, part: Piece) -> Bool {
  piece.start <= part.start and part.end <= piece.end and every word in part.words {
    any kept in piece.words { pair_alike(kept, piece, word, part) }
  }
}

// Says that two highlights pair the same source with the same speech.
spec fn pair_alike(kept: Word, piece: Piece, word: Word, part: Piece) -> Bool {
  kept.start == word.start
    and kept.end == word.end
    and kept.spoken_start <= kept.spoken_end <= piece.spoken.size
    and word.spoken_start <= word.spoken_end <= part.spoken.size
    and piece.spoken.bytes[kept.spoken_start..kept.spoken_end]
      == part.spoken.bytes[word.spoken_start..word.spoken_end]
}

pub spec fn end_alike(a: Piece, b: Piece) -> Bool {
  a.end == b.end and a.ending == b.ending and a.pause_ms == b.pause_ms
}

pub proof fn joining_keeps_the_phrases(pieces: [Piece], parts: [Piece], phrases: [Phrase]) {
  require are_joined_from(pieces, parts)
  claim if says_all(parts, phrases) { says_all(pieces, phrases) }
  claim if keeps_boundaries(parts, phrases) { keeps_breaks(pieces, phrases) }
}
