// How phrases, and then pieces, stand to the tokens that were read.

import ../pieces { Ending, Piece }
import ../reader { Phrase }
import ../tokens { Token, ends_in_title }
import ./cutting { ends_before, keeps_breaks, says, says_all }

// Says that the pieces are a true reading of the tokens.
pub spec fn speaks(pieces: [Piece], tokens: [Token]) -> Bool {
  every token in tokens {
    any piece in pieces { is_in(token, piece) }
  }
    and every piece in pieces {
      piece.ending is :end_of_text | :cue
        or any i in 0..tokens.size { may_end(piece.ending, piece.end, tokens, i) }
    }
    and every i in 1..tokens.size {
      if tokens[i].starts_paragraph() {
        any piece in pieces { may_end(piece.ending, piece.end, tokens, i) }
      }
    }
}

// Says that a token is whole in a piece. If it's spoken, it's in one of the piece's words, which
// has whatever the author gave for it.
pub spec fn is_in(token: Token, piece: Piece) -> Bool {
  piece.start <= token.start
    and token.end <= piece.end
    and if token.is_spoken() {
      any word in piece.words {
        word.start <= token.start
          and token.end <= word.end
          and word.spoken_start <= word.spoken_end <= piece.spoken.size
          and token.is_heard_in(
            piece.spoken.bytes[word.spoken_start..word.spoken_end],
            word.start == token.start and word.end == token.end,
          )
      }
    }
}

// Says that a piece may end like this, at `end`, which is where the token at `i` starts. A break
// gets its own ending. Otherwise a sentence needs white space to end, and never ends after a title.
pub spec fn may_end(ending: Ending, end: Int, tokens: [Token], i: Int) -> Bool {
  0 <= i < tokens.size and end == tokens[i].start and match ending {
    :breath | :clause => not tokens[i].starts_paragraph()
    :sentence | :trailing_off => tokens[i].gap is :space and not ends_in_title(tokens[..i])
    :paragraph => tokens[i].gap is :paragraph
    :scene => tokens[i].gap is :scene
    :end_of_text | :cue => false
  }
}

// The same as `speaks`, for the stage before.
pub spec fn are_read_from(phrases: [Phrase], tokens: [Token]) -> Bool {
  opaque
  phrases.is_empty() == tokens.is_empty()
    and every token in tokens {
      any phrase in phrases { phrase.stands_for(token) }
    }
    and every phrase in phrases {
      any i in 0..tokens.size { starts_at(phrase, tokens, i) }
    }
    and every i in 1..tokens.size {
      if tokens[i].starts_paragraph() {
        any j in 1..phrases.size { starts_at(phrases[j], tokens, i) }
      }
    }
}

pub spec fn starts_at(phrase: Phrase, tokens: [Token], i: Int) -> Bool {
  may_end(phrase.boundary_before.ending, phrase.start, tokens, i)
}

pub proof fn one_more_phrase(phrases: [Phrase], tokens: [Token], phrase: Phrase, span: [Token]) {
  require are_read_from(phrases, tokens), starts_at(phrase, tokens + span, tokens.size)
  require every token in span { phrase.stands_for(token) }
  require every i in 1..span.size { not span[i].starts_paragraph() }
  claim are_read_from(phrases + [phrase], tokens + span)
}

pub proof fn stages_agree(pieces: [Piece], phrases: [Phrase], tokens: [Token]) {
  require are_read_from(phrases, tokens), says_all(pieces, phrases), keeps_breaks(pieces, phrases)
  claim speaks(pieces, tokens)
}
