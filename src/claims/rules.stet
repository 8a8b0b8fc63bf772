// The rules of NOTES.md that can be stated of the text and its pieces alone.

import ../pieces { Piece, covers }
import ../tokens { Token }
import ./reading { is_in, may_end, speaks }
import ./source { Source, end_of }

// Rule 6: every letter and digit is highlighted. And a decimal's digits share their word with its
// point.
pub spec fn highlights_every_word(pieces: [Piece], text: Source) -> Bool {
  every k in 0..text.size() {
    if text.at(k).is_word {
      any piece in pieces {
        any word in piece.words { word.start <= k - text.at(k).reach and k < word.end }
      }
    }
  }
}

// Rule 2: no piece ends at a decimal point, for any reason.
pub spec fn keeps_decimals_whole(pieces: [Piece], text: Source) -> Bool {
  every k in 0..text.size() {
    every piece in pieces { not k - text.at(k).reach < piece.end <= k }
  }
}

// Rule 8: if there are words on both sides of a break, a piece ends between the break and the words
// that follow it, as a paragraph or a scene.
pub spec fn pauses_at_every_break(pieces: [Piece], text: Source) -> Bool {
  every after in 0..text.size() {
    every k in 0..after {
      every before in 0..k {
        if text.at(before).is_word and text.at(k).is_break and text.at(after).is_word {
          any piece in pieces {
            k < piece.end <= after and piece.ending is :paragraph | :scene
          }
        }
      }
    }
  }
}

// Says that these are all of the text's tokens.
pub spec fn are_all(tokens: [Token], text: Source) -> Bool {
  end = end_of(0, tokens, tokens.size)
  text.is_split(0, tokens, end) and text.is_gap(end, text.size(), true)
}

pub proof fn rules_follow(pieces: [Piece], tokens: [Token], text: Source) {
  require are_all(tokens, text), speaks(pieces, tokens), covers(pieces, 0, text.size())
  claim highlights_every_word(pieces, text)
  claim keeps_decimals_whole(pieces, text)
  claim pauses_at_every_break(pieces, text)

  // Each byte is in a token or the gap before it, unless it's after them all.
  prove every k in 0..text.size() { is_placed(k, tokens) }

  // No two pieces overlap, so the one that has a decimal is the only one that could end in it.
  prove every j in 0..pieces.size {
    every i in 0..j { pieces[i].end <= pieces[j].start }
  }
}

spec fn is_placed(k: Int, tokens: [Token]) -> Bool {
  end_of(0, tokens, tokens.size) <= k
    or any i in 0..tokens.size { end_of(0, tokens, i) <= k < tokens[i].end }
}

// The rules above would say nothing if no byte were ever a decimal's digit or a break.
pub proof fn the_rules_apply() {
  spec text = Source {
    chars: ['3', '.', '5', ' ', '.', '5', '\r', '\n', '\r', '\n', 'a'],
    each_line_is_paragraph: false,
  }

  claim text.at(2).reach == 2 and text.at(5).reach == 1 and text.at(10).is_word
  claim text.at(9).is_break and not text.at(7).is_break
  claim Source { ..text, each_line_is_paragraph: true }.at(7).is_break
}
