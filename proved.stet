// What's proved of a whole reading, from `Feeder.new` to `finish`. No build includes this file.

import ./feeder { Feeder, ended, fed }
import ./src/claims/reading { speaks }
import ./src/claims/rules {
  highlights_every_word, keeps_decimals_whole, pauses_at_every_break, rules_follow,
}
import ./src/claims/source { Source }
import ./src/lexicon { Pronunciation }
import ./src/pieces { Options, Piece, covers, is_sound }

// Makes a caller's calls, and returns all of their pieces.
pub fn read_aloud(parts: [Text], list: [Pronunciation], options: Options) -> List<Piece> {
  spec text = source_of(parts, options)

  // Rules 4 and 7, the pauses, and the ranges of the words.
  claim if succeeds { covers(result, 0, parts.join("").size) }
  claim if succeeds {
    every piece in result { is_sound(piece, options) }
  }

  // The rules about endings let `end_of_text` off, so only the last piece may have it.
  claim if succeeds {
    every piece in result {
      piece.ending is not :end_of_text or piece.end == parts.join("").size
    }
  }

  // Rules 2, 6 and 8, of the text's own characters.
  claim if succeeds and not options.cues { keeps_decimals_whole(result, text) }
  claim if succeeds and not options.cues { highlights_every_word(result, text) }
  claim if succeeds and not options.cues { pauses_at_every_break(result, text) }

  // With cues on, they hold of the text that's around the cues.
  claim if succeeds {
    Feeder.new(list, options) returns start
      and fed(start, chars_of(parts)) is some(run)
      and ended(run.feeder) is some(last)
      and last.heard().is_heard_of(text)
      and keeps_decimals_whole(result, last.heard())
      and highlights_every_word(result, last.heard())
      and pauses_at_every_break(result, last.heard())
  }

  // Rules 1 and 3, of the tokens in which the pronouncer has marked the entries and the titles.
  claim if succeeds {
    Feeder.new(list, options) returns start
      and fed(start, chars_of(parts)) is some(run)
      and ended(run.feeder) is some(last)
      and last.has_read(text)
      and speaks(result, last.tokens())
  }

  // For rule 5.
  claim if succeeds {
    Feeder.new(list, options) returns start
      and fed(start, chars_of(parts)) is some(run)
      and result == run.pieces + run.feeder.finish()
  }

  var feeder = Feeder.new(list, options), pieces = List<Piece>()
  spec start = feeder
  for index, part in parts {
    invariant fed(start, chars_of(parts[..index])) is some(run)
      and identical(run.feeder, feeder)
      and run.pieces == pieces
    invariant feeder.is_faithful() and feeder.options() == options and feeder.pieces() == pieces
    invariant feeder.text() == source_of(parts[..index], options)
    invariant feeder.received() == parts[..index].join("").size
    invariant covers(pieces, 0, feeder.returned())
    invariant every piece in pieces { is_sound(piece, options) }

    proof feeding_goes_on(start, chars_of(parts[..index]), part.chars.remaining())
    prove parts[..index + 1][..index] == parts[..index]
    pieces.append(feeder.push(part))
  }

  prove parts[..parts.size] == parts
  spec before = feeder
  all = pieces + feeder.finish()
  proof if ended(before) is some(last) { rules_follow(all, last.tokens(), last.heard()) }

  all
}

// The whole text, with a character for each of its bytes.
spec fn source_of(parts: [Text], options: Options) -> Source {
  last = parts.last()
    else return Source { chars: [], each_line_is_paragraph: options.each_line_is_paragraph }

  source_of(parts[..parts.size - 1], options).add_all(last.chars.remaining())
}

// Rule 5: the pieces are the same however the text was divided.
pub proof fn dividing_changes_nothing(
  a: [Text],
  b: [Text],
  list: [Pronunciation],
  options: Options,
) {
  require a.join("") == b.join("")
  claim if read_aloud(a, list, options) returns first
      and read_aloud(b, list, options) returns second {
    first == second
  }

  parts_decode(a)
  parts_decode(b)
}

spec fn chars_of(parts: [Text]) -> [Char] {
  last = parts.last() else return []
  chars_of(parts[..parts.size - 1]) + last.chars.remaining()
}

spec fn code_points(chars: [Char]) -> [Int] { chars.map(c => Int(u32(c))) }

proof fn parts_decode(parts: [Text]) {
  claim is_utf8(parts.join("")) and code_points(chars_of(parts)) == utf8_chars(parts.join(""))

  if parts.last() is some(last) {
    earlier = parts[..parts.size - 1]
    parts_decode(earlier)
    prove last.char_list() == last.chars.remaining()
  }
}

proof fn feeding_goes_on(start: Feeder, first: [Char], second: [Char]) {
  claim if fed(start, first) is some(before) and fed(before.feeder, second) is some(after) {
    fed(start, first + second) is some(run)
      and identical(run.feeder, after.feeder)
      and run.pieces == before.pieces + after.pieces
  }

  if second.size > 0 { feeding_goes_on(start, first, second[..second.size - 1]) }
}
