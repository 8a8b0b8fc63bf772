// Puts cues into generated manuscripts, and compares the reading with one that has none.

import random
import /src/lexicon { Lexicon, Pronunciation }
import /src/pieces { Options, Piece }
import /src/pronouncer { Pronouncer }
import /src/scanner
import ./helpers { read_all, words_of }
import ./manuscripts { SmallSize, any_list, manuscript }

// Returns true unless a cue at this place would fill a blank line, or part a CR from its LF.
fn keeps_lines(text: Str, at: Size) -> Bool {
  line = text[..at].cut_last('\n').1 else text[..at]
  not text[..at].ends_with("\r") and not scanner.scan(line + text[at..].cut('\n').0).is_empty()
}

fn sentences_of(pieces: [Piece]) -> List<Piece> {
  pieces.filter(piece => piece.ending is not :breath | :clause | :cue)
}

test "pauses change no word, and leave each sentence its ending and its pause" (
  seed: Int,
  max_piece_size: SmallSize,
) {
  text = manuscript(seed)
  var rng = random.new(seed), paused = "", at = 0, asked = List<(Int, Int)>()
  entries = any_list(text, edit rng)
  for c in text.chars {
    if rng.below(8) == 0 and keeps_lines(text, at) {
      ms = rng.below(2500)
      asked.push((paused.size, ms))
      paused.add("\{pause {ms}}")
    }

    paused.push_char(c)
    at += c.utf8_size()
  }

  options = Options { cues: true, max_piece_size }
  (plain, cued) = (read_all(text, entries, options), read_all(paused, entries, options))
  expect words_of(cued) == words_of(plain)

  (before, after) = (sentences_of(plain), sentences_of(cued))
  expect after.map(piece => piece.ending) == before.map(piece => piece.ending)
  for index, piece in after { expect piece.pause_ms >= before[index].pause_ms }

  // Each pause is given before the next word starts.
  for (start, ms) in asked {
    next = cued.flat_map(piece => piece.words).first_where(word => word.start > start)
    limit = next?.start else paused.size
    expect cued.any(piece => start < piece.end <= limit and piece.pause_ms >= ms)
  }
}

// Returns what a listener gets of each piece. A cue moves the ranges, so they're left out.
fn without_ranges(pieces: [Piece]) -> List<Text> {
  pieces.map(piece => "{piece.ending.name} {piece.pause_ms} {piece.words.size}: {piece.spoken}")
}

test "silenced text changes nothing, wherever it joins no words" (
  seed: Int,
  max_piece_size: SmallSize,
) {
  text = manuscript(seed)
  var rng = random.new(seed), silenced = "", copied = 0, follows_mark = true
  entries = any_list(text, edit rng)
  for token in scanner.scan(text) {
    if rng.below(3) == 0 and (follows_mark or token.kind is :mark or token.gap is not :touching) {
      silenced.add(text[copied..token.start] + "\{(Dr. Put,\n5!)|}")
      copied = token.start
    }

    follows_mark = token.kind is :mark
  }

  silenced.add(text[copied..])
  options = Options { cues: true, max_piece_size }
  expect without_ranges(read_all(silenced, entries, options))
    == without_ranges(read_all(text, entries, options))
}

test "a cue at each place where an entry matches is read as the entry is" (
  seed: Int,
  max_piece_size: SmallSize,
) {
  text = manuscript(seed)
  var rng = random.new(seed)

  // These entries match nothing in an expansion, where no cue could be.
  entries = any_list(text, edit rng)
    .filter(other => other.role is :word and not is_in_expansions(other.written))
  cued = read_all(as_cues(text, entries), [], Options { cues: true, max_piece_size })
  expect without_ranges(cued) == without_ranges(read_all(text, entries, Options { max_piece_size }))
}

fn is_in_expansions(written: Str) -> Bool {
  written.has('*')
    or written.lower_ascii() is "and" | "the" | "may" | "m" | "s" | "-" | "," | "i" | "j" | "n"
      | "p"
}

fn as_cues(text: Str, entries: [Pronunciation]) -> Text {
  listed = Lexicon.new(entries)
  var pronouncer = Pronouncer.new(), window = scanner.window_of(text), cued = "", copied = 0
  while pronouncer.next(edit window, listed) is some(token) {
    said = token.said else continue
    cued.add("{text[copied..token.start]}\{{text[token.start..token.end]}|{said}}")
    copied = token.end
  }

  cued + text[copied..]
}
