// Reads generated manuscripts with a least size, and compares that with the reading that has none.

import random
import /feeder { Feeder }
import /src/pieces { Options, Pauses, Piece, Word }
import ./helpers { highlights_of, read_all }
import ./manuscripts { SmallSize, any_list, cued_manuscript, list }

fn paused_manuscript(seed: Int) -> Text { cued_manuscript(seed).replace(`{[goat]| }`, `{pause 0}`) }

// Returns the end of each piece where a pause cue takes effect. Those are the only pauses that are
// left once the endings have none, and no cue asks for 0.
fn paused_ends(text: Str, options: Options) -> List<Size> {
  var longer: Text = text
  for range in read_all(text, list, options).flat_map(piece => piece.hidden) {
    digits = text[range.start..range.end].strip_prefix("\{pause") else continue
    if digits.trim_suffix("}").trim().to_int() == 0 {
      longer = longer[..range.end - 2] + "1}" + longer[range.end..]
    }
  }

  pauses = Pauses { breath: 0, clause: 0, sentence: 0, trailing_off: 0, paragraph: 0, scene: 0 }
  read_all(longer, list, Options { ..options, pauses })
    .filter(piece => piece.pause_ms > 0)
    .map(piece => piece.end)
}

// A plain model of the rules for joining.
fn modeled(pieces: [Piece], paused: [Size], options: Options) -> List<Piece> {
  var out = List<Piece>()
  for piece in pieces {
    if out.last() is some(last) and may_join(last, paused, options) {
      both = glued(last, piece)
      is_one_word = both.words is [word] and word.spoken_end - word.spoken_start == both.spoken.size
      if both.spoken.size <= options.max_piece_size or is_one_word {
        out[out.size - 1] = both
        continue
      }
    }

    out.push(piece)
  }

  out
}

fn may_join(piece: Piece, paused: [Size], options: Options) -> Bool {
  piece.spoken.size < options.min_piece_size
    and not paused.has(piece.end)
    and piece.ending is :breath | :clause | :sentence | :trailing_off
}

fn glued(first: Piece, second: Piece) -> Piece {
  spoken = [first.spoken, second.spoken].filter(part => not part.is_empty()).join(" ")
  shift = spoken.size - second.spoken.size
  later = second.words.map(word => Word {
    ..word,
    spoken_start: word.spoken_start + shift,
    spoken_end: word.spoken_end + shift,
  })

  Piece {
    ..second,
    spoken,
    start: first.start,
    words: first.words + later,
    hidden: first.hidden + second.hidden,
    mistakes: first.mistakes + second.mistakes,
  }
}

test "the pieces are those of a plain model" (seed: Int, least: SmallSize, most: SmallSize) {
  text = paused_manuscript(seed)
  apart = Options { max_piece_size: each(most, 240), cues: each(false, true) }
  options = Options { ..apart, min_piece_size: least }
  expect read_all(text, list, options)
    == modeled(read_all(text, list, apart), paused_ends(text, apart), options)
}

fn whole_speech(pieces: [Piece]) -> Text {
  pieces.map(piece => piece.spoken).filter(spoken => not spoken.is_empty()).join(" ")
}

fn breaks_of(pieces: [Piece]) -> List<(Int, Int)> {
  pieces
    .filter(piece => piece.ending is :paragraph | :scene | :cue | :end_of_text)
    .map(piece => (Int(piece.end), Int(piece.pause_ms)))
}

test "joining changes no word or highlight, loses no break, and makes no piece too long" (
  seed: Int,
  least: SmallSize,
  most: SmallSize,
) {
  text = paused_manuscript(seed)
  var rng = random.new(seed)
  entries = any_list(text, edit rng)
  apart = Options { max_piece_size: most, cues: true, each_line_is_paragraph: each(false, true) }
  before = read_all(text, entries, apart)
  after = read_all(text, entries, Options { ..apart, min_piece_size: least })
  expect whole_speech(after) == whole_speech(before)
    and highlights_of(after) == highlights_of(before)
  expect breaks_of(after) == breaks_of(before)
  expect after.all(piece => piece.spoken.size <= most or piece.words.size == 1)
  expect after.map(piece => text[piece.start..piece.end]).join("") == text
}

test "only a piece that may still be joined is held back" (
  seed: Int,
  least: SmallSize,
  most: SmallSize,
) {
  text = paused_manuscript(seed)
  apart = Options { max_piece_size: most, cues: true }
  (options, paused) = (Options { ..apart, min_piece_size: least }, paused_ends(text, apart))
  var plain = Feeder.new(list, apart), cut = List<Piece>()
  var feeder = Feeder.new(list, options), returned = List<Piece>()
  for c in text.chars {
    (settled, joined) = (plain.push("{c}"), feeder.push("{c}"))
    if settled.is_empty() and joined.is_empty() { continue }
    cut.append(settled)
    returned.append(joined)

    var expected = modeled(cut, paused, options)
    if expected.last() is some(last) and may_join(last, paused, options) { _ = expected.pop() }
    expect returned == expected
  }

  expect returned + feeder.finish() == read_all(text, list, options)
}
