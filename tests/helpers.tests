// The ways that the tests read a text, and look at its pieces.

import /feeder { Feeder }
import /src/lexicon { Pronunciation }
import /src/pieces { Options, Piece }
import /src/tokens { Role }

pub const with_cues = Options { cues: true }

pub fn entry(written: Str, spoken: Str, role: Role = :word) -> Pronunciation {
  Pronunciation { written, spoken, role }
}

pub fn read_parts(parts: [Text], list: [Pronunciation], options: Options) -> List<Piece> {
  var feeder = Feeder.new(list, options), out = List<Piece>()
  for part in parts { out.append(feeder.push(part)) }
  out + feeder.finish()
}

pub fn read_all(
  text: Str,
  list: [Pronunciation] = [],
  options: Options = Options {},
) -> List<Piece> {
  read_parts(["{text}"], list, options)
}

// Pushes a character at a time.
pub fn read_by_char(text: Str, list: [Pronunciation], options: Options) -> List<Piece> {
  read_parts(text.char_list().map(c => "{c}"), list, options)
}

// Where one of a piece's words is in the text, and what's said for it.
pub data Highlight { start: Int, end: Int, speech: Text }

pub fn highlights_of(pieces: [Piece]) -> List<Highlight> {
  pieces.flat_map(piece => piece.words.map(word => Highlight {
    start: word.start,
    end: word.end,
    speech: piece.spoken[word.spoken_start..word.spoken_end],
  }))
}

pub fn words_of(pieces: [Piece]) -> List<Text> { highlights_of(pieces).map(word => word.speech) }

// Returns what's said for a text, with a bar between its pieces.
pub fn said(text: Str, list: [Pronunciation] = [], options: Options = Options {}) -> Text {
  read_all(text, list, options).map(piece => piece.spoken).join(" | ")
}

// Returns each piece's range, ending and pause, and then what it says.
pub fn outline(text: Str, list: [Pronunciation] = [], options: Options = Options {}) -> List<Text> {
  read_all(text, list, options)
    .map(piece => "{piece.start}..{piece.end} {piece.ending.name} {piece.pause_ms}: {piece.spoken}")
}

// The rest are with cues on.
pub fn cued(text: Str, list: [Pronunciation] = []) -> Text { said(text, list, with_cues) }

// Returns the ranges that each piece hides.
pub fn hidden(text: Str, options: Options = with_cues) -> List<Text> {
  read_all(text, options: options)
    .map(piece => piece.hidden.map(range => "{range.start}..{range.end}").join(" "))
}

pub fn mistakes(text: Str, list: [Pronunciation] = []) -> List<Size> {
  read_all(text, list, with_cues).flat_map(piece => piece.mistakes)
}
