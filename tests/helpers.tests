import /feeder { Feeder }
import /src/pieces { Options, Piece }

pub fn read_parts(parts: [Text], options: Options = Options {}) -> List<Piece> {
  var feeder = Feeder.new(options), out = List<Piece>()
  for part in parts { out.append(feeder.push(part)) }
  out + feeder.finish()
}

pub fn read_all(text: Str, options: Options = Options {}) -> List<Piece> {
  read_parts(["{text}"], options)
}

// Returns what's said for a text, with a bar between its pieces.
pub fn said(text: Str, options: Options = Options {}) -> Text {
  read_all(text, options).map(piece => piece.spoken).join(" | ")
}
