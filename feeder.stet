// Cuts arriving prose into speakable pieces.
//
// Each character goes through these stages, each of which waits only for the text that it needs:
// the scanner makes tokens, the reader decides what they say, and the cutter makes pieces.

import ./src/cutter { Cutter }
import ./src/pieces { Options, Piece }
import ./src/reader { Reader }
import ./src/scanner { Scanner }
import ./src/tokens { Window }

// Reads one text. Push each part of it as it arrives, and then call `finish`.
pub type Feeder { scanner: Scanner, scanned: Window, reader: Reader, cutter: Cutter }

export fn Feeder.new(options: Options) -> Feeder {
  Feeder {
    scanner: Scanner.new(options.each_line_is_paragraph),
    scanned: Window.new(),
    reader: Reader.new(),
    cutter: Cutter.new(options),
  }
}

// Returns the options that suit most manuscripts.
export fn default_options() -> Options { Options {} }

// Takes the next part of the text, which may end anywhere, and returns the pieces that no later
// text could change.
export fn Feeder.push(edit self, text: Str) -> List<Piece> {
  var out = List<Piece>()
  for c in text.chars {
    @scanner.push(c, edit @scanned)
    @drain(edit out)
  }

  out
}

// Ends the text, and returns the rest of its pieces.
export fn Feeder.finish(take self) -> List<Piece> {
  var out = List<Piece>()
  @scanner.finish(edit @scanned)
  @drain(edit out)
  @cutter.finish(@scanner.position, edit out)
  out
}

// Moves each token through the stages as far as it can go.
fn Feeder.drain(edit self, edit out: List<Piece>) {
  while @reader.next(edit @scanned) is some(phrase) { @cutter.push(phrase, edit out) }
}
