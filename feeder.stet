// Cuts arriving prose into speakable pieces.
//
// Each character goes through these stages, each of which waits only for the text that it needs:
// the scanner makes tokens, the lexicon gives them the author's pronunciations, the sieve drops
// ornaments, the reader decides what the rest say and where sentences end, and the cutter makes
// pieces.

import ./src/cutter { Cutter }
import ./src/lexicon { BadPronunciation, Lexicon, Pronunciation }
import ./src/ornaments { Sieve }
import ./src/pieces { Options, Piece }
import ./src/reader { Reader }
import ./src/scanner { Scanner }
import ./src/tokens { Window }

// Reads one text. Push each part of it as it arrives, and then call `finish`.
pub type Feeder {
  scanner: Scanner,
  scanned: Window,
  lexicon: Lexicon,
  sieve: Sieve,
  pronounced: Window,
  reader: Reader,
  cutter: Cutter,
}

export fn Feeder.new(pronunciations: [Pronunciation], options: Options) -> Feeder
    fails BadPronunciation {
  Feeder {
    scanner: Scanner.new(options.each_line_is_paragraph),
    scanned: Window.new(),
    lexicon: Lexicon.new(pronunciations),
    sieve: Sieve.new(),
    pronounced: Window.new(),
    reader: Reader.new(),
    cutter: Cutter.new(options),
  }
}

// Returns the options that suit most manuscripts.
export fn default_options() -> Options { Options {} }

// Takes the next part of the text, which may end anywhere, and returns the pieces that no later
// text could change.
export fn Feeder.push(edit self, text: Str) -> List<Piece> {
  var out = List<Piece>()
  for c in text.chars {
    waiting = @scanned.ahead.size
    @scanner.push(c, edit @scanned)

    // Only a new token can answer a rule that's waiting.
    if @scanned.ahead.size > waiting { @drain(edit out) }
  }

  out
}

// Ends the text, and returns the rest of its pieces.
export fn Feeder.finish(take self) -> List<Piece> {
  var out = List<Piece>()
  @scanner.finish(edit @scanned)
  @drain(edit out)
  @cutter.finish(@scanner.position, edit out)
  out
}

// Moves each token through the stages as far as it can go.
fn Feeder.drain(edit self, edit out: List<Piece>) {
  while @lexicon.next(edit @scanned) is some(token) {
    if @sieve.pass(token) is some(kept) { @pronounced.push(kept) }
  }

  if @scanned.is_closed { @pronounced.close() }
  while @reader.next(edit @pronounced, @lexicon) is some(phrase) { @cutter.push(phrase, edit out) }
}
