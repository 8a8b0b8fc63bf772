// The terms of the feeder's claims. Nothing here runs.

part of feeder

// This holds from `new` until `finish`.
pub spec fn Feeder.is_faithful(self) -> Bool {
  @scanner.is_faithful(@scanned.filled_to) and @has_lost_nothing()
}

// Says that the windows have had every token that the scanner has made, except for ornaments.
spec fn Feeder.has_lost_nothing(self) -> Bool {
  is_filled(@scanned, @text()) and is_sifted(@text(), @pronounced, @sieve, @scanned.taken_to)
}

spec fn is_sifted(text: Source, pronounced: Window, sieve: Sieve, to: Int) -> Bool {
  text.is_split(0, pronounced.taken + pronounced.ahead, pronounced.filled_to)
    and text.is_gap(pronounced.filled_to, to, sieve.follows_break())
}

// A feeder after some characters, and the pieces that it returned for them.
pub spec data Run { feeder: Feeder, pieces: List<Piece> }

// Reads characters one at a time. It's none only if the code would panic.
pub spec fn fed(feeder: Feeder, chars: [Char]) -> Run? {
  last = chars.last() else return Run { feeder, pieces: [] }
  before = try fed(feeder, chars[..chars.size - 1])
  (after, pieces) = try stepped(before.feeder, last)
  Run { feeder: after, pieces: before.pieces + pieces }
}

fn stepped(feeder: Feeder, c: Char) -> (Feeder, List<Piece>)? {
  var after = copy feeder
  pieces = after.read(c)
  (after, pieces)
}

// Returns the feeder as it is once all of its text has been read.
pub fn ended(feeder: Feeder) -> Feeder? {
  claim if feeder.is_faithful() and result is some(last) { are_all(last.tokens(), feeder.text()) }

  var last = copy feeder
  last.end_text()
  last
}
