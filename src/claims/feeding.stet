// The terms of the feeder's claims. Nothing here runs.

part of feeder

// This holds from `new` until `finish`.
pub spec fn Feeder.is_faithful(self) -> Bool {
  @is_scanned() and if @options().cues { @heard().is_heard_of(@backlog.passed) }
}

spec fn Feeder.is_scanned(self) -> Bool {
  @scanner.is_faithful(@scanned.filled_to) and @has_lost_nothing()
}

// Says that the windows have had every token that the scanner has made, except for ornaments.
spec fn Feeder.has_lost_nothing(self) -> Bool {
  is_filled(@scanned, @heard()) and @parted.filled_to == @scanned.taken_to and @has_kept_parted()
}

// The same, from the pronouncer's window on.
spec fn Feeder.has_kept_parted(self) -> Bool {
  is_filled(@parted, @heard())
    and @heard().is_split(@sieve.taken_to, @names.held, @parted.taken_to)
    and is_sifted(@heard(), @pronounced, @sieve)
}

spec fn is_sifted(text: Source, pronounced: Window, sieve: Sieve) -> Bool {
  text.is_split(0, pronounced.taken + pronounced.ahead, pronounced.filled_to)
    and text.is_gap(pronounced.filled_to, sieve.taken_to, sieve.follows_break())
}

// Says that since `before`, it has had no more text and returned no more pieces.
spec fn Feeder.has_only_moved_tokens(self, before: Feeder) -> Bool {
  identical(@scanner, before.scanner) and @has_only_scanned(before)
}

// The same, except that the scanner may have moved on.
spec fn Feeder.has_only_scanned(self, before: Feeder) -> Bool {
  identical(@backlog, before.backlog)
    and @returned() == before.returned()
    and @pieces() == before.pieces()
    and @options() == before.options()
}

spec fn Feeder.is_drained(self) -> Bool {
  @parted.ahead.is_empty() and @names.held.is_empty() and @pronounced.ahead.is_empty()
}

// Says that its tokens are all of a text's. With cues on, that leaves out some of what's in braces.
pub spec fn Feeder.has_read(self, text: Source) -> Bool {
  are_all(@tokens(), @heard())
    and if @options().cues { @heard().is_heard_of(text) } else { @heard() == text }
}

// A feeder after some characters, and the pieces that it returned for them.
pub spec data Run { feeder: Feeder, pieces: List<Piece> }

// Reads characters one at a time. It's none only if the code would panic.
pub spec fn fed(feeder: Feeder, chars: [Char]) -> Run? {
  last = chars.last() else return Run { feeder, pieces: [] }
  before = try fed(feeder, chars[..chars.size - 1])
  (after, pieces) = try stepped(before.feeder, last)
  Run { feeder: after, pieces: before.pieces + pieces }
}

fn stepped(feeder: Feeder, c: Char) -> (Feeder, List<Piece>)? {
  var after = copy feeder
  pieces = after.read(c)
  (after, pieces)
}

// Returns the feeder as it is once all of its text has been read.
pub fn ended(feeder: Feeder) -> Feeder? {
  claim if result is some(last) { last.options() == feeder.options() }
  claim if feeder.is_faithful() and result is some(last) {
    last.has_read(feeder.text()) and last.heard().size() == feeder.received()
  }

  var last = copy feeder
  last.end_text()
  last
}
