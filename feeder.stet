// Cuts arriving prose into speakable pieces.
//
// Each character goes through these stages, each of which waits only for the text that it needs:
// the scanner makes tokens, the scene finder sets lines of ornaments apart, the pronouncer gives
// tokens the author's pronunciations, the name finder settles the titles that have no period, the
// sieve drops ornaments, the reader decides what the rest say and where sentences end, and the
// cutter makes pieces, which its joiner puts together if they're too short. With cues on, the
// backlog comes first, and takes the cues out of the text.

part src/claims/feeding

import ./src/backlog { Backlog }
import ./src/claims/reading { are_read_from, one_more_phrase, speaks, stages_agree }
import ./src/claims/rules { are_all }
import ./src/claims/source {
  Source, a_char_is_heard, a_cue_is_blanked, adding_keeps_the_past, merging_keeps_the_split,
  what_a_cue_adds,
}
import ./src/cues { Cue }
import ./src/cutter { Cutter }
import ./src/lexicon { BadPronunciation, Lexicon, Pronunciation }
import ./src/names { NameFinder }
import ./src/ornaments { Sieve }
import ./src/pieces { Options, Piece, covers, is_sound }
import ./src/pronouncer { Pronouncer }
import ./src/reader { Reader }
import ./src/scanner { Scanner, is_filled }
import ./src/scenes { SceneFinder }
import ./src/tokens { Token, Window, lie_within, taken_between }

// Reads one text. Push each part of it as it arrives, and then call `finish`.
pub type Feeder {
  backlog: Backlog,
  scanner: Scanner,
  scanned: Window,
  scenes: SceneFinder,
  parted: Window,
  lexicon: Lexicon,
  pronouncer: Pronouncer,
  names: NameFinder,
  sieve: Sieve,
  pronounced: Window,
  reader: Reader,
  cutter: Cutter,
}
  claim @cutter.options.cues or @backlog.is_empty()

  // No stage is ahead of the one that feeds it.
  claim @scanned.filled_to <= @scanner.next_start()
  claim @parted.filled_to <= @scanned.taken_to
  claim lie_within(@names.held, @pronounced.filled_to, @parted.taken_to)
  claim @cutter.filled_to <= @pronounced.taken_to

  // Each stage has passed on what it took.
  claim @reader.minds_titles(@pronounced.taken)
  claim are_read_from(@cutter.phrases(), @pronounced.taken)
  claim @cutter.is_faithful()

// The bytes of text that have been pushed, and those that the returned pieces cover.
pub spec fn Feeder.received(self) -> Int { @scanner.position + @backlog.size() }
pub spec fn Feeder.returned(self) -> Int { @cutter.joiner.collected_to }

pub spec fn Feeder.options(self) -> Options { @cutter.options }

// The pieces that have been returned, and the tokens that have been read.
pub spec fn Feeder.pieces(self) -> [Piece] { @cutter.joiner.collected }
pub spec fn Feeder.tokens(self) -> [Token] { @pronounced.taken }

// The text that has been pushed, and what the scanner has had of it, with any cues blanked out.
pub spec fn Feeder.text(self) -> Source {
  if @options().cues { @backlog.text() } else { @heard() }
}

pub spec fn Feeder.heard(self) -> Source { @scanner.source }

export fn Feeder.new(pronunciations: [Pronunciation], options: Options) -> Feeder
    fails BadPronunciation {
  claim if succeeds { result.received() == 0 and result.returned() == 0 }
  claim if succeeds { result.options() == options }
  claim if succeeds { result.pieces().is_empty() and result.is_faithful() }
  claim if succeeds {
    result.text().size() == 0
      and result.text().each_line_is_paragraph == options.each_line_is_paragraph
  }

  Feeder {
    backlog: Backlog.new(options.each_line_is_paragraph),
    scanner: Scanner.new(options.each_line_is_paragraph),
    scanned: Window.new(),
    scenes: SceneFinder.new(),
    parted: Window.new(),
    lexicon: Lexicon.new(pronunciations),
    pronouncer: Pronouncer.new(),
    names: NameFinder.new(),
    sieve: Sieve.new(),
    pronounced: Window.new(),
    reader: Reader.new(),
    cutter: Cutter.new(options),
  }
}

// Returns the options that suit most manuscripts.
export fn default_options() -> Options { Options {} }

// Takes the next part of the text, which may end anywhere, and returns the pieces that no later
// text could change.
export fn Feeder.push(edit self, text: Str) -> List<Piece> {
  claim covers(result, (old self).returned(), @returned())
  claim @received() == (old self).received() + text.size
  claim @options() == (old self).options()
  claim every piece in result { is_sound(piece, @options()) }
  claim @pieces() == (old self).pieces() + result
  claim @text() == (old self).text().add_all(text.chars.remaining())
  claim if (old self).is_faithful() { @is_faithful() }

  // All that matters is which characters have come, and not how they were divided between calls.
  claim fed(old self, text.chars.remaining()) is some(run)
    and identical(run.feeder, self)
    and run.pieces == result

  var pieces = List<Piece>()
  spec var done = List<Char>()
  for c in text.chars {
    invariant @received() + _rest.size == (old self).received() + text.size
    invariant @text() == (old self).text().add_all(done)
    invariant done + _rest.chars.remaining() == text.chars.remaining()
    invariant fed(old self, done) is some(run)
      and identical(run.feeder, self)
      and run.pieces == pieces

    spec before = self
    settled = @read(c)
    prove stepped(before, c) is some(step) and identical(step.0, self) and step.1 == settled
    spec done = done + [c]
    pieces.append(settled)
  }

  pieces
}

// Takes one character, and returns the pieces that it settles.
fn Feeder.read(edit self, c: Char) -> List<Piece> {
  claim covers(result, (old self).returned(), @returned())
  claim @received() == (old self).received() + c.utf8_size()
  claim @options() == (old self).options()
  claim every piece in result { is_sound(piece, @options()) }
  claim @pieces() == (old self).pieces() + result
  claim @text() == (old self).text().add(c)
  claim if (old self).is_faithful() { @is_faithful() }

  if @cutter.options.cues {
    @backlog.push(c, @lexicon)
    @release()
  } else {
    @scan(c)
  }

  @cutter.collect()
}

// Passes on as much of the backlog as is settled.
fn Feeder.release(edit self) {
  claim @received() == (old self).received() and @returned() == (old self).returned()
  claim @pieces() == (old self).pieces() and @options() == (old self).options()
  claim @text() == (old self).text() and if old @backlog.is_closed { @backlog.is_empty() }
  claim if (old self).is_faithful() { @is_faithful() }

  loop {
    invariant if (old self).is_faithful() { @is_faithful() }

    spec before = @backlog.passed
    item = @backlog.next() else break
    @cutter.note(@scanner.position, item)
    match take item {
      :char(c) => {
        proof a_char_is_heard(@heard(), before, c)
        @scan(c)
      }
      :cue(cue, size) => {
        proof a_cue_is_blanked(@heard(), before, @backlog.passed, size)
        @scan_cue(cue, size)
      }
    }
  }
}

fn Feeder.scan_cue(edit self, cue: Cue, size: Size) {
  proved require size > 0
  claim @has_only_scanned(old self) and @scanner.position == old @scanner.position + size
  claim @heard() == (old self).heard().add_cue(size)
  claim if (old self).is_scanned() { @is_scanned() }

  proof what_a_cue_adds(@heard(), size)
  match cue {
    :pause(_) => @scanner.skip_pause(size)
    :silence(_, silence) => @scanner.skip_silence(size, silence, edit @scanned)
    :sound(_, sound) => @scanner.push_sound(size, sound, edit @scanned)
  }

  prove if (old self).is_scanned() { @has_lost_nothing() }
  @drain()
}

fn Feeder.scan(edit self, c: Char) {
  claim @has_only_scanned(old self) and @scanner.position == old @scanner.position + c.utf8_size()
  claim @heard() == (old self).heard().add(c)
  claim if (old self).is_scanned() { @is_scanned() }

  waiting = @scanned.ahead.size
  proof adding_keeps_the_past(@heard(), c)
  @scanner.push(c, edit @scanned)
  prove if (old self).is_scanned() { @has_lost_nothing() }

  // Only a new token can answer a rule that's waiting.
  if @scanned.ahead.size > waiting { @drain() }
}

// Ends the text, and returns the rest of its pieces.
export fn Feeder.finish(take self) -> List<Piece> {
  claim covers(result, (old self).returned(), (old self).received())
  claim every piece in result { is_sound(piece, (old self).options()) }
  claim ended(old self) is some(last) and speaks((old self).pieces() + result, last.tokens())
  claim every piece in (old self).pieces() + result {
    piece.ending is not :end_of_text or piece.end == (old self).received()
  }

  @end_text()
  spec (earlier, phrases, tokens) = (@pieces(), @cutter.phrases(), @tokens())
  rest = @cutter.finish(@scanner.position)
  proof stages_agree(earlier + rest, phrases, tokens)
  rest
}

fn Feeder.end_text(edit self) {
  claim @received() == (old self).received() and @returned() == (old self).returned()
  claim @pieces() == (old self).pieces() and @options() == (old self).options()
  claim if (old self).is_faithful() {
    @has_read((old self).text()) and @heard().size() == @received()
  }

  claim @received() == @scanner.position

  @backlog.close()
  @release()
  @scanner.finish(edit @scanned)
  @drain()
}

// Moves each token through the stages as far as it can go. A stage may release any number at once,
// and a window is only quick while it's short, so they go on one at a time.
fn Feeder.drain(edit self) {
  claim @has_only_moved_tokens(old self) and @scanned.filled_to == old @scanned.filled_to
  claim if (old self).has_lost_nothing() { @has_lost_nothing() }
  claim if old @scanned.is_closed { @scanned.ahead.is_empty() and @is_drained() }

  spec was_whole = @has_lost_nothing()
  while @scenes.next(edit @scanned, @lexicon) is some(run) {
    invariant if was_whole { @has_lost_nothing() }

    spec tokens = run
    for index, token in take run {
      invariant lie_within(tokens[index..], @parted.filled_to, @scanned.taken_to)
      invariant if was_whole {
        @has_kept_parted()
          and @heard().is_split(@parted.filled_to, tokens[index..], @scanned.taken_to)
      }

      @parted.push(token)
      @pronounce()
    }
  }

  if @scanned.is_closed {
    @parted.close()
    @pronounce()
  }
}

// Does the same from the pronouncer on.
fn Feeder.pronounce(edit self) {
  claim @has_only_moved_tokens(old self) and @parted.filled_to == old @parted.filled_to
  claim if (old self).has_kept_parted() { @has_kept_parted() }
  claim if old @parted.is_closed { @is_drained() }

  spec was_whole = @has_kept_parted()
  loop {
    invariant if was_whole { @has_kept_parted() }

    spec before = @parted
    token = @pronouncer.next(edit @parted, @lexicon) else break
    proof if was_whole {
      merging_keeps_the_split(
        @heard(),
        before.taken_to,
        before.ahead,
        before.filled_to,
        taken_between(before, @parted).size,
        token,
      )
    }

    @sift(@names.pass(token, @lexicon))
  }

  if @parted.is_closed {
    @sift(@names.finish())
    @pronounced.close()
    @speak()
  }
}

// Does the same from the sieve on, for the tokens that the name finder has released.
fn Feeder.sift(edit self, take run: List<Token>) {
  proved require run.is_empty() or @names.held.is_empty()
  proved require lie_within(run, @pronounced.filled_to, @parted.taken_to)
  claim @has_only_moved_tokens(old self)
  claim if (old run).is_empty() { identical(self, old self) }
  claim if is_sifted(@heard(), old @pronounced, old @sieve)
      and @heard().is_split(old @sieve.taken_to, old run, @parted.taken_to) {
    is_sifted(@heard(), @pronounced, @sieve) and @sieve.taken_to == @parted.taken_to
  }

  spec tokens = run
  spec was_whole = is_sifted(@heard(), @pronounced, @sieve)
    and @heard().is_split(@sieve.taken_to, run, @parted.taken_to)
  for index, token in take run {
    invariant lie_within(tokens[index..], @pronounced.filled_to, @parted.taken_to)
    invariant if was_whole {
      is_sifted(@heard(), @pronounced, @sieve)
        and @heard().is_split(@sieve.taken_to, tokens[index..], @parted.taken_to)
    }

    if @sieve.pass(token) is some(kept) {
      prove if was_whole { @heard().goes_on_with(@pronounced.filled_to, kept) }
      @pronounced.push(kept)
      @speak()
    }
  }
}

// Does the same from the reader on.
fn Feeder.speak(edit self) {
  claim @has_only_moved_tokens(old self) and @pronounced.filled_to == old @pronounced.filled_to
  claim @pronounced.taken + @pronounced.ahead == old @pronounced.taken + old @pronounced.ahead
  claim if old @pronounced.is_closed { @pronounced.ahead.is_empty() }

  loop {
    spec before = @pronounced
    phrase = @reader.next(edit @pronounced, @lexicon) else break
    proof one_more_phrase(
      @cutter.phrases(),
      before.taken,
      phrase,
      taken_between(before, @pronounced),
    )
    @cutter.push(phrase)
  }
}
