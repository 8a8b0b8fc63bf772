// Finds the author's titles wherever they're written. Another entry or a cue may have taken any of
// a title's words, so this pays no heed to which entries win.

part of lexicon

fn Lexicon.is_listed_title(self, written: Str) -> Bool {
  @may_be_title(written)
    and @entries.get(key_of(written)) is some(alike)
    and alike.any(entry => entry.role is :title and is_written_as(written, entry.written))
}

// Returns how far the titles reach that start in the window's next `count` tokens, which spell
// `written`. That's a position in the text, which is 0 if there's no such title.
fn Lexicon.reach_of_titles(self, window: Window, count: Size, written: Str) -> Size {
  claim if window.is_closed { succeeds }

  if @title_prefixes.is_empty() or is_inside_word(window, 0) { return 0 }
  if count == 1 and not window.at(0).is_cue() { return @reach_of_title(window, count, written) }

  parts = scanner.scan(written)
  var reach: Size = 0
  for index, part in parts {
    if index > 0 and part.is_suffix_of(parts[index - 1]) { continue }
    reach = max(reach, @reach_of_title(window, count, written[part.start..]))
  }

  reach
}

// The same, for the titles that begin with `start`, which is what those tokens end with. A title
// reaches to the end of its period.
fn Lexicon.reach_of_title(self, window: Window, count: Size, start: Str) -> Size {
  claim if window.is_closed { succeeds }

  if not @title_starts.has(start_of(start)) or not @may_be_title(start.trim_suffix(".")) {
    return 0
  }

  var written = with_plain_marks(start), offset = count, reach: Size = 0
  loop {
    goes_on = @title_prefixes.has(key_of(written))
    if (goes_on or written.ends_with(".")) and @is_listed_title(written.trim_suffix(".")) {
      reach = window.at(offset - 1).end
    }

    if not goes_on { return reach }
    next = neighbor(
      window,
      offset,
      self,
      (mark, spacing) => @title_prefixes.has(key_with(written, mark, spacing)),
    )
    token = window.at(next.offset)
    if token.kind is :edge { return reach }

    size = written.size
    extend(edit written, token, next.spacing)
    if @has_title_past(written, size) { reach = window.at(offset - 1).end }
    offset = next.offset + 1
  }
}

// Returns true if a phrase starts with a title of more than `size` bytes. It may end inside a
// token, as in "H.R.M's" or a cue.
fn Lexicon.has_title_past(self, phrase: Str, size: Size) -> Bool {
  scanner.scan(phrase).any(part => {
    written = phrase[..part.end]
    stem = written.cut_last('\'').0
    part.end > size
      and (@is_listed_title(written)
        or (is_ending(written[stem.size..]) and @is_listed_title(stem)))
  })
}
