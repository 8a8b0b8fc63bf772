// The author's pronunciation list. It's applied before any built-in rule sees the text.

part overlaps

import unicode
import ./keys {
  Spacing, endings, extend, is_ending, is_written_as, key_of, key_with, phrase_of, prefixes_of,
  spacing_of, spelling_of, start_of, with_plain_marks,
}
import ./matches { entry_for_word, is_inside_word, neighbor }
import ./ornaments
import ./scanner
import ./titles
import ./tokens { Role, Token, Window, lie_within }
import ./unpacking { as_written }

// How the author wants a word, a phrase, a number or a sign to be said. A small letter in `written`
// also matches its capital, but a capital only matches itself.
pub data Pronunciation { written: Text, spoken: Text, role: Role = :word }

// Each case holds the entry's index in the list.
pub type BadPronunciation =
  // Nothing is written, or nothing is spoken.
  | blank(Size)
  // An earlier entry says something else for the same text.
  | conflicting(Size)

BadPronunciation is Shown {
  fn text(self) -> Text {
    match self {
      :blank(index) => "pronunciation {index + 1} is blank"
      :conflicting(index) => "pronunciation {index + 1} contradicts an earlier one"
    }
  }
}

pub type Lexicon {
  // By the keys of their text.
  entries: Map<Text, List<Pronunciation>> = Map(),
  // The keys that another token could extend.
  prefixes: Set<Text> = Set(),
  // Those that another token of a listed title could, or its period.
  title_prefixes: Set<Text> = Set(),
  // What the listed titles start with, which rules most words out without making a key.
  title_starts: Set<Char> = Set(),
  // The most characters in a title, whether built in or listed.
  max_title_length: Size = titles.max_size,
}
  claim every key, alike in @entries {
    every entry in alike { key_of(entry.written) == key }
  }

pub spec fn Lexicon.has(self, entry: Pronunciation) -> Bool {
  @entries.get(key_of(entry.written)) is some(alike) and alike.has(entry)
}

pub fn Lexicon.new(list: [Pronunciation]) -> Lexicon fails BadPronunciation {
  // No entry is lost.
  claim if succeeds {
    every entry in list { result.has(tidied(entry)) }
  }

  var lexicon = Lexicon {}
  for index, entry in list {
    invariant every earlier in list[..index] { lexicon.has(tidied(earlier)) }

    tidy = tidied(entry)
    if tidy.written.is_empty() or tidy.spoken.is_empty() { fail :blank(index) }
    lexicon.prefixes.extend(prefixes_of(tidy.written))
    if tidy.role is :title {
      lexicon.title_starts.add(start_of(tidy.written))
      lexicon.title_prefixes.extend(prefixes_of("{tidy.written}."))
      lexicon.max_title_length = max(lexicon.max_title_length, tidy.written.char_count())
    }

    edit alike = lexicon.entries.get_or_insert(key_of(tidy.written), [])
    if alike.any(other => other.written == tidy.written and other != tidy) {
      fail :conflicting(index)
    }

    alike.push_unique(tidy)
  }

  lexicon
}

pub fn Lexicon.is_empty(self) -> Bool { @entries.is_empty() }

// Returns an entry in the form that the text is compared with.
fn tidied(entry: Pronunciation) -> Pronunciation {
  // A title matches with its period or without.
  source = if entry.role is :title {
    unicode.trim(entry.written).trim_suffix(".")
  } else {
    entry.written[..]
  }

  written = phrase_of(scanner.scan(source)).replace("\n", " ")
  Pronunciation { ..entry, written, spoken: unicode.trim(entry.spoken) }
}

// Returns the entry for exactly this text. If several match, the one with the most capitals wins.
pub fn Lexicon.find(self, written: Str) -> Pronunciation? {
  claim if result is some(entry) { @has(entry) and is_entry_for(entry, written) }
  claim every other: Pronunciation {
    if @has(other) and is_entry_for(other, written) {
      result is some(entry) and capitals(entry.written) >= capitals(other.written)
    }
  }

  alike = try @entries.get(key_of(written))
  alike
    .filter(entry => is_written_as(written, entry.written))
    .max_by(entry => capitals(entry.written))
}

pub spec fn is_entry_for(entry: Pronunciation, written: Str) -> Bool {
  key_of(entry.written) == key_of(written) and is_written_as(written, entry.written)
}

fn capitals(text: Str) -> Int { text.char_list().count(c => unicode.is_upper(c)) }

// Like `find`, but an entry for "Ada" also gives one for "Ada's".
pub fn Lexicon.find_with_ending(self, written: Str) -> Pronunciation? {
  claim if @find(written) is some(entry) { result == entry }

  if @find(written) is some(entry) { return entry }
  (stem, rest) = written.cut_last('\'')
  ending = "'{(try rest).lower_ascii()}"
  if not endings.has(ending) { return none }
  entry = try @find(stem)
  Pronunciation { written, spoken: entry.spoken + ending }
}

// Returns true for a mark of emphasis that the author hasn't pronounced.
pub fn Lexicon.is_emphasis(self, token: Token) -> Bool {
  ornaments.is_emphasis(token) and not token.is_cue() and not @entries.has(token.text)
}

// Returns true if an entry starts with `written` and goes on after it.
pub fn Lexicon.has_longer_entry(self, written: Str) -> Bool { @prefixes.has(key_of(written)) }

// Returns true if an entry starts with `written` and then this token.
pub fn Lexicon.expects(self, written: Str, token: Token, spacing: Spacing) -> Bool {
  key = key_with(written, token, spacing)
  @entries.has(key) or @prefixes.has(key)
}

const max_char_size = 4

// Every part of a cue may be tried, so one that's too long is refused without being read.
fn Lexicon.may_be_title(self, word: Str) -> Bool { word.size <= @max_title_length * max_char_size }

// With no period, a listed title is one only if its entry wins.
fn Lexicon.is_title(self, word: Str) -> Bool {
  @may_be_title(word) and (titles.in_full(word) is not none or @find(word)?.role == some(:title))
}

// Returns true if a phrase ends with a title, which may itself have several tokens.
fn Lexicon.ends_with_title(self, phrase: Str) -> Bool {
  scanner.scan(phrase).any(token => @is_title(phrase[token.start..]))
}

// If the token at `offset` is a period that touches what's before it, returns where that ends.
fn Lexicon.period_end(self, window: Window, offset: Size) -> Size? {
  claim if window.is_closed { succeeds }
  claim if succeeds and window.holds(offset) and result is some(end) {
    offset < end and window.holds(end)
  }

  claim if succeeds
      and window.holds(offset)
      and window.ahead.get(offset) is some(period)
      and period.gap is :touching
      and period.text == "." {
    result == offset + 1
  }

  next = neighbor(window, offset, self, (_, _) => false)
  if next.spacing is :touching and window.at(next.offset).text == "." {
    next.offset + 1
  } else {
    none
  }
}

// `size` is the number of its tokens, with its period if it has one.
data Title { size: Size, has_period: Bool }

// Returns a title if the next `count` tokens, which spell `written`, end with one. A title is still
// one when the author only gave its sound, or made it the end of a phrase. Any period before
// `titled_to` is a listed title's.
fn Lexicon.title(
  self,
  window: Window,
  count: Size,
  written: Str,
  role: Role,
  titled_to: Size,
) -> Title? {
  claim if window.is_closed { succeeds }
  claim if succeeds and window.holds(count) and result is some(title) {
    count <= title.size and window.holds(title.size)
  }

  claim if succeeds
      and count == 1
      and titles.in_full(written) is not none
      and window.ahead is [_, period, ..]
      and period.gap is :touching
      and period.text == "."
      and not period.is_cue() {
    result is some(title) and title.size == 2 and title.has_period
  }

  // A cue is one token, though it may be a phrase.
  is_built_in = titles.in_full(written) is not none
  is_cued_phrase = window.at(0).is_cue() and not is_built_in
  written_to = window.at(count - 1).end
  if (count > 1 or is_cued_phrase)
      and written.strip_suffix(".") is some(stem)
      and ((written_to <= titled_to and not stem.is_empty()) or @ends_with_title(stem)) {
    return Title { size: count, has_period: true }
  }

  is_title = role is :title
    or is_built_in
    or (count > 1 and @ends_with_title(written) and not is_inside_word(window, count - 1))
    or (is_cued_phrase
      and @ends_with_title(written)
      and not (as_written(window.at(0)) is [.., before, last] and last.is_suffix_of(before)))
  if not is_title and written_to >= titled_to { return none }
  end = @period_end(window, count) else {
    return if is_title { Title { size: count, has_period: false } } else { none }
  }

  // A period that's a cue has to be heard, so the title doesn't take it in.
  Title { size: if window.at(end - 1).is_cue() { count } else { end }, has_period: true }
}

// Takes the next token from the window, unless that needs more text. The tokens of an entry come
// out as one, which carries what the author wants said. So do a title and its period. The
// caller keeps `titled_to`, which is how far the listed titles reach that have started so far.
pub fn Lexicon.next(self, edit window: Window, edit titled_to: Size) -> Token? {
  claim if result is some(token) {
    tokens.took(old window, window, token.start, token.end)
  } else {
    identical(window, old window)
  }

  claim if result is some(token) {
    token.gap == (old window).ahead[0].gap
      and if token.kind is :mark {
        tokens.taken_between(old window, window) is [only] and only.kind is :mark
      }
  }

  // A word that has an entry gets the entry's sound, unless it starts a longer entry.
  claim if result is some(token) and entry_for_word(old window, self) is some(entry) {
    token.said == entry.spoken or (token.said is not none and token.end > (old window).ahead[0].end)
  }

  // A built-in title and its period are a title, unless an entry takes them both in.
  claim if result is some(token)
      and (old window).ahead is [word, period, ..]
      and titles.in_full(word.text) is not none
      and period.gap is :touching
      and period.text == "." {
    (token.role is :title and (token.end == period.end or period.is_cue()))
      or (token.said is not none and token.end >= period.end)
  }

  // Once the text has ended, no token is left waiting.
  claim window.is_closed == old window.is_closed
  claim if window.is_closed and result is none { window.ahead.is_empty() }

  var token = try window.ahead.first()
  found = matches.at_start(window, self) catch _ { return none }
  matched = found?.count else 1
  if matched > 1 and found is some(phrase) { token.text = phrase.written }

  role = found?.entry.role else :word
  reach = max(titled_to, @reach_of_titles(window, matched, token.text)) catch _ { return none }
  title = @title(window, matched, token.text, role, reach) catch _ { return none }
  titled_to = reach
  count = title?.size else matched
  if count > matched { token.text.push('.') }
  if count > 1 {
    (token.kind, token.end) = (:word, window.ahead[count - 1].end)
  }

  token.said = found?.entry.spoken
  has_period = title?.has_period else false
  token.role = if has_period { :title } else if role is :month { :month } else { :word }
  token.is_bare_title = title is not none and not has_period
  window.advance(count)
  token
}

// Returns what was written for an entry or a cue, with each title in it marked and merged as it
// would have been alone. Each part has the author's sound.
pub fn Lexicon.with_titles_marked(self, token: Token) -> List<Token> {
  if token.is_cue() and token.kind is :mark { return [token] }

  written = spelling_of(token)
  var parts = List<Token>()
  for part in as_written(Token { ..token, text: written }) {
    parts.push(Token { ..part, said: token.said })

    first = parts.find_where(other => {
      stem = written[other.start..part.end].trim_suffix(".")
      @is_title(stem) or (part.text == "." and @is_listed_title(stem))
    }) else continue

    parts.truncate(first + 1)
    edit title = parts[first]
    title.text = written[title.start..part.end]
    title.is_bare_title = part.text != "."
    title.role = if title.is_bare_title { :word } else { :title }
  }

  parts
}
