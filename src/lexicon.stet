// The author's pronunciation list, checked and kept by its keys.

import unicode
import ./keys {
  Spacing, endings, is_written_as, key_of, key_with, phrase_of, prefixes_of, start_of,
}
import ./ornaments
import ./scanner
import ./titles
import ./tokens { Role, Token }

// How the author wants a word, a phrase, a number or a sign to be said. A small letter in `written`
// also matches its capital, but a capital only matches itself.
pub data Pronunciation { written: Text, spoken: Text, role: Role = :word }

// Each case holds the entry's index in the list.
pub type BadPronunciation =
  // Nothing is written, or nothing is spoken.
  | blank(Size)
  // An earlier entry says something else for the same text.
  | conflicting(Size)

BadPronunciation is Shown {
  fn text(self) -> Text {
    match self {
      :blank(index) => "pronunciation {index + 1} is blank"
      :conflicting(index) => "pronunciation {index + 1} contradicts an earlier one"
    }
  }
}

pub type Lexicon {
  // By the keys of their text.
  entries: Map<Text, List<Pronunciation>> = Map(),
  // The keys that another token could extend.
  prefixes: Set<Text> = Set(),
  // Those that another token of a listed title could, or its period.
  pub readonly title_prefixes: Set<Text> = Set(),
  // What the listed titles start with, which rules most words out without making a key.
  pub readonly title_starts: Set<Char> = Set(),
  // The most characters in a title, whether built in or listed.
  pub readonly max_title_length: Size = titles.max_size,
}
  claim every key, alike in @entries {
    every entry in alike { key_of(entry.written) == key }
  }

pub spec fn Lexicon.has(self, entry: Pronunciation) -> Bool {
  @entries.get(key_of(entry.written)) is some(alike) and alike.has(entry)
}

pub fn Lexicon.new(list: [Pronunciation]) -> Lexicon fails BadPronunciation {
  // No entry is lost.
  claim if succeeds {
    every entry in list { result.has(tidied(entry)) }
  }

  var lexicon = Lexicon {}
  for index, entry in list {
    invariant every earlier in list[..index] { lexicon.has(tidied(earlier)) }

    tidy = tidied(entry)
    if tidy.written.is_empty() or tidy.spoken.is_empty() { fail :blank(index) }
    lexicon.prefixes.extend(prefixes_of(tidy.written))
    if tidy.role is :title {
      lexicon.title_starts.add(start_of(tidy.written))
      lexicon.title_prefixes.extend(prefixes_of("{tidy.written}."))
      lexicon.max_title_length = max(lexicon.max_title_length, tidy.written.char_count())
    }

    edit alike = lexicon.entries.get_or_insert(key_of(tidy.written), [])
    if alike.any(other => other.written == tidy.written and other != tidy) {
      fail :conflicting(index)
    }

    alike.push_unique(tidy)
  }

  lexicon
}

pub fn Lexicon.is_empty(self) -> Bool { @entries.is_empty() }

// Returns an entry in the form that the text is compared with.
fn tidied(entry: Pronunciation) -> Pronunciation {
  // A title matches with its period or without.
  source = if entry.role is :title {
    unicode.trim(entry.written).trim_suffix(".")
  } else {
    entry.written[..]
  }

  written = phrase_of(scanner.scan(source)).replace("\n", " ")
  Pronunciation { ..entry, written, spoken: unicode.trim(entry.spoken) }
}

// Returns the entry for exactly this text. If several match, the one with the most capitals wins.
pub fn Lexicon.find(self, written: Str) -> Pronunciation? {
  claim if result is some(entry) { @has(entry) and is_entry_for(entry, written) }
  claim every other: Pronunciation {
    if @has(other) and is_entry_for(other, written) {
      result is some(entry) and capitals(entry.written) >= capitals(other.written)
    }
  }

  alike = try @entries.get(key_of(written))
  alike
    .filter(entry => is_written_as(written, entry.written))
    .max_by(entry => capitals(entry.written))
}

pub spec fn is_entry_for(entry: Pronunciation, written: Str) -> Bool {
  key_of(entry.written) == key_of(written) and is_written_as(written, entry.written)
}

fn capitals(text: Str) -> Int { text.chars.filter(c => unicode.is_upper(c)).size }

// Like `find`, but an entry for "Ada" also gives one for "Ada's".
pub fn Lexicon.find_with_ending(self, written: Str) -> Pronunciation? {
  claim if @find(written) is some(entry) { result == entry }

  if @find(written) is some(entry) { return entry }
  (stem, rest) = written.cut_last('\'')
  ending = "'{(try rest).lower_ascii()}"
  if not endings.has(ending) { return none }
  entry = try @find(stem)
  Pronunciation { written, spoken: entry.spoken + ending }
}

// Returns true if this text is listed as a title, whether or not that's the entry that wins.
pub fn Lexicon.has_title_entry(self, written: Str) -> Bool {
  @entries.get(key_of(written)) is some(alike)
    and alike.any(entry => entry.role is :title and is_written_as(written, entry.written))
}

// Returns true for a mark of emphasis that the author hasn't pronounced.
pub fn Lexicon.is_emphasis(self, token: Token) -> Bool {
  ornaments.is_emphasis(token) and not token.is_cue() and not @entries.has(token.text)
}

// Returns true if an entry starts with `written` and goes on after it.
pub fn Lexicon.has_longer_entry(self, written: Str) -> Bool {
  not @prefixes.is_empty() and @prefixes.has(key_of(written))
}

// Returns true if an entry starts with `written` and then this token.
pub fn Lexicon.expects(self, written: Str, token: Token, spacing: Spacing) -> Bool {
  key = key_with(written, token, spacing)
  @entries.has(key) or @prefixes.has(key)
}
