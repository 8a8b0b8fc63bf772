// Compares the author's list, as it's heard in the pieces, with a plain model of NOTES.md's rules.

import random
import /src/lexicon { Pronunciation }
import /src/pieces { Options }
import ./helpers { highlights_of, read_all }

// There are few of them, so that entries overlap. None is read as anything but itself.
const words = ["ade", "Ade", "ADE", "ife", "Ife", "Adeife", "Dr"]

// `between` is what the text has before the word.
data Written { between: Text, word: Text }

const separators = [
  " ",
  " ",
  " ",
  "\n",
  "-",
  "-\n",
  "\u{2011}",
  "- ",
  "* *",
  " _",
  ", ",
  " “",
  "” ",
  ". ",
  ". ",
  "*. ",
  "\n\n",
]

// An entry's words are joined by spaces or hyphens, and each entry has a sound of its own.
data Entry { words: List<Written>, sound: Text, is_title: Bool }

fn spelled(phrase: [Written]) -> Text {
  phrase[0].word + phrase[1..].map(each => each.between + each.word).join("")
}

fn any_entries(edit rng: random.Rng) -> List<Entry> {
  var entries = List<Entry>()
  for index in 0..rng.below(16) {
    phrase = List.filled_by(1 + rng.below(3), _ => Written {
      between: if rng.below(4) == 0 { "-" } else { " " },
      word: words[rng.below(words.size)],
    })

    if entries.any(entry => spelled(entry.words) == spelled(phrase)) { continue }
    entries.push(Entry { words: phrase, sound: "<{index}>", is_title: rng.below(4) == 0 })
  }

  entries
}

fn is_capital(byte: u8) -> Bool { byte is 'A'..='Z' }

fn matches(entry: Entry, text: [Written]) -> Bool {
  if text.size < entry.words.size { return false }
  wanted = spelled(entry.words)
  found = spelled(text[..entry.words.size])
    .replace("*", "")
    .replace("_", "")
    .replace("\u{2011}", "-")
    .replace("-\n", "-")
    .replace("\n", " ")
  found.lower_ascii() == wanted.lower_ascii()
    and every i in 0..wanted.size { found[i] == wanted[i] or not is_capital(wanted[i]) }
}

// The longest wins, then the one with the most capitals, and then the first in the list.
fn best_match(entries: [Entry], text: [Written]) -> Entry? {
  var best: Entry? = none, best_merit = (0, 0)
  for entry in entries.filter(entry => matches(entry, text)) {
    merit = (entry.words.size, spelled(entry.words).bytes.count(is_capital))
    if merit > best_merit { (best, best_merit) = (entry, merit) }
  }

  best
}

// Returns true if these words are a title, or end with one, whichever entries win.
fn ends_with_title(entries: [Entry], text: [Written]) -> Bool {
  text[text.size - 1].word == "Dr" or any from in 0..text.size {
    entries.any(
      entry => entry.is_title
        and entry.words.size == text.size - from
        and matches(entry, text[from..])
    )
  }
}

fn expect_as_modeled(edit rng: random.Rng) {
  entries = any_entries(edit rng)
  text = List.filled_by(40, _ => Written {
    between: separators[rng.below(separators.size)],
    word: words[rng.below(words.size)],
  })

  list = entries.map(entry => Pronunciation {
    written: spelled(entry.words),
    spoken: entry.sound,
    role: if entry.is_title { :title } else { :word },
  })

  pieces = read_all(spelled(text), list, Options { max_piece_size: 1_000_000 })

  var expected = List<(Int, Text)>(), at = 0
  while at < text.size {
    start = spelled(text[..=at]).size - text[at].word.size
    found = best_match(entries, text[at..])
    count = found?.words.size else 1
    expected.push((start, found?.sound else text[at].word))

    // Any other period ends its sentence before a capital.
    if text.get(at + count) is some(next) and next.between is ". " | "*. " {
      next_start = spelled(text[..=at + count]).size - next.word.size
      expect pieces.any(piece => piece.end == next_start)
        == (is_capital(next.word[0]) and not ends_with_title(entries, text[..at + count]))
    }

    at += count
  }

  expect highlights_of(pieces)
      .map(word => (word.start, word.speech.trim_suffix(".").replace("Doctor", "Dr")))
    == expected
}

test "any list is heard where a plain search finds it, and its titles end no sentence" (seed: Int) {
  var rng = random.new(seed)
  for _ in 0..40 { expect_as_modeled(edit rng) }
}
