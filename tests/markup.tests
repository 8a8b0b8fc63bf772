// Compares the ranges to hide and the mistakes with a plain model, in manuscripts full of braces.

import random
import /src/pieces { Options, Piece, Range }
import /src/scanner
import ./helpers { read_all, read_by_char }
import ./manuscripts { SmallSize, any_list, cued_manuscript, list, manuscript }

data Markup { hidden: List<Range> = [], mistakes: List<Size> = [] }

// Returns what's inside the braces that a text starts with, if a cue could be there.
fn braced(text: Str, options: Options) -> Str? {
  (inside, rest) = (try text.strip_prefix("\{")).cut('}')
  if rest is none or inside.has('{') or inside.size + 2 > 1000 { return none }
  lines = inside.split('\n').list()
  if lines.size > 1 and options.each_line_is_paragraph { return none }
  for index in 1..lines.size - 1 {
    if lines[index].chars.all(c => c is ' ' | '\r' | '\u{ad}' | '*' | '#') { return none }
  }

  inside
}

fn is_pause(inside: Str) -> Bool {
  inside.words().list() is ["pause", digits]
    and inside.trim() == inside
    and digits.to_u64() is some(ms)
    and ms <= 60_000
}

// Returns the text up to its first brace, leaving out pause cues.
fn up_to_brace(text: Str, options: Options) -> Text {
  at = text.find('{') else return text
  inside = braced(text[at..], options) else return text[..at]
  if not is_pause(inside) { return text[..at] }
  text[..at] + up_to_brace(text[at + inside.size + 2..], options)
}

// Returns where each word, number and mark of a text is. "3rd" is one.
fn units(text: Str) -> List<Range> {
  var found = List<Range>(), follows_number = false
  for token in scanner.scan(text) {
    is_suffix = token.text == "s" or token.text.lower_ascii() is "st" | "nd" | "rd" | "th"
    if follows_number and token.gap is :touching and is_suffix {
      found[found.size - 1].end = token.end
    } else {
      found.push(Range { start: token.start, end: token.end })
    }

    follows_number = token.kind is :number
  }

  found
}

fn is_whole(before: Str, written: Str, after: Str) -> Bool {
  page = "{before}{written}{after}"
  (start, end) = (before.size, before.size + written.size)
  touched = units(page).filter(unit => unit.end > start and unit.start < end)
  last = touched.last() else return false
  ending = page[end..max(end, last.end)].replace("’", "'").replace("\u{ad}", "").lower_ascii()
  touched[0].start >= start and ending is "" | "'s" | "'d" | "'ll" | "'ve"
}

fn modeled(text: Str, options: Options) -> Markup {
  var markup = Markup {}, page = "", at = 0
  while at < text.size {
    if braced(text[at..], options) is some(inside) {
      end = at + inside.size + 2
      if is_pause(inside) {
        markup.hidden.push(Range { start: at, end })
        at = end
        continue
      }

      if inside.split('|').list() is [written, _]
          and is_whole(page, written, up_to_brace(text[end..], options)) {
        markup.hidden.push(Range { start: at, end: at + 1 })
        markup.hidden.push(Range { start: at + 1 + written.size, end })
        page.add(written)
        at = end
        continue
      }
    }

    (c, size) = text.bytes.decode_char(at) else panic("the text is UTF-8")
    if c is '{' | '}' { markup.mistakes.push(at) }
    page.push_char(c)
    at += size
  }

  markup
}

// Each piece lists only what's in it, and has both ends of a cue.
fn listed(text: Str, pieces: [Piece]) -> Markup {
  var markup = Markup {}
  for piece in pieces {
    expect piece.hidden.all(range => piece.start <= range.start < range.end <= piece.end)
    expect piece.mistakes.all(at => piece.start <= at < piece.end)
    expect piece.hidden.count(range => text[range.start] == '{')
      == piece.hidden.count(range => text[range.end - 1] == '}')
    markup.hidden.extend(piece.hidden)
    markup.mistakes.extend(piece.mistakes)
  }

  markup
}

test "the ranges hide exactly the markup of good cues, and every other brace is a mistake" (
  seed: Int,
  max_piece_size: SmallSize,
) {
  text = cued_manuscript(seed)
  options = Options { cues: true, max_piece_size, each_line_is_paragraph: each(false, true) }
  expect listed(text, read_all(text, list, options)) == modeled(text, options)
}

test "markup is never heard, and every letter outside it is, unless it's silenced" (
  seed: Int,
  max_piece_size: SmallSize,
) {
  text = cued_manuscript(seed)
  for piece in read_all(text, list, Options { cues: true, max_piece_size }) {
    expect piece.spoken.bytes.count(byte => byte is '{' | '}') <= piece.mistakes.size

    // The piece's source, with spaces for its markup and its silenced text.
    var plain: Text = text[piece.start..piece.end]
    for index, range in piece.hidden {
      is_silent = text[range.start] == '|' and text[range.start + 1..range.end - 1].is_blank()
      start = if is_silent { piece.hidden[index - 1].start } else { range.start }
      (from, to) = (start - piece.start, range.end - piece.start)
      plain = plain[..from] + " ".repeat(to - from) + plain[to..]
    }

    for word in ["pause", "goat", "|"] { expect piece.spoken.count(word) <= plain.count(word) }
    for at, byte in plain.bytes {
      if byte.is_letter() or byte.is_digit() {
        expect piece.words.count(word => word.start <= piece.start + at < word.end) == 1
      }
    }
  }
}

test "the pieces cover the text, and are the same if it comes a character at a time" (
  seed: Int,
  max_piece_size: SmallSize,
) {
  text = cued_manuscript(seed)
  var rng = random.new(seed)
  (entries, options) = (any_list(text, edit rng), Options { cues: true, max_piece_size })
  pieces = read_all(text, entries, options)
  expect pieces.map(piece => text[piece.start..piece.end]).join("") == text
  expect read_by_char(text, entries, options) == pieces
  _ = listed(text, pieces)
}

test "a text with no braces is read the same with cues on" (seed: Int, max_piece_size: SmallSize) {
  text = manuscript(seed)
  expect read_all(text, list, Options { cues: true, max_piece_size })
    == read_all(text, list, Options { max_piece_size })
}
