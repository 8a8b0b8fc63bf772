// Tries the rule that the pieces are the same however the text was divided.

import random
import /src/pieces { Options, Pauses, Range }
import ./helpers { entry, outline, read_all, read_by_char, read_parts }
import ./manuscripts { SmallSize, any_list, list, manuscript }

fn divided(text: Str, edit rng: random.Rng) -> List<Text> {
  var parts: List<Text> = [""]
  for c in text.chars {
    while rng.below(3) == 0 { parts.push("") }
    parts[parts.size - 1].push_char(c)
  }

  parts
}

test "the pieces are the same however the text is divided" (seed: Int, size: SmallSize) {
  text = manuscript(seed)
  var rng = random.new(seed)
  options = Options { max_piece_size: size }
  expect read_parts(divided(text, edit rng), list, options) == read_all(text, list, options)
}

test "so they are with any list and options" (
  seed: Int,
  max_piece_size: SmallSize,
  pauses: Pauses,
) {
  text = manuscript(seed)
  var rng = random.new(seed)
  entries = any_list(text, edit rng)
  options = Options { max_piece_size, each_line_is_paragraph: each(false, true), pauses }
  whole = read_all(text, entries, options)
  expect read_parts(divided(text, edit rng), entries, options) == whole
  expect read_by_char(text, entries, options) == whole
}

test "a line break that's divided between calls is still one break" {
  options = Options { each_line_is_paragraph: each(false, true) }
  expect read_parts(["Dr.\r", "\nObi\r", "", "\n\r", "\nAda"], [], options)
    == read_all("Dr.\r\nObi\r\n\r\nAda", [], options)
}

test "a wrapped title, a pause, a join and a sum are read the same a character at a time" {
  text = "Go. Ask Oba\u{2011}\nElect. Eze.\{pause 600} Pay ₦1¼m."
  titles = [entry("Oba-Elect.", "oh-BAH elect", :title)]
  options = Options { cues: true, min_piece_size: 20 }
  expect outline(text, titles, options) == [
    "0..38 sentence 600: Go. Ask oh-BAH elect Eze.",
    "38..50 end_of_text 900: Pay one and a quarter million naira.",
  ]

  whole = read_all(text, titles, options)
  expect whole.map(piece => piece.hidden) == [[Range { start: 26, end: 37 }], []]
  expect read_by_char(text, titles, options) == whole
}
