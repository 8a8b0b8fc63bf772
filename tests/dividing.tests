// Tries the rule that the pieces are the same however the text was divided.

import random
import /src/pieces { Options, Pauses }
import ./helpers { read_all, read_parts }
import ./manuscripts { SmallSize, any_list, list, manuscript }

fn divided(text: Str, edit rng: random.Rng) -> List<Text> {
  var parts: List<Text> = [""]
  for c in text.chars {
    while rng.below(3) == 0 { parts.push("") }
    parts[parts.size - 1].push_char(c)
  }

  parts
}

test "the pieces are the same however the text is divided" (seed: Int, size: SmallSize) {
  text = manuscript(seed)
  var rng = random.new(seed)
  options = Options { max_piece_size: size }
  expect read_parts(divided(text, edit rng), list, options) == read_all(text, list, options)
}

test "so they are with any list and options" (
  seed: Int,
  max_piece_size: SmallSize,
  pauses: Pauses,
) {
  text = manuscript(seed)
  var rng = random.new(seed)
  entries = any_list(text, edit rng)
  options = Options { max_piece_size, each_line_is_paragraph: each(false, true), pauses }
  whole = read_all(text, entries, options)
  expect read_parts(divided(text, edit rng), entries, options) == whole
  expect read_parts(text.char_list().map(c => "{c}"), entries, options) == whole
}

test "a line break that's divided between calls is still one break" {
  options = Options { each_line_is_paragraph: each(false, true) }
  expect read_parts(["Dr.\r", "\nObi\r", "", "\n\r", "\nAda"], [], options)
    == read_all("Dr.\r\nObi\r\n\r\nAda", [], options)
}
