// Tries what all cues share: the option, and the braces that are mistakes.

import /src/pieces { Options }
import ./helpers { outline, read_all, with_cues }

test "a stray brace is read as it is with cues off, and its piece lists it" {
  text = `He { left. She} came. Dawn.`
  expect outline(text, options: with_cues) == outline(text)
  expect read_all(text, options: with_cues).map(piece => piece.mistakes) == [[3], [14], []]
  expect read_all(text).all(piece => piece.mistakes.is_empty())
}
