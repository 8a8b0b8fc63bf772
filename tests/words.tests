// Tries the rule that no word is lost or said twice, and that a number keeps its value.

import random
import /src/pieces { Options }
import ./helpers { Highlight, highlights_of, read_all, said }
import ./manuscripts { SmallSize, fragments, list }

test "each plain word is said once, in order, and highlighted exactly" (
  seed: Int,
  size: SmallSize,
) {
  var rng = random.new(seed), text = "", expected = List<Highlight>()
  for letter in "abcdefghijklmnopqrstuvwxyz".chars {
    for _ in 0..rng.below(5) { text.add(fragments[rng.below(fragments.size)]) }
    word = "{if rng.below(2) == 0 { "z" } else { "Z" }}q{letter}"
    text.add(" {word} ")
    expected.push(Highlight { start: text.size - 4, end: text.size - 1, speech: word })
  }

  pieces = read_all(text, list, Options { max_piece_size: size })
  expect pieces.sum(piece => piece.spoken.lower_ascii().count("zq")) == expected.size
  expect highlights_of(pieces).filter(word => word.speech.lower_ascii().contains("zq")) == expected
}

test "a number is said once, and with its value, between any two fragments" {
  (written, readings) = each(
    // "2,746s"
    ("2,746", ["two thousand seven hundred and forty-six", "twenty-seven forty-sixes"]),
    (
      "746.88",
      [
        "seven hundred and forty-six point eight eight",
        "seven hundred and forty-six naira eighty-eight kobo",
      ],
    ),
    ("746", ["seven hundred and forty-six", "seven four six"]),
  )
  space = each(" ", "")

  // A digit, or a period or comma that touches the number, could make it part of another.
  others = fragments.filter(
    fragment => space == " " or not fragment.bytes.any(byte => byte.is_digit() or byte == '.')
  )
  for before in others {
    for after in others {
      speech = said("{before}{space}{written}{space}{after} Obi came.", list)
      expect readings.sum(reading => speech.count(reading)) == 1
    }
  }
}
