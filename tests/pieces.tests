// Tries what a piece holds, and when it comes out.

import /feeder { Feeder }
import /src/pieces { Options, Pauses, Piece, Word }
import ./helpers { read_all, said }

test "a piece has its words, its ranges and its pause" {
  expect read_all(" Ọba  ran.\nGo!") == [
    Piece {
      spoken: "Ọba ran.",
      start: 0,
      end: 13,
      ending: :sentence,
      pause_ms: 450,
      words: [
        Word { start: 1, end: 6, spoken_start: 0, spoken_end: 5 },
        Word { start: 8, end: 11, spoken_start: 6, spoken_end: 9 },
      ],
    },
    Piece {
      spoken: "Go!",
      start: 13,
      end: 16,
      ending: :end_of_text,
      pause_ms: 900,
      words: [Word { start: 13, end: 15, spoken_start: 0, spoken_end: 2 }],
    },
  ]
}

test "an empty text has no pieces, and one with no words has a silent one" {
  expect read_all("").is_empty()
  expect read_all(each(" \n\n", "?!.")).map(piece => (piece.spoken, piece.start, piece.end))
    == [("", 0, 3)]
}

test "a sentence is returned once the next one's first two words are whole" {
  var feeder = Feeder.new([], Options {})
  expect feeder.push("Rain fell. Nobody came").is_empty()
  expect feeder.push(" ").map(piece => piece.spoken) == ["Rain fell."]
}

test "the caller chooses the pauses, and what ends a paragraph" {
  options = Options { each_line_is_paragraph: true, pauses: Pauses { sentence: 1, paragraph: 2 } }
  expect read_all("Dawn\nIt rained. Hard.", options: options).map(piece => piece.pause_ms)
    == [2, 1, 2]
  expect said("Dawn\nIt rained.\n\nHard") == "Dawn It rained. | Hard"
}
