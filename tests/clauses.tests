// Tries where a long sentence is divided.

import /src/pieces { Options, PieceSize }
import ./helpers { read_all, said }

fn divided(text: Str, size: PieceSize) -> Text { said(text, [], Options { max_piece_size: size }) }

test divided {
  "Go. Rain fell, and we ran.", 22             => "Go. | Rain fell, and we ran."
  "Go. Rain fell, and we ran.", 21             => "Go. | Rain fell, | and we ran."
  "Rain fell; we ran, we hid, we slept.", 30   => "Rain fell; | we ran, we hid, we slept."
  "Rain fell, we ran, we hid, we slept.", 30   => "Rain fell, we ran, we hid, | we slept."
  "Rain fell—we ran all the way home.", 30     => "Rain fell— | we ran all the way home."
  "Oh, we ran home because the rain fell.", 30 => "Oh, we ran home | because the rain fell."
  "Oh, we ran all the long way home.", 30      => "Oh, | we ran all the long way home."
  `"We ran home," the old man told us.`, 30    => `"We ran home," | the old man told us.`
  "We all ran to Dr. J. Okafor's house.", 28   => "We all ran to | Doctor J Okafor's house."
  "An Oluwatobiloba ran", 5                    => "An | Oluwatobiloba | ran"
}

test "a clause gets a longer pause than a cut between words" {
  pieces = read_all("Rain fell, we all ran home. Go", [], Options { max_piece_size: 12 })
  expect pieces.map(piece => (piece.ending, piece.pause_ms))
    == [(:clause, 200), (:breath, 50), (:sentence, 450), (:end_of_text, 900)]
}
