// Tries the joining of a short piece to the next, on examples.

import /feeder { Feeder }
import /src/pieces { Options, Word }
import ./helpers { hidden, outline, read_all, said }

fn at_least(min_piece_size: Size, cues: Bool = false) -> Options {
  Options { min_piece_size, cues }
}

test "short pieces are joined until they're long enough" {
  text = "No. She ran. The gate was already locked. He waited for her there."
  expect outline(text, options: at_least(20)) == [
    "0..42 sentence 450: No. She ran. The gate was already locked.",
    "42..66 end_of_text 900: He waited for her there.",
  ]
  expect said(text, options: at_least(0))
    == "No. | She ran. | The gate was already locked. | He waited for her there."
  expect Options {} == at_least(0)
}

test "a piece of exactly the least size is long enough, and the last stays short" {
  text = "She ran home. He stayed. It rained."
  expect outline(text, options: at_least(13))
    == ["0..14 sentence 450: She ran home.", "14..35 end_of_text 900: He stayed. It rained."]
  expect outline(text, options: at_least(14))
    == ["0..25 sentence 450: She ran home. He stayed.", "25..35 end_of_text 900: It rained."]
}

test "it's the speech that's measured, and the highlights move with it" {
  text = "Pay ₦2,500. Go. Bring ₦5 back."
  expect outline(text, options: at_least(20)) == [
    "0..14 sentence 450: Pay two thousand five hundred naira.",
    "14..34 end_of_text 900: Go. Bring five naira back.",
  ]
  expect read_all(text, options: at_least(20))[1].words[2]
    == Word { start: 24, end: 28, spoken_start: 10, spoken_end: 20 }
}

test "a joined piece has the second's ending and pause" {
  expect outline("Well... He left... She never knew why.", options: at_least(12))
    == ["0..19 trailing_off 700: Well... He left...", "19..38 end_of_text 900: She never knew why."]
  expect outline("Well... He left. She knew.", options: at_least(12))[0]
    == "0..17 sentence 450: Well... He left."
}

test "a pause cue keeps a piece apart, and a joined one has the markup of both" {
  (text, options) = (`No.{pause 0} Go{[1]|}. {Ade|ah-DEH} came home }at last.`, at_least(20, true))
  expect outline(text, options: options)
    == ["0..13 sentence 450: No.", "13..55 end_of_text 900: Go. ah-DEH came home }at last."]
  expect hidden(text, options) == ["3..12", "15..16 19..21 23..24 27..35"]
  expect read_all(text, options: options).map(piece => piece.mistakes) == [[], [46]]
}

fn joined(text: Str) -> Text { said(text, options: at_least(20, true)) }

test joined {
  `No. Go{pause 0} on. Run.` => "No. Go | on. Run."
  `No{pause 0}. Go.`         => "No. | Go."
  `No. {pause 0}Go.`         => "No. | Go."
  `{pause 0} No. Go.`        => " | No. Go."
  `No. {pause x} Go.`        => `No. {pause x} Go.`
  "No. Go.\n\nRun. Hide."    => "No. Go. | Run. Hide."
  "No.\n* * *\nRun."         => "No. | Run."
  "?!\n\nRun."               => " | Run."
  "?! Run."                  => "Run."
  "No. ?! Run."              => "No. ?! Run."
  "No. (?!) Run."            => "No. Run."
  ""                         => ""
}

test "a break keeps its pause, however short the piece before it" {
  options = Options { min_piece_size: 20, each_line_is_paragraph: true }
  expect outline("One\nNo. Go.\n***\nEnd", options: options)
    == ["0..4 paragraph 900: One", "4..16 scene 1800: No. Go.", "16..19 end_of_text 900: End"]
}

test "a join is never longer than the reader asked for" {
  (max_piece_size, expected) = each(
    (17, "No. She ran home. | Go. Now."),
    (16, "No. | She ran home. | Go. Now."),
    (7, "No. | She ran | home. | Go. | Now."),
  )
  options = Options { min_piece_size: 10, max_piece_size }
  expect said("No. She ran home. Go. Now.", options: options) == expected
}

test "a piece that says nothing is joined even to a word that's too long" {
  options = Options { min_piece_size: 20, max_piece_size: 5 }
  expect outline("“Adebayo!” No.", options: options)
    == ["0..15 sentence 450: Adebayo", "15..18 end_of_text 900: No."]
}

test "a short piece waits for the next, and no longer" {
  var feeder = Feeder.new([], at_least(20))
  expect feeder.push("No. The gate was already locked. He waited").is_empty()
  expect feeder.push(" ").map(piece => piece.spoken) == ["No. The gate was already locked."]
}

test "one that can't be joined to any next piece doesn't wait" {
  var feeder = Feeder.new([], at_least(20, true))
  expect feeder.push(each("No.\n\nHe waited there ", `No.{pause 0} He waited there `))
      .map(piece => piece.spoken)
    == ["No."]
}
