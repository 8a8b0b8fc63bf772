// Tries the cue that asks for a pause.

import /feeder { Feeder }
import /src/pieces { Options }
import ./helpers { cued, entry, hidden, mistakes, outline, read_all, said, with_cues }

test "a pause ends its piece, even after a title" {
  text = `“Yes, Prof.” {pause 450} She sat. Wait—{pause 800}no.`
  expect outline(text, options: with_cues) == [
    "0..29 cue 450: “Yes, Professor”",
    "29..38 sentence 450: She sat.",
    "38..56 cue 800: Wait—",
    "56..59 end_of_text 900: no.",
  ]
  expect hidden(text) == ["17..28", "", "45..56", ""]
}

test "an ending that's there anyway is kept, with the longest pause" {
  text = "He left. \{pause 100}\{pause 200} She came.\n\n\{pause 3000}\n\nDawn.\n* * * \{pause 500}\nNoon."
  expect outline(text, options: with_cues) == [
    "0..32 sentence 450: He left.",
    "32..57 paragraph 3000: She came.",
    "57..81 scene 1800: Dawn.",
    "81..86 end_of_text 900: Noon.",
  ]
  expect hidden(text) == ["9..20 20..31", "43..55", "69..80", ""]
}

test "a pause inside an amount or a phrase moves to its end" {
  text = `He paid ₦2.{pause 300}50 to the mama {pause 600} put today.`
  expect outline(text, [entry("mama put", "food seller")], with_cues) == [
    "0..27 cue 300: He paid two naira fifty kobo",
    "27..55 cue 600: to the food seller",
    "55..61 end_of_text 900: today.",
  ]
}

fn paused(text: Str) -> Text {
  read_all(text, options: with_cues)
    .map(piece => "{piece.spoken}<{piece.ending.name} {piece.pause_ms}>")
    .join("")
    .trim_suffix("<end_of_text 900>")
}

test paused {
  `a {pause 0} b`                      => "a<cue 0>b"
  `a {pause 60000} b`                  => "a<cue 60000>b"
  "a \{pause\t\u{a0}\n007} b"          => "a<cue 7>b"
  `a {pause 9}{pause 30} {pause 2} b`  => "a<cue 30>b"
  `Ade{pause 5}bayo, {pause 7}Dr. Obi` => "Adebayo,<cue 7>Doctor Obi"
  `Dr{pause 5}. Obi`                   => "Doctor<cue 5>Obi"
  `Mr {pause 5} and Mrs Obi`           => "Mister<cue 5>and Missus Obi"
  `the 3{pause 5}rd day`               => "the third<cue 5>day"
  `Well... {pause 5} No`               => "Well...<trailing_off 700>No"
  `Go. {pause 2000}`                   => "Go.<end_of_text 2000>"
  `{pause 5} Go`                       => "<cue 5>Go"
  "\{pause 5}\n\n# Go"                 => "<cue 5>Go"
  `{pause 2000}`                       => "<end_of_text 2000>"
  "a\n\{pause 5}\nb"                   => "a<cue 5>b"
  "a\r\{pause 5}\nb"                   => "a<cue 5>b"
  "a\n\{pause 5}\n\nb"                 => "a<paragraph 900>b"
  "a\n\{pause 5}* \{pause 2000}*\nb"   => "a<scene 2000>b"
}

test "closing punctuation that touches the cue stays before the pause" {
  (text, expected) = each(
    (`“Wait{pause 5},” he said`, "“Wait,”<cue 5>he said"),
    (`"Wait{pause 5}," he said`, `"Wait,"<cue 5>he said`),
    (`"Wait {pause 5}" he said`, `"Wait "<cue 5>he said`),
    (`(*Wait{pause 5}*); go`, "(Wait);<cue 5>go"),
    (`Wait {pause 5}, go`, "Wait ,<cue 5>go"),
    (`Wait{pause 5} , go`, "Wait<cue 5>, go"),
    (`Wait{pause 600}?! Go`, "Wait?!<sentence 600>Go"),
    (`Wait{pause 800}... Go`, "Wait...<trailing_off 800>Go"),
    (`Wait {pause 800}… Go`, "Wait …<trailing_off 800>Go"),
    (`Wait {pause 5}…go`, "Wait<cue 5>…go"),
    (`Wait{pause 5}—go`, "Wait—<cue 5>go"),
    (`Wait {pause 5}—go`, "Wait<cue 5>—go"),
    (`Say {pause 5}"go"`, `Say<cue 5>"go"`),
    (`Say—{pause 5}“go”`, "Say—<cue 5>“go”"),
    (`Say{pause 5}(go)`, "Say<cue 5>(go)"),
    (`So {pause 5}’tis`, "So<cue 5>’tis"),
  )
  expect paused(text) == expected
}

test "anything else that starts like a pause is a mistake" {
  inside = each(
    "pause",
    "pause ",
    "pause5",
    "pause 5 ",
    " pause 5",
    "Pause 5",
    "pause 5 5",
    "pause 60001",
    "pause -5",
    "pause +5",
    "pause 1,500",
    "pause 1.5",
    "pause 5ms",
    "pause ５",
    "pause\n\n5",
    "pause 99999999999999999999999",
    "",
  )
  text = "a \{{inside}} b"
  expect outline(text, options: with_cues) == outline(text)
  expect mistakes(text) == [2, 3 + inside.size]
}

test "a cue has at most 1,000 bytes" {
  expect cued("a \{pause{" ".repeat(992)}5} b") == "a | b"
  expect mistakes("a \{pause{" ".repeat(993)}5} b") == [2, 1002]
}

test "a cue crosses no line if each is a paragraph" {
  options = Options { cues: true, each_line_is_paragraph: true }
  expect said("a \{pause\n5} b", options: options) == `a {pause | five} b`
}

test "a brace holds the text back only while it may be a cue" {
  var feeder = Feeder.new([], with_cues)
  expect feeder.push("Rain \{fell. Nobody came. ").is_empty()
  expect feeder.push(each("\n\nIt was ", "It was. ".repeat(125))).size >= 2
}
