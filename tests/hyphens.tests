// Tries the rule that an entry is heard however its lines are wrapped and its hyphens are typed.

import /src/pieces { Word }
import ./helpers { entry, read_all, said }

const names = [entry("Ade-Bello", "ah-DAY BEH-loh"), entry("Ade", "AH-day")]

test "a hyphenated name is heard where a line wraps at its hyphen, or that's non-breaking" {
  expect said("She met Ade{each("-\n", "-\r\n  ", "\u{2011}")}Bello at noon.", names)
    == "She met ah-DAY BEH-loh at noon."
  expect read_all("She met Ade-\nBello at noon.", names)[0].words[2]
    == Word { start: 8, end: 18, spoken_start: 8, spoken_end: 22 }
}

test "it isn't heard across a space or a paragraph" {
  expect said("She met Ade- Bello at noon.", names) == "She met AH-day- Bello at noon."
  expect said("She met Ade-\n\nBello at noon.", names) == "She met AH-day- | Bello at noon."
}
