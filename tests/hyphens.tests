// Tries the rule that an entry is heard however its lines are wrapped and its hyphens are typed.

import random
import /src/lexicon { Pronunciation }
import /src/pieces { Options, Word }
import ./helpers { cued, entry, read_all, said }

const names = [entry("Ade-Bello", "ah-DAY BEH-loh"), entry("Ade", "AH-day")]

test "a hyphenated name is heard where a line wraps at its hyphen, or that's non-breaking" {
  expect said("She met Ade{each("-\n", "-\r\n  ", "\u{2011}")}Bello at noon.", names)
    == "She met ah-DAY BEH-loh at noon."
  expect read_all("She met Ade-\nBello at noon.", names)[0].words[2]
    == Word { start: 8, end: 18, spoken_start: 8, spoken_end: 22 }
}

test "it isn't heard across a space or a paragraph" {
  expect said("She met Ade- Bello at noon.", names) == "She met AH-day- Bello at noon."
  expect said("She met Ade-\n\nBello at noon.", names) == "She met AH-day- | Bello at noon."
}

test "nor is it where each line is a paragraph, or the line ends before the hyphen" {
  options = Options { each_line_is_paragraph: true }
  expect said("Ade-\nBello", names, options) == "AH-day- | Bello"
  expect said(each("Ade\n-Bello", "Ade -\nBello"), names).starts_with("AH-day -")
}

const hyphens = ["-", "\u{2010}", "\u{2011}"]
const line_breaks = ["\n", "\r\n", "\r", " \n", "\n  ", "\t\r\n ", "\u{2028}"]

// Types each hyphen in any way. If `wraps`, it may end a line after one, or in place of a space.
fn typed(text: Str, wraps: Bool, edit rng: random.Rng) -> Text {
  var out = ""
  for index, c in text.char_list() {
    line_break = if wraps and rng.below(2) == 0 {
      line_breaks[rng.below(line_breaks.size)]
    } else {
      ""
    }

    match c {
      '-' if text.get(index + 1) == ' ' => out.add(hyphens[rng.below(hyphens.size)])
      '-' => out.add("{hyphens[rng.below(hyphens.size)]}{line_break}")
      ' ' if not line_break.is_empty() => out.add(line_break)
      else => out.push_char(c)
    }
  }

  out
}

test "any entry is heard and highlighted, however it's wrapped and typed" (seed: Int) {
  var rng = random.new(seed)
  (words, separators) =
    (["Ade", "bello", "Dr", "19", "o'o"], ["-", "-", " ", "- ", " - ", " -", "--"])
  for _ in 0..20 {
    var phrase = "Ife", list = List<Pronunciation>()
    for _ in 0..=rng.below(4) {
      list.push(entry(phrase, "shorter"))
      phrase.add("{separators[rng.below(separators.size)]}{words[rng.below(words.size)]}")
    }

    list.push(entry(typed(phrase, false, edit rng), "zq"))
    written = typed(phrase, true, edit rng)
    pieces = read_all("See {written} now", list)
    expect pieces.map(piece => piece.spoken) == ["See zq now"]
    expect (pieces[0].words[1].start, pieces[0].words[1].end) == (4, 4 + written.size)
  }
}

test "a wrapped entry keeps its ending, its emphasis and its role, in a cue too" {
  name = "Oba{hyphens[each(0..hyphens.size)]}{line_breaks[each(0..line_breaks.size)]}Elect"
  expect said("{name}’s goat", [entry("Oba-Elect", "zq")]) == "zq's goat"
  expect said("*Oba-*\n*Elect* came", [entry("Oba-Elect", "zq")]) == "zq came"

  (title, month) = ([entry("Oba-Elect.", "zq", :title)], [entry("Oba-Elect", "zq", :month)])
  expect said("Ask {name}. Eze", title) == "Ask zq Eze"
  expect said("Ask the {name}. Eze", title + [entry("the Oba-Elect", "him")]) == "Ask him Eze"
  expect cued("Ask \{{name}|him}. Eze", title) == "Ask him Eze"
  expect cued("43 \{{name}|then}", month) == "the forty-third of then"
}

test "within a line, a space after a hyphen tells two entries apart" {
  list = [entry("Ade-Bello", "one"), entry("Ade- Bello", "two"), entry("Ade- Bello Road", "three")]
  expect said("Ade-Bello Road, Ade- Bello, Ade-\nBello Road", list) == "one Road, two, three"
}

test "two entries that differ only in their hyphens are for the same text" {
  expect said("Ade-Bello", names + [entry("Ade\u{2011}Bello", "ah-DAY BEH-loh")])
    == "ah-DAY BEH-loh"
  expect said("", names + [entry("Ade\u{2011}Bello", "other")]) fails :conflicting(2)
}
