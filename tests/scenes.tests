// Tries lines of ornaments, with and without blank lines beside them.

import random
import /src/lexicon { Pronunciation }
import /src/pieces { Options }
import ./helpers { entry, outline, read_all, said }
import ./manuscripts { SmallSize, any_list, fragments, list, manuscript, split_at_bars }

test "a line of ornaments ends a scene, with no blank line beside it or with one" {
  expect outline("Ask the Prof.\n* * *\nMorning came.")
    == ["0..20 scene 1800: Ask the Professor.", "20..33 end_of_text 900: Morning came."]
  expect outline("The Debt\n=====\nIt began.\n#\nShe left.\n\n---\nHe stayed.") == [
    "0..15 scene 1800: The Debt",
    "15..27 scene 1800: It began.",
    "27..42 scene 1800: She left.",
    "42..52 end_of_text 900: He stayed.",
  ]
}

test "a line that has a word on it ends no scene" {
  expect outline("She was\n*very* late.\n* Buy yam.")
    == ["0..23 sentence 450: She was very late.", "23..31 end_of_text 900: Buy yam."]
}

const ornament_lines =
  split_at_bars("* * *|*|#|=====|---|_____|~|•|⁂|\t* --- *  |#=#|{"* ".repeat(40)}")

test "any line of ornaments is silent and ends a scene, however the lines end" {
  (line, end) = (ornament_lines[each(0..ornament_lines.size)], each("\n", "\r\n", "\r", "\u{2028}"))
  for (above, below) in [(1, 1), (1, 2), (2, 1)] {
    rule = "{end.repeat(above)}{line}{end.repeat(below)}"
    expect outline("Dusk{rule}dawn") == [
      "0..{4 + rule.size} scene 1800: Dusk",
      "{4 + rule.size}..{8 + rule.size} end_of_text 900: dawn",
    ]
    expect said("{rule}Dusk{rule}{line}{end}dawn{end}{line}") == "Dusk | dawn"
  }
}

// A space stands in for each blank line that's left out, so the ranges are the same too.
fn expect_as_with_blank_lines(
  before: Str,
  line: Str,
  after: Str,
  entries: [Pronunciation],
  options: Options = Options {},
) {
  expected = read_all("{before}\n\n{line}\n\n{after}", entries, options)
  for (above, below) in [(" \n", "\n "), ("\n\n", "\n "), (" \n", "\n\n")] {
    expect read_all("{before}{above}{line}{below}{after}", entries, options) == expected
  }
}

test "nothing is read across such a line, whatever is on each side of it" {
  line = each("* * *", "=")
  for before in fragments {
    for after in fragments {
      expect_as_with_blank_lines("Ada met {before}", line, "{after} Obi came.", list)
    }
  }
}

test "in any manuscript, the blank lines beside it change nothing" (seed: Int, size: SmallSize) {
  var rng = random.new(seed)
  (before, after) = (manuscript(seed), manuscript(rng.below(1_000_000)))
  line = ornament_lines[rng.below(ornament_lines.size)]
  entries = any_list("{before} {after}", edit rng)
  if said(line, entries).is_empty() {
    expect_as_with_blank_lines(before, line, after, entries, Options { max_piece_size: size })
  }
}

test "a line with anything else on it is read as a part of its paragraph" {
  line = ornament_lines[each(0..ornament_lines.size)]
  for other in "yam 7 ? -- “".words() {
    for middle in ["{line} {other}", "{other} {line}", "{line} {other} {line}"] {
      expect outline("Dusk\n{middle}\ndawn") == outline("Dusk {middle} dawn")
    }
  }
}

test "so is one that has an ornament which the author pronounces" {
  (line, written) =
    each(("* * *", "* * *"), ("* * *", "*"), ("#", "#"), ("~ = * = ~", "= ="), ("* * ⁂", "⁂"))
  entries = [entry(written, "meanwhile")]
  expect said("Dusk\n{line}\ndawn", entries).starts_with("Dusk meanwhile")
  expect outline("Dusk\n{line}\ndawn", entries) == outline("Dusk {line} dawn", entries)
}

test "an entry that doesn't match within the line leaves it a break" {
  expect_as_with_blank_lines("Ask Mama", "* *", "Put", [
    entry(each("* * *", "Mama *", "* Put"), "zq"),
  ])
}
