// Tries lines of ornaments, with and without blank lines beside them.

import ./helpers { outline }

test "a line of ornaments ends a scene, with no blank line beside it or with one" {
  expect outline("Ask the Prof.\n* * *\nMorning came.")
    == ["0..20 scene 1800: Ask the Professor.", "20..33 end_of_text 900: Morning came."]
  expect outline("The Debt\n=====\nIt began.\n#\nShe left.\n\n---\nHe stayed.") == [
    "0..15 scene 1800: The Debt",
    "15..27 scene 1800: It began.",
    "27..42 scene 1800: She left.",
    "42..52 end_of_text 900: He stayed.",
  ]
}

test "a line that has a word on it ends no scene" {
  expect outline("She was\n*very* late.\n* Buy yam.")
    == ["0..23 sentence 450: She was very late.", "23..31 end_of_text 900: Buy yam."]
}
