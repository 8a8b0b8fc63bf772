// Tries the author's list on examples. matching.tests compares it with a plain model.

import ./helpers { entry, read_all, said }

test "an entry matches whole words, with their endings" {
  list = [entry("Ade", "ah-DAY"), entry("Don", "dawn")]
  expect said("Ade's Adebayo met Ade-Bello. ADE’LL go. Don't.", list)
    == "ah-DAY's Adebayo met ah-DAY-Bello. | ah-DAY'll go. | Don't."
}

test "a capital in an entry has to be in the text, and the closest entry wins" {
  small = entry("ore", "oar")
  capital = entry("Ore", "aw-REH")
  expect said("ore Ore ORE", each([small, capital], [capital, small])) == "oar aw-REH aw-REH"
  expect said("ore Ore ORE", [small]) == "oar oar oar"
  expect said("ore Ore ORE", [capital]) == "ore aw-REH aw-REH"
}

test "tone marks count, but not how they were typed" {
  list = [entry("Ọlá", "aw-LAH"), entry("Ma’aji", "mah-AH-jee")]
  expect said("O\u{323}la\u{301} Ọlà Ola Ma'aji", list) == "aw-LAH Ọlà Ola mah-AH-jee"
}

test "the longest phrase wins, across a line but not a paragraph" {
  list = [entry("Ile", "ee-LAY"), entry("Ile Ife Road", "the old road")]
  expect said("Ile\nIfe  Road, Ile Ife", list) == "the old road, ee-LAY Ife"
  expect said("Ile\n\nIfe Road", list) == "ee-LAY | Ife Road"
  expect read_all("Ile\nIfe  Road", list)[0].words.map(word => (word.start, word.end)) == [(0, 13)]
}

test "marks inside an entry end no sentence, but one at its end can" {
  list = [entry("K! Xo", "click-oh"), entry("Chai!", "CHAH-ee!")]
  expect said("K! Xo came. Chai! Run.", list) == "click-oh came. | CHAH-ee! | Run."
}

test "a blank or contradictory entry is refused, and a repeated one isn't" {
  ade = entry("Ade", "ah-DAY")
  expect said("", [ade, each(entry(" ", "x"), entry("x", "\n"))]) fails :blank(1)
  expect said("", [ade, entry(" Ade", "aid")]) fails :conflicting(1)
  expect said("Ade", [ade, ade]) == "ah-DAY"
}

test "the apostrophe of a Hausa keyboard hides no entry" {
  list = [entry("Sa'adu", "sah-AH-doo"), entry("Ade", "ah-DAY")]
  expect said("Saʼadu took Adeʼs goat.", list) == "sah-AH-doo took ah-DAY's goat."
}

test "an entry matches whichever apostrophe the list and the text were typed with" {
  (in_list, in_text) = (each("'", "’", "ʼ"), each("'", "’", "ʼ"))
  for (written, text, spoken) in [
    ("Sa'adu", "Sa'adu", "zq"),
    ("Sa'adu", "Sa'adu's", "zq's"),
    ("Ade", "Ade'll", "zq'll"),
    ("'yan", "'yan", "zq"),
    ("Dan'", "Dan'", "zq"),
    ("Malam Ja'o", "Malam Ja'o", "zq"),
  ] {
    list = [entry(written.replace("'", in_list), "zq")]
    expect said("See {text.replace("'", in_text)} now", list) == "See {spoken} now"
  }
}

test "an entry for a decimal doesn't match an abbreviation's period and a number" {
  half = entry(".5", "a half")
  expect said("No.5 took .5", each([half], [half, entry(".ng", "dot N G")]))
    == "number five took a half"
}
