// Tries titles on examples. listed_titles.tests and names.tests try them in every setting.

import /src/pieces { Options }
import ./helpers { entry, outline, read_all, said }
import ./manuscripts

test "a title is spelled out, and its period ends nothing" {
  expect said("Dr. Bello met Lt.-Col. Obi. MRS. ADE left.")
    == "Doctor Bello met Lieutenant-Colonel Obi. | Missus ADE left."
  expect said("Engr.Musa and Prof. (Mrs.) Eze") == "Engineer Musa and Professor (Missus) Eze"
}

test "a title ends nothing even where a sentence seems to start" {
  expect said("Ask the Prof.{each(" ", "\n")}He knows.") == "Ask the Professor He knows."
}

test "a title with no period needs a name" {
  expect said("Dr Bello and Mr J. said") == "Doctor Bello and Mister J said"
  expect said("Gen Z thanked Prof! Start the gen. Now.")
    == "Gen Z thanked Prof! | Start the gen. | Now."
}

test "the author can list titles" {
  list = [entry(each("Olr", "Olr."), "oh-LOH-ree", :title), entry("H.R.M.", "His Majesty", :title)]
  expect said("Olr. The Bold met Olr Bisi and H.R.M. Ovie.", list)
    == "oh-LOH-ree The Bold met oh-LOH-ree Bisi and His Majesty Ovie."
}

test "a title is still one when the author changes its sound" {
  expect said("Dr. Bello", [entry(each("Dr", "Dr.", "dr"), "Dokita")]) == "Dokita Bello"
  expect said("Rev. Fr. Obi", [entry(each("Rev. Fr", "Rev. Fr."), "Fada")]) == "Fada Obi"
}

test "a title of several words is still one at the end of a longer entry" {
  list = [entry("H.R.M.", "His Majesty", :title), entry(each("the H.R.M", "the H.R.M."), "de king")]
  expect said("Ask the H.R.M. The Bold now.", list) == "Ask de king The Bold now."
}

test "a listed title is still one when another entry wins" {
  (title, word) = (entry("olr.", "oh-LOH-ree", :title), entry("Olr", "OH-lor"))
  expect said("She met Olr. Eze. Olr smiled.", each([title, word], [word, title]))
    == "She met OH-lor Eze. | OH-lor smiled."
}

test "so it is when another entry takes its first word" {
  list = [entry("Snr Apst.", "senior apostle", :title), entry("Most Snr", "most senior")]
  expect said("She met Most Snr Apst. Eze.", list) == "She met most senior Apst Eze."
}

test "the end of an ordinal isn't a title" {
  list = [entry("st", "Saint", :title)]
  expect said("He came 31st. Then St. Obi came.", list)
    == "He came thirty-first. | Then Saint Obi came."
  expect said("He came 31st. Then go.", list + [entry("31st", "last")])
    == "He came last. | Then go."
}

test "nor is its number" {
  expect said("The 7TH came.", [entry("7", "Seventh Lord", :title)]) == "The seventh came."
}

test "the author's sound wins even when it's part of the built-in one" {
  expect said("Dr. Bello", [entry("Dr", "Doc")]) == "Doc Bello"
}

test "a break between scenes or paragraphs gets its pause after a title" {
  expect outline("Nobody argued with the Prof.\n\n* * *\n\nMorning came.") == [
    "0..37 scene 1800: Nobody argued with the Professor.",
    "37..50 end_of_text 900: Morning came.",
  ]
  expect outline("I looked at Prof.\n\nHe smiled.")
    == ["0..19 paragraph 900: I looked at Professor.", "19..29 end_of_text 900: He smiled."]
  expect outline("I looked at Prof.\nHe smiled.", options: Options { each_line_is_paragraph: true })
    == ["0..18 paragraph 900: I looked at Professor.", "18..28 end_of_text 900: He smiled."]
}

test "a title keeps its period at the end of a paragraph or of the text" {
  list = [entry("Olr.", "oh-LOH-ree", :title)]
  expect outline("“Yes, Prof.”\n\nShe bowed to the Olr.\n\nAsk the Prof.", list) == [
    "0..18 paragraph 900: “Yes, Professor.”",
    "18..41 paragraph 900: She bowed to the oh-LOH-ree.",
    "41..54 end_of_text 900: Ask the Professor.",
  ]
}

test "within a paragraph, a title's period is silent before a line break or a closing quote" {
  expect said("I met Dr.\nOkafor today. “Yes, Prof.” She sat.")
    == "I met Doctor Okafor today. | “Yes, Professor” She sat."
}

test "a title with no period is spelled out if it leads to a name" {
  expect said("Mr and Mrs Obi met Dr (Mrs) Eze and Maj Gen (Rtd) Bello.")
    == "Mister and Missus Obi met Doctor (Missus) Eze and Major General (retired) Bello."

  list = [entry("Olr.", "oh-LOH-ree", :title)]
  expect said("Gen Z laughed. Prof and Ada left. Chief (Dr) Obi met Mr & Olr. Eze.", list)
    == "Gen Z laughed. | Prof and Ada left. | Chief (Doctor) Obi met Mister and oh-LOH-ree Eze."
}

test "a book of the Bible gets no rank" {
  text = "He read Gen. 1:1-3, Col. 3:12 and Rev. 21:4 to Rev. Obi."
  rest = "one one to three, Colossians three twelve and Revelation twenty-one four to Reverend Obi."
  expect said(text) == "He read Genesis {rest}"
  expect said(text, [entry("Gen", "Jen")]) == "He read Jen {rest}"
}

const books: List<(Text, Text, Text)> = [
  ("Gen.", "Genesis", "General"),
  ("COL.", "Colossians", "Colonel"),
  ("*Rev*.", "Revelation", "Reverend"),
]

test "before any chapter and verse, a short book is read as the full one" {
  (short, full, _) = books[each(0..books.size)]
  list = [entry(each("yam", "3", "16", "3:16", "3:", "16 now", ":", full), "zq")]
  for verse in "1:1|3:16|3:16-18|21:4, 5|22:00|50:26|119:105|3: 16|3:16a|*3*:16".split('|') {
    for (before, space) in [("", " "), ("See (", "\n"), ("Go. ", " "), ("Ask Dr. ", " ")] {
      expect said("{before}{short}{space}{verse} now. Go", list)
        == said("{before}{full}{space}{verse} now. Go", list)
    }
  }
}

test "before anything else it's a title, and so is any other title before a verse" {
  (short, _, title) = books[each(0..books.size)]
  for rest in "Obi|3|3 men|3:|3: go|3.16|3/16|(3:16)|Obi 3:16|\n\n3:16|3\n\n:16|3:\n\n16|3:\n#\n16".split(
    '|'
  ) {
    expect said("{short} {rest}").starts_with(title)
  }

  expect said("Dr. 3:16 or Gen 3:16") == "Doctor three sixteen or Gen three sixteen"
}

test "a name that's spelled like a built-in title ends no sentence, even with an entry" {
  expect said("She waved at Sen. He waved back.", [entry("Sen", "sehn")])
    == "She waved at sehn He waved back."
}

test "a title that ends a paragraph keeps its period, through any quotes and brackets" {
  (title, spoken) = each(("Mrs.", "Missus."), ("Olr.", "oh-LOH-ree."))
  closers = each("", "”", "\"", "'", ")", "]", "»", " ”", "’”", "’ ”", ")’”", "])’”»")
  rest = each("", "\n", "\n\nhe left.", "\n\n#\n\nHe left.")
  expect read_all("Ask {title}{closers}{rest}", manuscripts.list)[0].spoken
    == "Ask {spoken}{closers}"
}
