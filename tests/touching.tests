// Tries titles, decimals and the author's entries where they touch quotes, brackets and emphasis.

import /src/pieces { Options }
import /src/scanner
import ./helpers { Highlight, entry, highlights_of, read_all, said }
import ./manuscripts { fragments, list, split_at_bars }

const wrappers: List<(Text, Text)> = [
  ("", ""),
  ("“", "”"),
  ("\"", "\""),
  ("‘", "’"),
  ("'", "'"),
  ("«", "»"),
  ("(", ")"),
  ("[", "]"),
  ("*", "*"),
  ("_", "_"),
  ("~~", "~~"),
  ("***", "***"),
  ("“*", "*”"),
  ("_(‘", "’)_"),
]

fn unstressed(text: Str) -> Text { text.replace("*", "").replace("_", "").replace("~", "") }

// They're written out again here, so that one can't go missing from the library unnoticed.
const titles = split_at_bars(
  "Adm Admiral|Alh Alhaji|Amb Ambassador|Arc Architect|Barr Barrister|Brig Brigadier|Capt Captain|"
    + "Cdr Commander|Col Colonel|Comr Comrade|Cpl Corporal|Dcn Deacon|Dr Doctor|Engr Engineer|"
    + "Evang Evangelist|Fr Father|Gen General|Gov Governor|Hon Honourable|Insp Inspector|"
    + "Lt Lieutenant|Maj Major|Messrs Messers|Mr Mister|Mrs Missus|Ms Miz|Pharm Pharmacist|"
    + "Pres President|Prof Professor|Pst Pastor|Rev Reverend|Revd Reverend|Rt Right|Sen Senator|"
    + "Sgt Sergeant|Supt Superintendent|Ven Venerable|Olr oh-LOH-ree|H.R.M His Majesty"
)

test "every title is spelled out and ends no sentence, whatever it touches" {
  entries = list + [entry("H.R.M.", "His Majesty", :title)]
  (title, rest) = titles[each(0..titles.size)].cut(' ')
  spoken = rest else panic("a title has no sound")
  for written in ["{title}", title.upper_ascii()] {
    for (open, close) in wrappers {
      for name in ["Obi", "The Bold"] {
        for text in [
          "Ask {open}@{close} {name} now.",
          "Ask {open}@ {name}{close} now.",
          "Ask @ {open}{name}{close} now.",
          "{open}@{close}\n{open}{name}{close} came.",
        ] {
          expect said(text.replace("@", "{written}."), entries)
            == unstressed(text).replace("@", spoken).replace("\n", " ")
        }
      }
    }
  }
}

test "a decimal is said whole and in one piece, whatever it touches" {
  (written, spoken) = each(
    ("3.5", "three point five"),
    (".5", "point five"),
    ("12.12", "twelve point one two"),
    ("1,000.25", "one thousand point two five"),
  )
  entries = [entry("12", "dozen"), entry("5", "fife"), entry("3.", "thirdly")]
  for (open, close) in wrappers {
    for before in ["", "It was ", "Go. ", "Go!", "It was—"] {
      for after in ["", " Obi came.", ". Obi came.", ", or so"] {
        text = "{before}{open}{written}{close}{after}"
        start = before.size + open.size
        pieces = read_all(text, entries, Options { max_piece_size: 1 })
        expect pieces.any(
          piece => piece.spoken == spoken
            and piece.words.map(word => (word.start, word.end)) == [(start, start + written.size)]
        )
      }
    }
  }
}

test "an entry is heard and highlighted, whatever it touches" {
  (written, spoken) = each(
    ("Ọlá", "aw-LAH"),
    ("Ọlá’s", "aw-LAH's"),
    ("419", "fraud"),
    ("Mama\nPut", "the food seller"),
  )
  for (open, close) in wrappers {
    for before in ["", "It was ", "Go. ", "Go!", "It was—"] {
      for after in ["", " Obi came.", ". Obi came.", ", or so", "-Bello"] {
        start = before.size + open.size
        pieces = read_all("{before}{open}{written}{close}{after}", list)
        expect highlights_of(pieces)
          .has(Highlight { start, end: start + written.size, speech: spoken })
      }
    }
  }
}

test "emphasis may end before a title's period, or start after a title that has none" {
  expect said("*Dr*. Bello met _Olr_. The Bold and Prof **Obi**.", list)
    == "Doctor Bello met oh-LOH-ree The Bold and Professor Obi."
  expect said("*Gen* *Z* thanked *Prof* . Then Mr *J*. left.")
    == "Gen Z thanked Prof . | Then Mister J left."
}

test "emphasis on a part of a phrase doesn't hide it from the author's list" {
  pieces = read_all("*Mama* _Put_ came", list)
  expect pieces.map(piece => piece.spoken) == ["the food seller came"]
  expect pieces[0].words.map(word => (word.start, word.end)) == [(1, 11), (13, 17)]
  expect said("Mama*Put and Mama *\n\n* Put", list) == "Mama Put and Mama | Put"
}

test "a mark that the author wrote in an entry, or pronounced, isn't emphasis" {
  entries = list + [entry("M*A*S*H", "mash"), entry("A*", "A star"), entry("_", "blank")]
  expect said("*M*A*S*H* got A*. *Dr*. Obi saw Mama _ Put.", entries)
    == "mash got A star. | Doctor Obi saw Mama blank Put."
}

test "emphasis on any one word changes nothing that's said" {
  mark = each("*", "**_")
  entries = list + [entry("Dr.", "Dokita"), entry("Rev. Fr", "Fada"), entry("7 ft", "seven fut")]
  for text in split_at_bars(
    "<Dr>. |<Mrs>. |<Olr>. |<Prof> |Prof <Obi> |Prof <J>. |Rev. <Fr>. |<Rev>. Fr. |<Mama> Put |"
      + "Mama <Put>|<7> ft. |<Ọlá>, |<3.5>|<etc>. |<1> May |₦<419> "
  ) {
    stressed =
      text.replace("<", mark).replace(">", mark.char_list().reversed().map(c => "{c}").join(""))
    plain = text.replace("<", "").replace(">", "")
    for before in ["", "Go. ", "“", "Dr. ", "5 "] {
      for after in fragments.filter(
        fragment => not (text.ends_with(">") and extends_word(fragment))
      ) {
        expect said("{before}{stressed}{after} Obi came.", entries)
          == said("{before}{plain}{after} Obi came.", entries)
      }
    }
  }
}

// With no mark before it, such a fragment would be part of the same word.
fn extends_word(fragment: Str) -> Bool {
  scanner.scan(fragment).first()?.kind is some(:word | :number) or fragment == "’s"
}

test "a title or a phrase is looked for across 16 marks of emphasis, and no more" {
  (count, title, phrase) =
    each((16, "Doctor Obi", "the food seller"), (17, "Dr. | Obi", "Mama Put"))
  marks = "*".repeat(count)
  expect said("Dr{marks}. Obi") == title and said("Mama {marks}Put", list) == phrase
}

test "a negative number keeps its sign after a dash, or an opening quote or bracket" {
  (open, close) = wrappers[each(0..wrappers.size)]
  before = each("", "It was ", "It was—")
  expect said("{before}{open}-5{close}") == unstressed("{before}{open}minus five{close}")
}

test "a hyphen after a closing quote isn't a sign" {
  expect said(`"Catch"-22 or “B”-52 or 'B'-52`)
    == `"Catch"-twenty-two or “B”-fifty-two or 'B'-fifty-two`
}
