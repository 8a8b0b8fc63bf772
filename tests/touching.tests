// Tries titles, decimals and the author's entries where they touch quotes, brackets and emphasis.

import /src/pieces { Options }
import ./helpers { entry, read_all, said }
import ./manuscripts { fragments, list, split_at_bars }

const wrappers: List<(Text, Text)> = [
  ("", ""),
  ("“", "”"),
  ("\"", "\""),
  ("‘", "’"),
  ("'", "'"),
  ("«", "»"),
  ("(", ")"),
  ("[", "]"),
  ("*", "*"),
  ("_", "_"),
  ("~~", "~~"),
  ("***", "***"),
  ("“*", "*”"),
  ("_(‘", "’)_"),
]

fn unstressed(text: Str) -> Text { text.replace("*", "").replace("_", "").replace("~", "") }

// They're written out again here, so that one can't go missing from the library unnoticed.
const titles = split_at_bars(
  "Adm Admiral|Alh Alhaji|Amb Ambassador|Arc Architect|Barr Barrister|Brig Brigadier|Capt Captain|"
    + "Cdr Commander|Col Colonel|Comr Comrade|Cpl Corporal|Dcn Deacon|Dr Doctor|Engr Engineer|"
    + "Evang Evangelist|Fr Father|Gen General|Gov Governor|Hon Honourable|Insp Inspector|"
    + "Lt Lieutenant|Maj Major|Messrs Messers|Mr Mister|Mrs Missus|Ms Miz|Pharm Pharmacist|"
    + "Pres President|Prof Professor|Pst Pastor|Rev Reverend|Revd Reverend|Rt Right|Sen Senator|"
    + "Sgt Sergeant|Supt Superintendent|Ven Venerable|Olr oh-LOH-ree|H.R.M His Majesty"
)

test "every title is spelled out and ends no sentence, whatever it touches" {
  entries = list + [entry("H.R.M.", "His Majesty", :title)]
  (title, rest) = titles[each(0..titles.size)].cut(' ')
  spoken = rest else panic("a title has no sound")
  for written in ["{title}", title.upper_ascii()] {
    for (open, close) in wrappers {
      for name in ["Obi", "The Bold"] {
        for text in [
          "Ask {open}@{close} {name} now.",
          "Ask {open}@ {name}{close} now.",
          "Ask @ {open}{name}{close} now.",
          "{open}@{close}\n{open}{name}{close} came.",
        ] {
          expect said(text.replace("@", "{written}."), entries)
            == unstressed(text).replace("@", spoken).replace("\n", " ")
        }
      }
    }
  }
}

test "a decimal is said whole and in one piece, whatever it touches" {
  (written, spoken) = each(
    ("3.5", "three point five"),
    (".5", "point five"),
    ("12.12", "twelve point one two"),
    ("1,000.25", "one thousand point two five"),
  )
  entries = [entry("12", "dozen"), entry("5", "fife"), entry("3.", "thirdly")]
  for (open, close) in wrappers {
    for before in ["", "It was ", "Go. ", "Go!", "It was—"] {
      for after in ["", " Obi came.", ". Obi came.", ", or so"] {
        text = "{before}{open}{written}{close}{after}"
        start = before.size + open.size
        pieces = read_all(text, entries, Options { max_piece_size: 1 })
        expect pieces.any(
          piece => piece.spoken == spoken
            and piece.words.map(word => (word.start, word.end)) == [(start, start + written.size)]
        )
      }
    }
  }
}

test "an entry is heard and highlighted, whatever it touches" {
  (written, spoken) = each(
    ("Ọlá", "aw-LAH"),
    ("Ọlá’s", "aw-LAH's"),
    ("419", "fraud"),
    ("Mama\nPut", "the food seller"),
  )
  for (open, close) in wrappers {
    for before in ["", "It was ", "Go. ", "Go!", "It was—"] {
      for after in ["", " Obi came.", ". Obi came.", ", or so", "-Bello"] {
        start = before.size + open.size
        pieces = read_all("{before}{open}{written}{close}{after}", list)
        expect pieces.any(
          piece => piece.words.any(
            word => word.start == start
              and word.end == start + written.size
              and piece.spoken[word.spoken_start..word.spoken_end] == spoken
          )
        )
      }
    }
  }
}
