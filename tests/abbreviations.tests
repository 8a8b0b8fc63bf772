// Tries abbreviations, and what their periods end.

import /src/lexicon { Pronunciation }
import /src/pieces { Ending }
import ./helpers { entry, read_all, said }
import ./manuscripts { fragments, list, split_at_bars }

fn read(text: Str) -> Text { said(text) }

test read {
  `"Ask Mr. B." Ada left.`                      => `"Ask Mister B." | Ada left.`
  "J. A. Okafor met Ọ. Bello."                  => "J A Okafor met Ọ Bello."
  "Chinedu I. Obi, by I. Eze"                   => "Chinedu I Obi, by I Eze"
  "So did I. Ada laughed."                      => "So did I. | Ada laughed."
  "Try Plan B. Ada will."                       => "Try Plan B. | Ada will."
  "The U.S. Army left the U.K. It rained."      => "The U S Army left the U K. | It rained."
  "Yams, etc. were sold."                       => "Yams, et cetera were sold."
  "Yams, etc. Bisi sold them."                  => "Yams, et cetera. | Bisi sold them."
  "Towns, e.g. Aba vs. The Rest"                => "Towns, for example Aba versus The Rest"
  "Obi Bros. Nig. Ltd. closed."                 => "Obi Brothers Nigeria Limited closed."
  "Ave Maria, sang the co-wife."                => "Ave Maria, sang the co-wife."
  "She has a Ph.D."                             => "She has a P H D."
  "No. He won't."                               => "No. | He won't."
  "Visit St. Mary's on Broad St. Ada is there." => "Visit Saint Mary's on Broad Street. | Ada is there."
  "Sr. Agnes met Obi Sr. at noon."              => "Sister Agnes met Obi Senior at noon."
}

test "some words are abbreviations only before a number" {
  expect said("See No. 7, pp. 8") == "See number seven, pages eight"
  expect said("She said no. 7 left.") == "She said no. | seven left."
}

test "the author's sound replaces an abbreviation's, and its period means the same" {
  expect said("Obi Ltd. is shut. Try Eze Ltd. Ada did.", [entry(each("Ltd", "Ltd."), "L T D")])
    == "Obi L T D is shut. | Try Eze L T D. | Ada did."
  expect said("J. Okafor", [entry(each("J", "J."), "jay")]) == "jay Okafor"
  expect said("Kwv. Obi of the Kwv. It fell.", [entry("Kwv.", "kwiv")])
    == "kwiv Obi of the kwiv. | It fell."
}

test "an entry for a word is heard in an expansion too" {
  expect said("Dr. Obi", [entry("doctor", "Dokita")]) == "Dokita Obi"
}

test "\"(Rtd.)\" doesn't cut a name in two" {
  expect said("Maj. Gen. (Rtd.) T.Y. Bello sold it.")
    == "Major General (retired) T Y Bello sold it."
  expect said("Colonel (rtd.) Obi met Gen. Eze (Rtd.). They ate.")
    == "Colonel (retired) Obi met General Eze (retired). | They ate."
}

test "\"(Rtd.)\" keeps its period at the end of a paragraph or of the text" {
  expect said("Gen. Eze (Rtd.)\n\nCol. Obi (rtd.)")
    == "General Eze (retired.) | Colonel Obi (retired.)"
}

test "outside brackets of its own, \"Rtd.\" can end a sentence" {
  expect said("He is Gen. Eze, Rtd. Ada (a major, rtd.) Obi came.")
    == "He is General Eze, retired. | Ada (a major, retired.) | Obi came."
}

test "an entry for an abbreviation moves no sentence's end" {
  expect said("He left at 5.30 p.m. Ada stayed.", [entry("p.m.", "pee em")])
    == "He left at five thirty pee em. | Ada stayed."
  expect said("He was 7 ft. Ada wasn't.", [entry("ft.", "fut")])
    == "He was seven fut. | Ada wasn't."
  expect said("Ask T.Y. Bello.", [entry("T.Y", "tee why")]) == "Ask tee why Bello."
  expect said("Hmm... Run.", [entry("Hmm...", "hum...")]) == "hum... | Run."
}

// Returns where each piece ends and why, and whether its voice falls.
fn endings(text: Str, entries: [Pronunciation]) -> List<(Int, Ending, Bool)> {
  read_all(text, entries)
    .map(piece => (Int(piece.end), piece.ending, piece.spoken.trim_suffix("”").ends_with(".")))
}

test "however much of an abbreviation's setting an entry spells, only the sound changes" {
  for setting in split_at_bars(
    "He left at 5 p.m|At 5 p.m|By 5:30 A.M|It was 5 Dec|It was Dec|On Oct|He was 7 ft|It went 80 km/h|It was 38 °C|"
      + "We live on Broad St|Visit St|I met Obi Sr|Try Obi Ltd|Yams etc|Towns, e.g|She has a Ph.D|Climb Mt|See No|"
      + "See vol|Ask T.Y|Join the U.S|Ask J|Try Plan B|So did I|He is Eze Rtd|Try Obi Bros|Obi and Bros"
  ) {
    words = setting.words().list()
    for from in 0..words.size {
      phrase = words[from..].join(" ")
      for next in [
        " Ada left.", " He left.", " Dr. Obi left.", " 7 left.", " and left.", ", Ada",
        "” Ada left.", "” Ada said.", "\n\nAda", "",
      ].map(text => "{text}") {
        text = "{setting}.{next}"
        for written in [phrase, "{phrase}."] {
          expect endings(text, [entry(written, "zq")]) == endings(text, [])
        }
      }
    }
  }
}

test "one friend isn't a firm of brothers" {
  expect said("Thank you, bros. Obi & Bros. sold it. Sorry, Bros. Ada has it.")
    == "Thank you, bros. | Obi and Brothers sold it. | Sorry, Bros. | Ada has it."
}

const after_bros = split_at_bars(
  " Ada left.| Ltd. shut.| Monday came.| 7 left.| (Aba)| sold it.|, Ada|” Ada said.|\n\nAda|"
)

test "\"Bros.\" is read like \"Inc.\" in a firm's name, whatever entries are beside it" {
  (written, entries) =
    (each("Bros.", "BROS."), [entry(each("yam", "Obi", "de Souza", "Obi and", "&"), "zq")])
  for before in split_at_bars("Obi|Try *Obi*|Try de Souza|Obi and|OBI AND|Obi &|Ọlá’s|Mr Obi\n") {
    for after in after_bros {
      expect said("{before} {written}{after}", entries)
        == said("{before} Inc.{after}", entries).replace("Incorporated", "Brothers")
    }
  }
}

test "anywhere else it's read like any other word, with an entry or without" {
  (before, word) = each(
    ("Obi ", "bros"),
    ("Obi & ", "bros"),
    ("", "Bros"),
    ("Sorry, ", "Bros"),
    ("Thank you ", "BROS"),
    ("My ", "Bros"),
    ("Obi. ", "Bros"),
    ("Obi “", "Bros"),
    ("Obi\n\n", "Bros"),
    ("Obi 2 ", "Bros"),
    ("Dr. ", "Bros"),
  )
  for after in after_bros {
    text = "{before}{word}.{after}"
    other = "{word.first_bytes(3)}w"
    for entries in [[entry("yam", "zq")], [entry("Thank you", "zq")]] {
      expect said(text, entries) == said(text.replace(word, other), entries).replace(other, word)
    }

    for written in ["bros", "bros.", "you bros", "you bros.", "Obi bros."] {
      expect endings(text, [entry(written, "zq")]) == endings(text, [])
    }
  }
}

test "degrees, offices and currencies that are written short are spelled out" {
  expect said("Obi Jr., B.Sc., of the Govt. Press paid approx. GBP 2.50, EUR 3mn and $4b.")
    == "Obi Junior, B S C, of the government Press paid approximately two pounds fifty pence, "
      + "three million euros and four billion dollars."
}

test "within a paragraph, \"(Rtd.)\" is read as if it were written out, whatever is beside it" {
  (short, long, space, entries) = each(
    ("(Rtd.)", "(Retired)", " ", list),
    ("(rtd.)", "(retired)", "", list),
    ("(Rtd.)", "(Retired)", "", list + [entry("Rtd.", "retired")]),
    ("(rtd.)", "(retired)", " ", list + [entry("rtd", "retired")]),
  )
  for before in fragments {
    for after in fragments.filter(fragment => fragment != "\n\n") {
      (left, right) = ("{before}{space}", "{space}{after} Obi came.")
      (speech, expected) =
        (said("{left}{short}{right}", entries), said("{left}{long}{right}", entries))

      // Only the short form can lead a title to its name, which names.tests tries.
      title = if before == "Dr" { "Dr" } else { "Doctor" }
      expect speech.replace("Doctor", title)
        == expected.replace("Doctor", title).replace("Retired", "retired")
    }
  }
}
