// Tries the cue that shows some text and doesn't say it.

import ./helpers { cued, entry, hidden, mistakes, outline, read_all, with_cues }

test "silenced text isn't said, and belongs to the piece before it" {
  text = "He left.\{[1]|} She came.\n\n\{Picture: a goat.|}\n\nDawn."
  expect outline(text, options: with_cues) == [
    "0..15 sentence 450: He left.",
    "15..47 paragraph 900: She came.",
    "47..52 end_of_text 900: Dawn.",
  ]
  expect hidden(text) == ["8..9 12..14", "26..27 43..45", ""]
  expect read_all(text, options: with_cues).flat_map(piece => piece.words.map(word => word.start))
    == [0, 3, 15, 19, 47]
}

test "the rest is read as if it weren't there" {
  list = [entry("mama put", "food seller"), entry("Ade", "ah-DEH"), entry("sic", "sick")]
  (before, after) = each(
    ("Dr", ". Obi came."),
    ("Mr ", " and Mrs Obi"),
    ("₦", "2.50"),
    ("On 5 ", "May 3021"),
    ("the mama", " put"),
    ("Ade", "’s goat"),
    ("Well.", ".. No"),
    ("It was 3.", ".. No"),
    ("a -", "- b"),
    ("Dusk\n", "* * *\ndawn"),
    ("Dusk\n* *", "\ndawn"),
    (`Wait {pause 5}`, ", go"),
    ("", "# Dawn"),
  )
  cue = each(`{[sic]|}`, `{[1]|}{[2]|}`, "\{ a\nb. | \n}")
  expect cued("{before}{cue}{after}", list) == cued("{before}{after}", list)
}

test "it never joins two words or numbers" {
  (before, after) = each(("Ade", "bayo"), ("1", "2"), ("3", "rd"), ("1960", "s"), ("N", "500"))
  list = [entry("Adebayo", "zq"), entry("Ade Obi", "zq")]
  expect cued("{before}\{, |}{after}", list) == cued("{before} {after}", list)
  expect cued(`Adebayo{, |}'sit'`, list) == "zq'sit'"
  expect cued(`3.{[1]|}5 or 1,{[2]|}000`) == "three.five or one,zero zero zero"
}

test "a line that holds one isn't blank, and isn't a line of ornaments" {
  expect cued("Dusk\n\{{each("Fig. 1", "* * *")}|}\ndawn") == "Dusk dawn"
}

test "a text that's all silenced gives one piece with nothing to say" {
  expect outline(`{A goat.|}`, options: with_cues) == ["0..10 end_of_text 900: "]
  expect mistakes(`{A goat.|}`).is_empty()
}
