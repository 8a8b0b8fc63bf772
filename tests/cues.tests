// Tries what all cues share: the option, and the braces that are mistakes.

import ./helpers { entry, mistakes, outline, read_all, with_cues }

test "a stray brace is read as it is with cues off, and its piece lists it" {
  text = `He { left. She} came. Dawn.`
  expect outline(text, options: with_cues) == outline(text)
  expect read_all(text, options: with_cues).map(piece => piece.mistakes) == [[3], [14], []]
  expect read_all(text).all(piece => piece.mistakes.is_empty())
}

fn expect_mistaken(before: Str, inside: Str, after: Str) {
  text = "{before}\{{inside}}{after}"
  expect outline(text, options: with_cues) == outline(text)
  expect mistakes(text) == [before.size, before.size + 1 + inside.size]
}

test "a cue can't start or end where an entry couldn't" {
  (before, written, after) = each(
    ("Ade", "bayo", ""),
    ("", "Ade", "bayo"),
    ("", "Ade", "\u{ad}\u{ad}\u{ad}\u{ad}\u{ad}bayo"),
    ("Ade\u{ad}\u{ad}", "bayo", ""),
    ("", "Ola", "\u{301}"),
    ("", "don", "’t"),
    ("Ade", "'s", ""),
    ("Ade'", "s", ""),
    ("", "Ade'", "s"),
    ("", "Ade", "'ll'a"),
    ("", "Ade", "'lla"),
    ("", "3", ".5"),
    ("3.", "5", ""),
    ("3", ".", "5"),
    ("a .", "5", ""),
    ("", "1", ",000"),
    ("", "3", "rd"),
    ("3", "rd", ""),
    ("", "1960", "s"),
    ("Well", ".", ".."),
    ("a -", "-", ""),
  )
  expect_mistaken(before, "{written}|{each("", "x")}", after)
}

test "it can wherever one could" {
  (before, written, after) = each(
    ("", "Ade", "-Bello"),
    ("", "Ade", "’LL go"),
    ("", "Ade", "ʼs"),
    ("'", "Ade", "'"),
    ("N", "500", "k"),
    ("", "3", ". 5"),
    ("", "3", "rdx"),
    ("No.", "5", ""),
    ("Ade", " bayo ", "s"),
  )
  expect mistakes("{before}\{{written}|{each("", "x")}}{after}").is_empty()
}

test "a cue needs something written, one bar and one paragraph" {
  inside = each("|", " \n|", "\u{ad}|", "a||", "a|b|", "a\n\nb|", "a|\r\n \r\n", "a\n* * *\nb|")
  expect_mistaken("So ", inside, " it was.")
}

test "a line of ornaments that the author pronounces is no break in a cue either" {
  expect mistakes("\{a\n* * *\nb|}", [entry("*", "star")]).is_empty()
}

test "a cue's edges are judged on the page, and the first of two that meet counts" {
  expect mistakes(`{Ade|}{pause 1}{pause 2}bayo`) == [0, 5]
  expect mistakes(`Ade{pause 1}{bayo|}`) == [12, 18]
  expect mistakes(`{Ade|}{bayo|}`) == [6, 12]
  expect mistakes(`Ade{bayo|}{x|}`) == [3, 9]
  expect mistakes(`{Ade|}{[1]|}{bayo|}`).is_empty()
  expect mistakes(`{a {b|}|}`) == [0, 8]
}
