// Tries the words that are short for something only before a number, such as "no." and "p."

import ./helpers { cued, entry, said }
import ./manuscripts { split_at_bars }

test "a sentence's last word is kept when a count starts the next" {
  expect said(
    "The answer is no. 40 men died. He was a good chap. 20 years later he left room no. 12 and read chap. 3 again."
  )
    == "The answer is no. | forty men died. | He was a good chap. | "
      + "twenty years later he left room number twelve and read chapter three again."
}

test "letters that touch a number are short for nothing" {
  expect said("She lived in Flat 4b. 20 came. It cost 50p. 20 boys paid. See p. 20.")
    == "She lived in Flat four b. | twenty came. | It cost fifty p. | twenty boys paid. | See page twenty."
}

// Expects the word to be read like one that no rule knows, whatever an entry or a cue covers.
fn expect_ordinary(before: Str, word: Str, after: Str, phrases: [Text]) {
  other = if word[0] is 'A'..='Z' { "Yam" } else { "yam" }
  (text, plain) = ("{before}{word}.{after}", "{before}{other}.{after}")
  for phrase in phrases {
    list = [entry(phrase, "zq")]
    expect said(text, list) == said(plain, list).replace(other, word)
  }

  for end in ["", "."] {
    expected = said(plain, [entry("yam", "zq")])
    expect said(text, [entry("{word}{end}", "zq")]) == expected
    expect cued("{before}\{{word}{end}|zq}{".".trim_prefix(end)}{after}") == expected
  }
}

test "before any count, \"no.\", \"No.\" and \"chap.\" are ordinary words" {
  (word, before) = (each("no", "No", "chap"), each("", "It is ", "“Well, ", "Go. "))
  for number in "2 40 1500 1,000 2.5".words() {
    for counted in "men years people goats naira children".words() {
      for space in [" ", "\n"] {
        phrases = split_at_bars("Obi|{number}|{counted}|{counted} went")
        expect_ordinary(before, word, "{space}{number} {counted} went.", phrases)
      }
    }
  }
}

test "before any other number, they're still labels" {
  (word, spoken) = each(("no", "number"), ("No", "number"), ("chap", "chapter"))
  for after in split_at_bars(
    "|.| again| was| is| has| bus| Downing Street| Jones|, men| and others|s|a|\n\nmen"
  ) {
    list = [entry("and others", "zq")]
    expect said("See {word}. 12{after}", list) == "See {spoken} {said("12{after}", list)}"
  }
}

test "the other labels are spelled out even before a count" {
  expect said("Chap. 3 begins, vol. 2 ends, p. 20 shows c. 40 men")
    == "chapter three begins, volume two ends, page twenty shows circa forty men"
}

test "no label is spelled out where it touches a number before it" {
  label = each("no", "p", "pg", "pp", "b", "c", "ca", "d", "vol", "ch", "chap", "Vol")
  for number in "4 50 2.5 1,000 2½".words() {
    for after in [" 20 came.", " 20 boys came.", "\n1930"] {
      expect_ordinary("It is {number}", label, after, split_at_bars("Obi|{number}|is {number}"))
    }
  }
}
