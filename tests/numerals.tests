// Tries Roman numerals.

import ./helpers { said }

fn read(text: Str) -> Text { said(text) }

test read {
  "CHAPTER XLIX\n\nPart I: Ewuare II. He ruled." => "CHAPTER forty-nine | Part one: Ewuare the second. | He ruled."
  "In World War I we met Malcolm X"              => "In World War one we met Malcolm X"
  "The Book I read, Obi IIX, in VI"              => "The Book I read, Obi IIX, in VI"
}

test "a ruler's numeral is read in the possessive" {
  expect said("Ewuare II's sword") == "Ewuare the second's sword"
}

test "a possessive changes nothing about how a numeral is read" {
  (before, ending) = (each("Ewuare", "Chapter", "World War", "the", "Malcolm"), each("'s", "’s"))
  for tens in "|X|XX|XXX|XL|L|XC".split('|') {
    for units in "I II III IV V VI VII VIII IX IIX".words() {
      expect said("{before} {tens}{units}{ending} End")
        == said("{before} {tens}{units} End").replace(" End", "{ending} End")
    }
  }
}
