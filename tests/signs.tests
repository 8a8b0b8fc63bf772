import ./helpers { entry, said }

fn read(text: Str) -> Text { said(text) }

test read {
  "₦500-₦700, 9am-5pm"                           => "five hundred naira to seven hundred naira, nine A M to five P M"
  "1967–70, 10-15 men"                           => "nineteen sixty-seven to seventy, ten to fifteen men"
  "12–14 May"                                    => "the twelfth to the fourteenth of May"
  "It was -5 in a B-52 - 3 of us"                => "It was minus five in a B-fifty-two - three of us"
  "Play 4-4-2"                                   => "Play four-four-two"
  "3/4, 2 1/2, 1½ or ¼"                          => "three quarters, two and a half, one and a half or one quarter"
  "24/7 Psalm 119:105"                           => "twenty-four seven Psalm one hundred and nineteen one hundred and five"
  "32/13/1960"                                   => "thirty-two thirteen nineteen sixty"
  "+234 803 555 1234"                            => "plus two three four eight zero three five five five one two three four"
  "R&B is #1, 2+2=4"                             => "R and B is number one, two plus two equals four"
  "CHAPTER XLIX\n\nPart I: Ewuare II. He ruled." => "CHAPTER forty-nine | Part one: Ewuare the second. | He ruled."
  "In World War I we met Malcolm X"              => "In World War one we met Malcolm X"
  "The Book I read, Obi IIX, in VI"              => "The Book I read, Obi IIX, in VI"
}

test "a fraction belongs to a whole number before it, and to nothing else" {
  expect said("2-1/2 years") == "two and a half years"
  expect said("In 1960 1/2 of us left") == "In nineteen sixty one half of us left"
  expect said("Sizes 1/4 1/2 3/4") == "Sizes one quarter one half three quarters"
}

test "no fraction of one character is lost" {
  expect said("“⅓.” He took 2⅔.") == "“one third.” | He took two and two thirds."
}

test "a ruler's numeral is read in the possessive" {
  expect said("Ewuare II's sword") == "Ewuare the second's sword"
}

test "a possessive changes nothing about how a numeral is read" {
  (before, ending) = (each("Ewuare", "Chapter", "World War", "the", "Malcolm"), each("'s", "’s"))
  for tens in "|X|XX|XXX|XL|L|XC".split('|') {
    for units in "I II III IV V VI VII VIII IX IIX".words() {
      expect said("{before} {tens}{units}{ending} End")
        == said("{before} {tens}{units} End").replace(" End", "{ending} End")
    }
  }
}

test "a mark out of twenty doesn't sound like a year" {
  text = "After 9/11 she got 15/20 and 65/100, cut 2 3/16 inches and worked 24/7."
  expect said(text, [entry("9/11", "nine eleven")])
    == "After nine eleven she got fifteen over twenty and sixty-five over one hundred, "
      + "cut two and three over sixteen inches and worked twenty-four seven."
}

test "an act has a numeral, a block has a letter, and a price has its signs" {
  expect said("Act IV opens in Block C. Ada bought 3 × 2 yams @ ₦50.")
    == "Act four opens in Block C. | Ada bought three times two yams at fifty naira."
}
