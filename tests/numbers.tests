// Tries how a number is read in its setting. values.tests checks that it keeps its value.

import ./helpers { entry, said }

fn read(text: Str) -> Text { said(text) }

test read {
  "He had 3. 4 were lost."          => "He had three. | four were lost."
  "It was 3.5. Or .5, or 1,000.25." => "It was three point five. | Or point five, or one thousand point two five."
  "Her 21st, his 103RD"             => "Her twenty-first, his one hundred and third"
  "The 1960s, 2000s and 70's"       => "The nineteen sixties, two thousands and seventies"
  "1967 was hard"                   => "nineteen sixty-seven was hard"
  "1967 soldiers"                   => "one thousand nine hundred and sixty-seven soldiers"
  "In 1967 soldiers came"           => "In nineteen sixty-seven soldiers came"
  "In 1500 years"                   => "In one thousand five hundred years"
  "About 1,967"                     => "About one thousand nine hundred and sixty-seven"
  "The year 3021, 4500 BC"          => "The year thirty twenty-one, forty-five hundred BC"
  "He paid 3021"                    => "He paid three thousand and twenty-one"
  "Call 0803-555 1234 100 times"    => "Call zero eight zero three five five five one two three four one hundred times"
  "Flat B2"                         => "Flat B two"
}

test "an entry for a number matches only the whole of it" {
  list = [entry("419", "four one nine"), entry("3", "tiri"), entry("rd", "road")]
  expect said("419, 1,419, 3.3, 3rd", list)
    == "four one nine, one thousand four hundred and nineteen, three point three, third"
}

test "the ending of a number that the author pronounced isn't lost" {
  expect said("the 60's", [entry("60", "siksty")]) == "the siksty's"
}
