// Tries the signs before and between numbers.

import ./helpers { said }

fn read(text: Str) -> Text { said(text) }

test read {
  "₦500-₦700, 9am-5pm"            => "five hundred naira to seven hundred naira, nine A M to five P M"
  "1967–70, 10-15 men"            => "nineteen sixty-seven to seventy, ten to fifteen men"
  "12–14 May"                     => "the twelfth to the fourteenth of May"
  "It was -5 in a B-52 - 3 of us" => "It was minus five in a B-fifty-two - three of us"
  "Play 4-4-2"                    => "Play four-four-two"
  "24/7 Psalm 119:105"            => "twenty-four seven Psalm one hundred and nineteen one hundred and five"
  "32/13/1960"                    => "thirty-two thirteen nineteen sixty"
  "+234 803 555 1234"             => "plus two three four eight zero three five five five one two three four"
  "R&B is #1, 2+2=4"              => "R and B is number one, two plus two equals four"
}

test "an act has a numeral, a block has a letter, and a price has its signs" {
  expect said("Act IV opens in Block C. Ada bought 3 × 2 yams @ ₦50.")
    == "Act four opens in Block C. | Ada bought three times two yams at fifty naira."
}
