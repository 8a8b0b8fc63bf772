// Tries the words that are short for something only before a number, such as "no." and "p."

import ./helpers { said }

test "a sentence's last word is kept when a count starts the next" {
  expect said(
    "The answer is no. 40 men died. He was a good chap. 20 years later he left room no. 12 and read chap. 3 again."
  )
    == "The answer is no. | forty men died. | He was a good chap. | "
      + "twenty years later he left room number twelve and read chapter three again."
}

test "letters that touch a number are short for nothing" {
  expect said("She lived in Flat 4b. 20 came. It cost 50p. 20 boys paid. See p. 20.")
    == "She lived in Flat four b. | twenty came. | It cost fifty p. | twenty boys paid. | See page twenty."
}
