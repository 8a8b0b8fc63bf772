// Tries fractions on examples. values.tests tries every one, and sums.tests those in money.

import ./helpers { entry, said }

fn read(text: Str) -> Text { said(text) }

test read {
  "3/4, 2 1/2, 1½ or ¼" => "three quarters, two and a half, one and a half or one quarter"
}

test "a fraction belongs to a whole number before it, and to nothing else" {
  expect said("2-1/2 years") == "two and a half years"
  expect said("In 1960 1/2 of us left") == "In nineteen sixty one half of us left"
  expect said("Sizes 1/4 1/2 3/4") == "Sizes one quarter one half three quarters"
}

test "no fraction of one character is lost" {
  expect said("“⅓.” He took 2⅔.") == "“one third.” | He took two and two thirds."
}

test "a mark out of twenty doesn't sound like a year" {
  text = "After 9/11 she got 15/20 and 65/100, cut 2 3/16 inches and worked 24/7."
  expect said(text, [entry("9/11", "nine eleven")])
    == "After nine eleven she got fifteen over twenty and sixty-five over one hundred, "
      + "cut two and three over sixteen inches and worked twenty-four seven."
}
