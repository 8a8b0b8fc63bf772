import ./helpers

fn sentences(text: Str) -> Text { helpers.said(text) }

test "periods, questions and exclamations end sentences" {
  expect sentences("Rain fell. Who knew?! Ẹ̀bùn did.") == "Rain fell. | Who knew?! | Ẹ̀bùn did."
}

test "a sentence goes on before a small letter, or where no space follows" {
  expect sentences("Chai! what a day") == "Chai! what a day"
  expect sentences("See Tales.Ng now") == "See Tales.Ng now"
}
