// Tries where sentences end.

import ./helpers

fn sentences(text: Str) -> Text { helpers.said(text) }

test "periods, questions and exclamations end sentences" {
  expect sentences("Rain fell. Who knew?! Ẹ̀bùn did.") == "Rain fell. | Who knew?! | Ẹ̀bùn did."
}

test "a sentence goes on before a small letter, or where no space follows" {
  expect sentences("Chai! what a day") == "Chai! what a day"
  expect sentences("See Tales.Ng now") == "See Tales.Ng now"
}

test sentences {
  `"Go home." She went.`             => `"Go home." | She went.`
  `“Who?” she asked. “Me.”`          => `“Who?” she asked. | “Me.”`
  `'Run!' Mama Ade shouted. We ran.` => `'Run!' Mama Ade shouted. | We ran.`
  `"Why?" Dr. J. Ade-Obi asked.`     => `"Why?" Doctor J Ade-Obi asked.`
  `"Why?" I asked.`                  => `"Why?" I asked.`
  `"Run!" Ada stood still.`          => `"Run!" | Ada stood still.`
  `"Run!" Ada said nothing.`         => `"Run!" | Ada said nothing.`
  `"Run!" He shouted again.`         => `"Run!" | He shouted again.`
  `"Stop. Think," he said.`          => `"Stop. | Think," he said.`
  `“He said ‘go.’ ” ’Twas late.`     => `“He said ‘go.’ ” | ’Twas late.`
  `(It rained.) "'Ware!"`            => `(It rained.) | "'Ware!"`
  `"But I—" The door shut.`          => `"But I—" | The door shut.`
  `"But I--" Ada began.`             => `"But I--" Ada began.`
  `One man — Obi — stayed.`          => `One man — Obi — stayed.`
  `He said—"Run!" Then he ran.`      => `He said—"Run!" | Then he ran.`
}

test "an ellipsis ends a sentence only before a capital" {
  dots = each("...", "…", " . . .", "....", " ...")
  expect sentences("Well{dots} maybe{dots} I'm tired{dots} Go")
    == "Well{dots} maybe{dots} I'm tired{dots} | Go"
  expect helpers.read_all("So{dots} Go").map(piece => piece.ending) == [:trailing_off, :end_of_text]
}

test "a quote that ends with a title ends only with its paragraph" {
  expect sentences(`"Thanks, Prof." He left.`) == `"Thanks, Professor" He left.`
  expect sentences("“Thanks, Prof.”\n\nHe left.") == "“Thanks, Professor.” | He left."
}

test "a line of ornaments is a long pause, and isn't spoken" {
  text = "Dusk.\n\n{each("* * *", "#", "-----", "===", "⁂\n\n⁂")}\n\nDawn."
  expect helpers.read_all(text).map(piece => "{piece.spoken} {piece.pause_ms}")
    == ["Dusk. 1800", "Dawn. 900"]
}

test "marks of emphasis are silent, unless the author pronounces them" {
  expect sentences("# One\n\n*Never.* She _knew_, too.") == "One | Never. | She knew, too."
  expect helpers.said("a * b", [helpers.entry("*", "star")]) == "a star b"
}

test "no date or amount is read across a break" {
  expect sentences("Day 1\n\nOctober cost ₦\n\n5\n\nkg. of yam")
    == "Day one | October cost ₦ | five | kg. of yam"
}

test "a period is spoken if too many closing marks follow it to wait for" {
  (written, spoken) = each(("Prof.", "Professor"), ("7 ft.", "seven feet"))
  (count, period) = each((16, ""), (17, "."))
  closers = ")".repeat(count)
  expect sentences("{written}{closers} or so") == "{spoken}{period}{closers} or so"
}
