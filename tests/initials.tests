// Tries the rule that initials are said as letters, and don't cut a name in two.

import ./helpers { entry, said }

test "initials that spell an abbreviation are still initials" {
  expect said("She met I.E. Okafor, E.G. Nwosu and C.I.E. Eze, i.e. the elders.")
    == "She met I E Okafor, E G Nwosu and C I E Eze, that is the elders."
}

test "so are those that spell a half of the day, unless they follow a time" {
  expect said(
    "In 1960 A.M. Bello met Dr. P.M. Obi and J.A.M. Eze at 5 P.M. Ada left at five P.M. Tunde stayed."
  )
    == "In nineteen sixty A M Bello met Doctor P M Obi and J A M Eze at five P M. | "
      + "Ada left at five P M. | Tunde stayed."
  expect said("She met A.M. Bello.", [entry("A.M.", "ay em")]) == "She met ay em Bello."
}
