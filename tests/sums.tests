// Tries the rule that a sum of money is said with the value that was written, fraction and all.

import ./helpers { entry, said }

test "a sum's fraction and its scale come before its currency" {
  expect said("He lost ₦2½ million, ₦2 1/2 million naira, ₦1/2 million and $1¼bn.")
    == "He lost two and a half million naira, two and a half million naira, one half million naira "
      + "and one and a quarter billion dollars."
  expect said("He owed ₦2½, then ₦2½-3m, then N2.5trn.", [entry("naira", "NYE-rah")])
    == "He owed two and a half NYE-rah, then two and a half to three million NYE-rah, "
      + "then two point five trillion NYE-rah."
}
