// Tries the rule that a sum of money is said with the value that was written, fraction and all.

import ./helpers { cued, entry, said }
import ./manuscripts { split_at_bars }

test "a sum's fraction and its scale come before its currency" {
  expect said("He lost ₦2½ million, ₦2 1/2 million naira, ₦1/2 million and $1¼bn.")
    == "He lost two and a half million naira, two and a half million naira, one half million naira "
      + "and one and a quarter billion dollars."
  expect said("He owed ₦2½, then ₦2½-3m, then N2.5trn.", [entry("naira", "NYE-rah")])
    == "He owed two and a half NYE-rah, then two and a half to three million NYE-rah, "
      + "then two point five trillion NYE-rah."
}

const currencies: List<(Text, Text)> = [
  ("₦", "naira"),
  ("N", "naira"),
  ("NGN ", "naira"),
  ("$", "dollars"),
  ("£", "pounds"),
  ("€ ", "euros"),
]

const scales: List<(Text, Text)> = [
  ("k", " thousand"),
  ("m", " million"),
  (" m", " million"),
  (" million", " million"),
  ("bn", " billion"),
  ("tn", " trillion"),
  ("trn", " trillion"),
  (" TRN", " trillion"),
]

// These are one figure with a scale or without, and the slashed ones only with one.
const figures = split_at_bars("7|2.5|½|⅞|2½|1¼|2 ¾|2-½|2 1/2|2-3/4|12–1/3|2 3/16|2-1/16|1,500⅔")
const slashed = split_at_bars("1/2|3/4|9/10|1/16|15/20")

test "any figure is said as it is alone, then its scale, and then its currency, once" {
  (sign, currency) = currencies[each(0..currencies.size)]
  for (scale, spoken_scale) in scales + [("", "")] {
    for figure in if scale.is_empty() { figures } else { figures + slashed } {
      expected = "{said(figure)}{spoken_scale} {currency}"
      expect said("Pay {sign}{figure}{scale} now") == "Pay {expected} now"
      expect said("Pay {sign}{figure}{scale} {currency}.") == "Pay {expected}."
      expect said("Pay -{sign}{figure}{scale}") == "Pay minus {expected}"
      expect said("Pay ₦-{figure}{scale}") == "Pay minus {said(figure)}{spoken_scale} naira"
    }
  }
}

test "so is either end of a range" {
  (scale, spoken_scale) = each(("", ""), ("m", " million"), (" trn", " trillion"))
  ends = if scale.is_empty() { figures } else { figures + slashed }
  for low in ends {
    for high in ends {
      (from, to) = (said(low), "{said(high)}{spoken_scale} naira")

      // "7-½" is one figure.
      if low != "7" or not (slashed.has(high) or high is "½" | "⅞") {
        expect said("₦{low}-{high}{scale}") == "{from} to {to}"
      }

      if not scale.is_empty() {
        expect said("₦{low}k–{high}{scale}") == "{from} thousand to {to}"
      }

      if not slashed.has(low) {
        expect said("₦{low}-₦{high}{scale}") == "{from} naira to {to}"
      }
    }
  }
}

test "an entry or a cue for the figure or its fraction changes only that sound" {
  for (before, part, after) in [
    ("", "2", "½"),
    ("2", "½", ""),
    ("", "½", ""),
    ("", "2½", ""),
    ("", "1/2", ""),
    ("2 ", "1/2", ""),
    ("2-", "3/16", ""),
    ("", "2 1/2", ""),
  ] {
    (figure, list) = ("{before}{part}{after}", [entry(part, "zq")])
    expected = "{said(figure, list).replace("-", " and ")} million naira"
    expect said("₦{figure} million", list) == expected
    expect cued("₦{before}\{{part}|zq}{after} million") == expected
    expect said("₦500k-{figure}m", list) == "five hundred thousand to {expected}"
  }
}

test "a sum's whole part is never a year" {
  expect said(each("₦1960½", "₦1960 ½", "₦1960 1/2"))
    == "one thousand nine hundred and sixty and a half naira"
}

fn not_in_the_sum(text: Str) -> Text { said(text, [entry("9/11", "zq"), entry("24/7", "always")]) }

test not_in_the_sum {
  "₦15/20 or ₦1/2 each" => "fifteen naira/twenty or one naira/two each"
  "₦9/11"               => "₦zq"
  "₦5 24/7"             => "five naira always"
  "₦5 1/10/1960"        => "five naira the first of October nineteen sixty"
  "₦5 12/14 May"        => "five naira twelve the fourteenth of May"
  "₦2.50 ½ of it"       => "two naira fifty kobo one half of it"
  "₦5m ½ of it"         => "five million naira one half of it"
  "₦2\n\n½ million"     => "two naira | one half million"
  "N ½ or 2.5trn"       => "N one half or two point five trn"
}
