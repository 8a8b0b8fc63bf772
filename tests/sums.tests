// Tries the rule that a sum of money is said with the value that was written, fraction and all.

import ./helpers { cued, entry, said }
import ./manuscripts { split_at_bars }

fn read(text: Str) -> Text { said(text) }

test read {
  "₦1960 or N5,000"            => "one thousand nine hundred and sixty naira or five thousand naira"
  "₦2.50, £0.01, $1.00"        => "two naira fifty kobo, one penny, one dollar"
  "$1 or $1m or €2.55 billion" => "one dollar or one million dollars or two point five five billion euros"
  "N500 naira for N 5"         => "five hundred naira for N five"
}

test "a currency that's also written out is said once" {
  expect said("₦2.50 naira, $1 dollar or a $5 dollar bill")
    == "two point five zero naira, one dollar or a five dollar bill"
}

test "the k after an amount's kobo isn't a thousand, and their name is said once" {
  expect said("₦1,250.50k") == "one thousand two hundred and fifty naira fifty kobo"
  expect said("₦2.50 kobo, £2.50p, $0.05 cents")
    == "two naira fifty kobo, two pounds fifty pence, five cents"
  expect said("₦2.5k or $2.25k")
    == "two point five thousand naira or two point two five thousand dollars"
}

test "a range of money has one scale and one currency" {
  expect said("₦5-10m or $1–2 million") == "five to ten million naira or one to two million dollars"
  expect said("₦500k-2m or ₦500-700")
    == "five hundred thousand to two million naira or five hundred to seven hundred naira"
}

test "money isn't measured in metres" {
  expect said("₦5 m was lost. He paid $5 B. Obi said.")
    == "five million naira was lost. | He paid five dollars B Obi said."
}

test "a debt keeps its sign" {
  expect said(each("It was -₦500.", "It was ₦-500.", "It was -N500."))
    == "It was minus five hundred naira."
  expect said("(-$2.50) or -½") == "(minus two dollars fifty cents) or minus one half"
}

test "a hyphen before a currency is otherwise no sign" {
  expect said("₦5 -₦7, non-₦5 notes, the -N word, Flight N-500, 5$-7$")
    == "five naira to seven naira, non-five naira notes, the -N word, Flight N-five hundred, five$-seven$"
}

test "the author can pronounce the amount, the sign or the currency's name" {
  expect said("₦419", [entry("419", "four one nine")]) == "four one nine naira"
  expect said("₦2.50", [entry("₦", "NYE-ra")]) == "two point five zero NYE-ra"
  expect said("₦2.50", [entry("naira", "NYE-ra")]) == "two NYE-ra fifty kobo"
  expect said("5km", [entry("km", "kilo")]) == "five kilo"
}

test "a sum's fraction and its scale come before its currency" {
  expect said("He lost ₦2½ million, ₦2 1/2 million naira, ₦1/2 million and $1¼bn.")
    == "He lost two and a half million naira, two and a half million naira, one half million naira "
      + "and one and a quarter billion dollars."
  expect said("He owed ₦2½, then ₦2½-3m, then N2.5trn.", [entry("naira", "NYE-rah")])
    == "He owed two and a half NYE-rah, then two and a half to three million NYE-rah, "
      + "then two point five trillion NYE-rah."
}

const currencies: List<(Text, Text)> = [
  ("₦", "naira"),
  ("N", "naira"),
  ("NGN ", "naira"),
  ("$", "dollars"),
  ("£", "pounds"),
  ("€ ", "euros"),
]

const scales: List<(Text, Text)> = [
  ("k", " thousand"),
  ("m", " million"),
  (" m", " million"),
  (" million", " million"),
  ("bn", " billion"),
  ("tn", " trillion"),
  ("trn", " trillion"),
  (" TRN", " trillion"),
]

// These are one figure with a scale or without, and the slashed ones only with one.
const figures = split_at_bars("7|2.5|½|⅞|2½|1¼|2 ¾|2-½|2 1/2|2-3/4|12–1/3|2 3/16|2-1/16|1,500⅔")
const slashed = split_at_bars("1/2|3/4|9/10|1/16|15/20")

test "any figure is said as it is alone, then its scale, and then its currency, once" {
  (sign, currency) = currencies[each(0..currencies.size)]
  for (scale, spoken_scale) in scales + [("", "")] {
    for figure in if scale.is_empty() { figures } else { figures + slashed } {
      expected = "{said(figure)}{spoken_scale} {currency}"
      expect said("Pay {sign}{figure}{scale} now") == "Pay {expected} now"
      expect said("Pay {sign}{figure}{scale} {currency}.") == "Pay {expected}."
      expect said("Pay -{sign}{figure}{scale}") == "Pay minus {expected}"
      expect said("Pay ₦-{figure}{scale}") == "Pay minus {said(figure)}{spoken_scale} naira"
    }
  }
}

test "so is either end of a range" {
  (scale, spoken_scale) = each(("", ""), ("m", " million"), (" trn", " trillion"))
  ends = if scale.is_empty() { figures } else { figures + slashed }
  for low in ends {
    for high in ends {
      (from, to) = (said(low), "{said(high)}{spoken_scale} naira")

      // "7-½" is one figure.
      if low != "7" or not (slashed.has(high) or high is "½" | "⅞") {
        expect said("₦{low}-{high}{scale}") == "{from} to {to}"
      }

      if not scale.is_empty() {
        expect said("₦{low}k–{high}{scale}") == "{from} thousand to {to}"
      }

      if not slashed.has(low) {
        expect said("₦{low}-₦{high}{scale}") == "{from} naira to {to}"
      }
    }
  }
}

test "an entry or a cue for the figure or its fraction changes only that sound" {
  for (before, part, after) in [
    ("", "2", "½"),
    ("2", "½", ""),
    ("", "½", ""),
    ("", "2½", ""),
    ("", "1/2", ""),
    ("2 ", "1/2", ""),
    ("2-", "3/16", ""),
    ("", "2 1/2", ""),
  ] {
    (figure, list) = ("{before}{part}{after}", [entry(part, "zq")])
    expected = "{said(figure, list).replace("-", " and ")} million naira"
    expect said("₦{figure} million", list) == expected
    expect cued("₦{before}\{{part}|zq}{after} million") == expected
    expect said("₦500k-{figure}m", list) == "five hundred thousand to {expected}"
  }
}

test "a sum's whole part is never a year" {
  expect said(each("₦1960½", "₦1960 ½", "₦1960 1/2"))
    == "one thousand nine hundred and sixty and a half naira"
}

fn not_in_the_sum(text: Str) -> Text { said(text, [entry("9/11", "zq"), entry("24/7", "always")]) }

test not_in_the_sum {
  "₦15/20 or ₦1/2 each" => "fifteen naira/twenty or one naira/two each"
  "₦9/11"               => "₦zq"
  "₦5 24/7"             => "five naira always"
  "₦5 1/10/1960"        => "five naira the first of October nineteen sixty"
  "₦5 12/14 May"        => "five naira twelve the fourteenth of May"
  "₦2.50 ½ of it"       => "two naira fifty kobo one half of it"
  "₦5m ½ of it"         => "five million naira one half of it"
  "₦2\n\n½ million"     => "two naira | one half million"
  "N ½ or 2.5trn"       => "N one half or two point five trn"
}
