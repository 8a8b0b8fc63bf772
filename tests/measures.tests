import ./helpers { entry, said }

fn read(text: Str) -> Text { said(text) }

test read {
  `She was 5'6". Tall.`        => "She was five foot six. | Tall."
  "₦1960 or N5,000"            => "one thousand nine hundred and sixty naira or five thousand naira"
  "₦2.50, £0.01, $1.00"        => "two naira fifty kobo, one penny, one dollar"
  "$1 or $1m or €2.55 billion" => "one dollar or one million dollars or two point five five billion euros"
  "N500 naira for N 5"         => "five hundred naira for N five"
  "Send 50k to 2m people"      => "Send fifty thousand to two million people"
  "1500m in 1 min"             => "one thousand five hundred metres in one minute"
  "12.5% at 38°C. Go 80 km/h"  => "twelve point five percent at thirty-eight degrees Celsius. | Go eighty kilometres per hour"
  "A km away"                  => "A km away"
}

test "the author can pronounce the amount, the sign or the currency's name" {
  expect said("₦419", [entry("419", "four one nine")]) == "four one nine naira"
  expect said("₦2.50", [entry("₦", "NYE-ra")]) == "two point five zero NYE-ra"
  expect said("₦2.50", [entry("naira", "NYE-ra")]) == "two NYE-ra fifty kobo"
  expect said("5km", [entry("km", "kilo")]) == "five kilo"
}

test "a unit's period is silent unless it ends the sentence" {
  expect said("He was 7 ft. tall. After 5 mins., he ate 2 kg. Then he slept.")
    == "He was seven feet tall. | After five minutes, he ate two kilograms. | Then he slept."
  expect said("A 7 ft.pole (2 m.) fell (“9 ft.”) Why 1 kg.? It's 3 km.")
    == "A seven feet pole (two metres) fell (“nine feet.”) | Why one kilogram? | It's three kilometres."
}

test "so it is when the author has given the unit a sound" {
  expect said("He was 7 ft. tall.", [entry(each("ft", "ft."), "fut")]) == "He was seven fut tall."
  expect said("He was 7 ft. tall.", [entry("7 ft", "seven fut")]) == "He was seven fut tall."
}

test "an ellipsis after a unit is passed on" {
  dots = each("...", "…", ". . .", " . . .", "....")
  expect said("It was 7 ft{dots} or 8 ft{dots} Go")
    == "It was seven feet{dots} or eight feet{dots} | Go"
}

test "a period is passed on after a sign, a scale, or letters that aren't read as a unit" {
  expect said("5%. or 9°. or ₦5m. or a km. away")
    == "five percent. or nine degrees. or five million naira. or a km. away"
  expect said("5%. or so", [entry("5%", "a twentieth")]) == "a twentieth. or so"
}

test "a currency that's also written out is said once" {
  expect said("₦2.50 naira, $1 dollar or a $5 dollar bill")
    == "two point five zero naira, one dollar or a five dollar bill"
}

test "the k after an amount's kobo isn't a thousand, and their name is said once" {
  expect said("₦1,250.50k") == "one thousand two hundred and fifty naira fifty kobo"
  expect said("₦2.50 kobo, £2.50p, $0.05 cents")
    == "two naira fifty kobo, two pounds fifty pence, five cents"
  expect said("₦2.5k or $2.25k")
    == "two point five thousand naira or two point two five thousand dollars"
}

test "a range of money has one scale and one currency" {
  expect said("₦5-10m or $1–2 million") == "five to ten million naira or one to two million dollars"
  expect said("₦500k-2m or ₦500-700")
    == "five hundred thousand to two million naira or five hundred to seven hundred naira"
}

test "money isn't measured in metres" {
  expect said("₦5 m was lost. He paid $5 B. Obi said.")
    == "five million naira was lost. | He paid five dollars B Obi said."
}

test "a debt keeps its sign" {
  expect said(each("It was -₦500.", "It was ₦-500.", "It was -N500."))
    == "It was minus five hundred naira."
  expect said("(-$2.50) or -½") == "(minus two dollars fifty cents) or minus one half"
}

test "a hyphen before a currency is otherwise no sign" {
  expect said("₦5 -₦7, non-₦5 notes, the -N word, Flight N-500, 5$-7$")
    == "five naira to seven naira, non-five naira notes, the -N word, Flight N-five hundred, five$-seven$"
}

test "a distance isn't said as millions, nor millions as a distance" {
  expect said("He ran 100m towards the gate.") == "He ran one hundred metres towards the gate."
  expect said("20m Nigerians voted.") == "twenty million Nigerians voted."
}

test "a number before a unit is never a year, however an entry spells the unit" {
  for unit in "km m ft kg mph hrs % °C °F km/h m/hr".words() {
    for written in ["{unit}", "{unit}."] {
      expect said("It rose 1960 {unit}. or so", [entry(written, "zq")])
        .starts_with("It rose one thousand nine hundred and sixty zq")
    }
  }
}

test "a height may be written with primes" {
  expect said("In AD 3021 she stood 5′6\u{2033} tall.")
    == "In AD thirty twenty-one she stood five foot six tall."
}
