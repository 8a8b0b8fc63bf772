// Tries heights, units and their periods.

import /src/pieces { Options }
import ./helpers { entry, said }
import ./manuscripts { SmallSize, fragments, list }

fn read(text: Str) -> Text { said(text) }

test read {
  `She was 5'6". Tall.`       => "She was five foot six. | Tall."
  "Send 50k to 2m people"     => "Send fifty thousand to two million people"
  "1500m in 1 min"            => "one thousand five hundred metres in one minute"
  "12.5% at 38°C. Go 80 km/h" => "twelve point five percent at thirty-eight degrees Celsius. | Go eighty kilometres per hour"
  "A km away"                 => "A km away"
}

test "a unit's period is silent unless it ends the sentence" {
  expect said("He was 7 ft. tall. After 5 mins., he ate 2 kg. Then he slept.")
    == "He was seven feet tall. | After five minutes, he ate two kilograms. | Then he slept."
  expect said("A 7 ft.pole (2 m.) fell (“9 ft.”) Why 1 kg.? It's 3 km.")
    == "A seven feet pole (two metres) fell (“nine feet.”) | Why one kilogram? | It's three kilometres."
}

test "so it is when the author has given the unit a sound" {
  expect said("He was 7 ft. tall.", [entry(each("ft", "ft."), "fut")]) == "He was seven fut tall."
  expect said("He was 7 ft. tall.", [entry("7 ft", "seven fut")]) == "He was seven fut tall."
}

test "an ellipsis after a unit is passed on" {
  dots = each("...", "…", ". . .", " . . .", "....")
  expect said("It was 7 ft{dots} or 8 ft{dots} Go")
    == "It was seven feet{dots} or eight feet{dots} | Go"
}

test "a period is passed on after a sign, a scale, or letters that aren't read as a unit" {
  expect said("5%. or 9°. or ₦5m. or a km. away")
    == "five percent. or nine degrees. or five million naira. or a km. away"
  expect said("5%. or so", [entry("5%", "a twentieth")]) == "a twentieth. or so"
}

test "a distance isn't said as millions, nor millions as a distance" {
  expect said("He ran 100m towards the gate.") == "He ran one hundred metres towards the gate."
  expect said("20m Nigerians voted.") == "twenty million Nigerians voted."
}

test "a number before a unit is never a year, however an entry spells the unit" {
  for unit in "km m ft kg mph hrs % °C °F km/h m/hr".words() {
    for written in ["{unit}", "{unit}."] {
      expect said("It rose 1960 {unit}. or so", [entry(written, "zq")])
        .starts_with("It rose one thousand nine hundred and sixty zq")
    }
  }
}

test "a height may be written with primes" {
  expect said("In AD 3021 she stood 5′6\u{2033} tall.")
    == "In AD thirty twenty-one she stood five foot six tall."
}

test "a unit's period ends the sentences that any period would, and is silent otherwise" {
  (unit, spoken, entries) = each(
    ("ft", "feet", list),
    ("km/h", "kilometres per hour", list),
    ("km/h", "kays", list + [entry("km/h", "kays")]),
  )

  // The two readings differ in size, so neither may be divided.
  options = Options { max_piece_size: 1_000_000 }
  for first in fragments {
    for second in fragments {
      rest = "{first}{second} Obi came."
      plain = said("He had 7 yams.{rest}", entries, options)
      after = (plain.cut_text("yams.").1 else panic("a word was lost")).cut('|').0
      is_ellipsis = after.trim_start().starts_with(".")
      is_final = after.chars.all(c => c is ' ' | '”' | '"' | '’' | '\'' | ')')
      expected = plain.replace("yams.", if is_final { "{spoken}." } else { spoken })
      if not is_ellipsis {
        expect said("He had 7 {unit}.{rest}", entries, options).replace(" ", "")
          == expected.replace(" ", "")
      }
    }
  }
}

test "in mid-sentence, each unit is read and divided as if it had no period" (size: SmallSize) {
  options = Options { max_piece_size: size }
  for unit in "km m cm mm ft kg g mg ml mph hr hrs min mins yr yrs km/h m/hr °C °F".words() {
    for entries in [list, list + [entry(unit, "units")]] {
      expect said("It was 1 {unit}. or (20{unit}.) at 3 {unit}., they say", entries, options)
        == said("It was 1 {unit} or (20{unit}) at 3 {unit}, they say", entries, options)
    }
  }
}
