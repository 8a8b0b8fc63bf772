test quantity {
  "0"          => "zero"
  "105"        => "one hundred and five"
  "1,001"      => "one thousand and one"
  "21,040,300" => "twenty-one million forty thousand three hundred"
  "3.140"      => "three point one four zero"
  ".5"         => "point five"
  "007"        => "zero zero seven"
  "1,2,30"     => "one, two, thirty"
  "2.10.1"     => "two point ten point one"
}

expect quantity("1000000000000000") == "one" + " zero".repeat(15)

test ordinal {
  1    => "first"
  12   => "twelfth"
  40   => "fortieth"
  103  => "one hundred and third"
  1000 => "one thousandth"
}

test year {
  800  => "eight hundred"
  1066 => "ten sixty-six"
  1900 => "nineteen hundred"
  1905 => "nineteen oh five"
  2007 => "two thousand and seven"
  3021 => "thirty twenty-one"
}

// Works out the value as a listener would, with its own list of words.
fn heard(spoken: Str) -> Int {
  units = "zero one two three four five six seven eight nine ten eleven twelve thirteen fourteen fifteen sixteen seventeen eighteen nineteen".words()
    .list()
  decades = "- - twenty thirty forty fifty sixty seventy eighty ninety".words().list()
  powers = "- thousand million billion trillion".words().list()
  var total = 0, group = 0
  for word in spoken.replace("-", " ").words() {
    if units.find(word) is some(value) {
      group += value
    } else if decades.find(word) is some(value) {
      group += 10 * value
    } else if powers.find(word) is some(power) {
      (total, group) = (total + group * 1000.pow(power), 0)
    } else if word == "hundred" {
      group *= 100
    } else {
      expect word == "and"
    }
  }

  total + group
}

test "a listener hears the value that was written" (n: Whole) {
  expect heard(quantity("{n}")) == n and heard(quantity(n.with_commas())) == n
}

test "a listener hears every group of three digits, in every place" {
  for group in 0..1000 {
    for power in 0..5 {
      n = group * 1000.pow(power)
      expect heard(cardinal(n)) == n
    }
  }
}
