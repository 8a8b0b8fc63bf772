import /tests/listener { heard }

test quantity {
  "0"          => "zero"
  "105"        => "one hundred and five"
  "1,001"      => "one thousand and one"
  "21,040,300" => "twenty-one million forty thousand three hundred"
  "3.140"      => "three point one four zero"
  ".5"         => "point five"
  "007"        => "zero zero seven"
  "1,2,30"     => "one, two, thirty"
  "2.10.1"     => "two point ten point one"
}

expect quantity("1000000000000000") == "one" + " zero".repeat(15)

test ordinal {
  1    => "first"
  12   => "twelfth"
  40   => "fortieth"
  103  => "one hundred and third"
  1000 => "one thousandth"
}

test year {
  800  => "eight hundred"
  1066 => "ten sixty-six"
  1900 => "nineteen hundred"
  1905 => "nineteen oh five"
  2007 => "two thousand and seven"
  3021 => "thirty twenty-one"
}

test "a listener hears the value that was written" (n: Whole) {
  expect heard(quantity("{n}")) == n and heard(quantity(n.with_commas())) == n
}

test "a listener hears every group of three digits, in every place" {
  for group in 0..1000 {
    for power in 0..5 {
      n = group * 1000.pow(power)
      expect heard(cardinal(n)) == n
    }
  }
}
