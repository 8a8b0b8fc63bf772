// Spells numbers in words, as they're said in Nigeria and Britain.

const small: List<Text> = [
  "zero", "one", "two", "three", "four", "five", "six", "seven", "eight", "nine", "ten", "eleven",
  "twelve", "thirteen", "fourteen", "fifteen", "sixteen", "seventeen", "eighteen", "nineteen",
]

const tens: List<Text> = [
  "twenty", "thirty", "forty", "fifty", "sixty", "seventy", "eighty", "ninety",
]

const scales: List<(Int, Text)> = [
  (1_000_000_000_000, "trillion"),
  (1_000_000_000, "billion"),
  (1_000_000, "million"),
  (1000, "thousand"),
]

// Listeners don't know the names above a trillion, so a larger number is said digit by digit.
pub type Whole = Int where 0 <= it < 1_000_000_000_000_000

fn under_hundred(n: Int) -> Text {
  require 0 <= n < 100

  if n < 20 { return small[n] }
  if n % 10 == 0 { tens[n / 10 - 2] } else { "{tens[n / 10 - 2]}-{small[n % 10]}" }
}

fn add_group(edit words: List<Text>, n: Int, has_and: Bool) {
  require 0 <= n < 1000

  if n >= 100 { words.push("{small[n / 100]} hundred") }
  if n % 100 == 0 { return }
  if n >= 100 or has_and { words.push("and") }
  words.push(under_hundred(n % 100))
}

pub fn cardinal(n: Whole) -> Text {
  if n == 0 { return "zero" }

  var words = List<Text>()
  for (scale, name) in scales {
    group = n / scale % 1000
    if group == 0 { continue }
    add_group(edit words, group, false)
    words.push(name)
  }

  add_group(edit words, n % 1000, n >= 1000)
  words.join(" ")
}

const irregular_ordinals: List<(Text, Text)> = [
  ("one", "first"),
  ("two", "second"),
  ("three", "third"),
  ("five", "fifth"),
  ("eight", "eighth"),
  ("nine", "ninth"),
  ("twelve", "twelfth"),
  ("y", "ieth"),
]

pub fn ordinal(n: Whole) -> Text {
  words = cardinal(n)
  for (ending, replacement) in irregular_ordinals {
    if words.strip_suffix(ending) is some(stem) { return stem + replacement }
  }

  words + "th"
}

// Says the last two digits of a year or a time: "oh five" or "sixty".
pub fn pair(n: Whole) -> Text {
  if n < 10 { "oh {cardinal(n)}" } else { cardinal(n) }
}

pub fn year(n: Whole) -> Text {
  if not 1000 <= n <= 9999 or n % 1000 < 10 { return cardinal(n) }
  "{cardinal(n / 100)} {if n % 100 == 0 { "hundred" } else { pair(n % 100) }}"
}

// Turns "sixty" into "sixties".
pub fn plural(words: Str) -> Text {
  if words.strip_suffix("y") is some(stem) { return stem + "ies" }
  words + if words.ends_with("x") { "es" } else { "s" }
}

// Says each digit, and skips anything else.
pub fn digits(written: Str) -> Text {
  written.bytes.filter_map(byte => byte.to_digit(10)).map(digit => small[digit]).join(" ")
}

// Returns the value of digits that may have a comma between each three.
pub fn whole(written: Str) -> Whole? {
  groups = written.split(',').list()
  for index, group in groups {
    fits = if index > 0 { group.size == 3 } else { groups.size == 1 or group.size <= 3 }
    if not fits { return none }
  }

  Whole.of(try written.replace(",", "").to_int())
}

// Says a number that has no special meaning: digits, with any commas and periods between them.
pub fn quantity(written: Str) -> Text {
  (before, rest) = written.cut('.')
  after = rest else return integer(written)
  if after.has('.') or after.has(',') {
    return written.split('.').map(integer).join(" point ").trim()
  }

  "{integer(before)} point {digits(after)}".trim()
}

// Commas that don't group thousands make a list, as in "1,2,3".
fn integer(written: Str) -> Text {
  unpadded(written) else written.split(',').map(item => unpadded(item) else digits(item)).join(", ")
}

fn unpadded(written: Str) -> Text? {
  if written.size > 1 and written.starts_with("0") { none } else { cardinal(try whole(written)) }
}
