// Tries dates.

import ./helpers { entry, said }
import ./manuscripts { split_at_bars }

fn date(text: Str) -> Text { said(text) }

test "a date in figures has its day first" {
  expect date(each("1/10/1960", "01-10-1960", "1.10.1960", "1 October 1960", "1st Oct. 1960"))
    == "the first of October nineteen sixty"
}

test date {
  "Obi (b. 1930, d. 1967)"      => "Obi (born nineteen thirty, died nineteen sixty-seven)"
  "1960-10-01"                  => "October the first nineteen sixty"
  "10/31/05"                    => "October the thirty-first oh five"
  "31/02/3021"                  => "the thirty-first of February thirty twenty-one"
  "On the 32nd of May"          => "On the thirty-second of May"
  "Sept. 2nd, 3021 came"        => "September the second, thirty twenty-one came"
  "It was 5 Dec. Jan was cold." => "It was the fifth of December. | Jan was cold."
  "Give May 5 goats"            => "Give May five goats"
}

test "the author can invent months, and pronounce any part of a date" {
  list = [entry("Ọ̀pẹ", "aw-PEH", :month), entry("October", "ok-TOH-ba"), entry("1960", "Freedom")]
  expect said("43 Ọ̀pẹ 3021", list) == "the forty-third of aw-PEH thirty twenty-one"
  expect said(each("1 October 1960", "1/10/1960"), list) == "the first of ok-TOH-ba Freedom"
}

test "a short month is spelled out after \"of\"" {
  expect date("On the 1st of Oct. we left.") == "On the first of October we left."
}

test "in every form of date, a short month is read as the full one" {
  month = each("January", "February", "August", "September", "October", "December")
  short = month.first_bytes(3) + each("", ".")
  for form in split_at_bars(
    "1 @|1st @|the 1st of @|the 22nd of @, 3021|@ 1|@ 1st, 3021|@ 3021|12–14 @"
  ) {
    for rest in [" we left.", ", at dawn"].map(text => "{text}") {
      expect date("By {form.replace("@", short)}{rest}")
        == date("By {form.replace("@", month)}{rest}")
    }
  }
}
