// Tries the rule that initials are said as letters, and don't cut a name in two.

import /src/spelling { cardinal, pair }
import ./helpers { cued, entry, said }
import ./manuscripts { split_at_bars }

test "initials that spell an abbreviation are still initials" {
  expect said("She met I.E. Okafor, E.G. Nwosu and C.I.E. Eze, i.e. the elders.")
    == "She met I E Okafor, E G Nwosu and C I E Eze, that is the elders."
}

test "so are those that spell a half of the day, unless they follow a time" {
  expect said(
    "In 1960 A.M. Bello met Dr. P.M. Obi and J.A.M. Eze at 5 P.M. Ada left at five P.M. Tunde stayed."
  )
    == "In nineteen sixty A M Bello met Doctor P M Obi and J A M Eze at five P M. | "
      + "Ada left at five P M. | Tunde stayed."
  expect said("She met A.M. Bello.", [entry("A.M.", "ay em")]) == "She met ay em Bello."
}

const capitals = "ABCDEFGHIJKLMNOPQRSTUVWXYZ"

test "any two capitals with periods are said as letters, alone or in a longer run" {
  (before, spoken_before) = each(("", ""), ("C.", "C "), ("Dr. ", "Doctor "))
  (after, spoken_after) = each(("", ""), ("O.", " O"))
  for first in capitals.chars {
    for second in capitals.chars {
      expect said("She met {before}{first}.{second}.{after} Eze at noon.")
        == "She met {spoken_before}{first} {second}{spoken_after} Eze at noon."
    }
  }
}

const not_times = split_at_bars(
  "|Go. |“Run!” |Ask Dr |Ask an |So did |After the War |In 1960 |In room 45 |In room 0 |By 2.5 |"
    + "Psalm 119:10 |At 5:75 |On 1/10/12 |On May 5 |For ₦5 |For $5.30 |At 5, |At 5\n\n|At 5 p.m. |"
    + "At forty |At twenty-five |In nineteen twelve |In nineteen oh five |In nineteen thirty "
)

test "where no time comes before them, they're read like any others, whatever gives their sound" {
  (first, second) = each(("I", "E"), ("E", "G"), ("A", "M"), ("P", "M"))
  for before in not_times {
    for after in split_at_bars(" Bello came.| Bello said.| The end.|” Ada left.|, Ada|\n\nAda|") {
      like_others = said("{before}Q.X.{after}")
      text = "{before}{first}.{second}.{after}"
      expect said(text) == like_others.replace("Q X", "{first} {second}")

      for end in ["", "."] {
        (written, other) = ("{first}.{second}{end}", "Q.X{end}")
        expected = said("{before}Q.X.{after}", [entry(other, "zq")])
        expect said(text, [entry(written, "zq")]) == expected
        expect cued(text.replace(written, "\{{written}|zq}")) == expected
      }
    }
  }
}

fn expect_time(time: Str) {
  for half in ["A.M.", "P.M."] {
    text = "She left at {time} {half} Ada stayed."
    expect said(text).ends_with(" M. | Ada stayed.")
    expect said(text, [entry(half, "zq")]).ends_with(" zq. | Ada stayed.")
    expect said(text, [entry("at {time}", "zq")]).ends_with(" M. | Ada stayed.")
  }
}

test "after any time of day, in figures or words, they may end a sentence" {
  hour = each(1..=12)
  name = cardinal(hour)
  for time in split_at_bars(
    "{hour}|0{hour % 10}30|{hour + 12}:30|{hour}:30:15|4-{hour}|dusk: {hour}|{name}|{name.upper_ascii()}|"
      + "{name} o’clock|{hour} o'clock|half past {name}|twenty-five to {name}|twelve noon"
  ) {
    expect_time(time)
  }

  for minute in 1..60 {
    expect_time("{hour}:{minute.zero_pad(2)}")
    expect_time("{hour}.{minute.zero_pad(2)}")
    expect_time("{name}{if minute % 2 == 0 { " " } else { "-" }}{pair(minute)}")
  }
}

test "a form with a small letter is never initials" {
  expect said("Towns, {each("E.g.", "e.G.")} Aba") == "Towns, for example Aba"
  expect said("Elders, {each("I.e.", "i.E.")} Obi") == "Elders, that is Obi"
  expect said("It was in the {each("a.m.", "A.m.", "a.M.")} Ada left.")
    == "It was in the A M. | Ada left."
}

test "the initial I doesn't cut a name in two" {
  expect said("She met I. Okafor. Then I. Okafor left.")
    == "She met I Okafor. | Then I Okafor left."
}

test "I is an initial like any other, except where the pronoun could end a sentence" {
  for word in "met told asked called named thanked uncle teacher at about against beside from like Then When If The Dear Ada".words() {
    expect said("{word} I. Okafor came.") == said("{word} J. Okafor came.").replace("J", "I")
  }

  for phrase in split_at_bars(
    "So did|So am|Neither can|Nor will|So have|Taller than|As tall as|Obi and|You or|It is|It was|Not|Only|Even|Nobody but|No, said|Didn't|Aren’t"
  ) {
    expect said("{phrase} I. Ada laughed.") == "{phrase} I. | Ada laughed."
  }
}
