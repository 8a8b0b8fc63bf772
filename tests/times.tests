// Tries times of day. initials.tests has "A.M." and "P.M." as initials.

import ./helpers { said }
import ./manuscripts { split_at_bars }

fn time(text: Str) -> Text { said(text) }

test time {
  "10:30:15"                      => "ten thirty and fifteen seconds"
  "10:30, 9:05, 7:00, 18:00"      => "ten thirty, nine oh five, seven o'clock, eighteen hundred"
  "7:00pm or 5.30 a.m. or 5.30"   => "seven P M or five thirty A M or five point three zero"
  "I am up at 6am."               => "I am up at six A M."
  "He left at 5 p.m. Ada stayed." => "He left at five P M. | Ada stayed."
  "At 5:15 P.M. Ada left."        => "At five fifteen P M Ada left."
  "Come at five p.m. Monday."     => "Come at five P M Monday."
}

test "a number after a time's colon and a space isn't its seconds" {
  expect time("At 10:30: 15 men came") == "At ten thirty: fifteen men came"
}

test "a time that's a whole sentence ends it" {
  expect time("“When?” “At 5 p.m.” She nodded.") == "“When?” | “At five P M.” | She nodded."
}

test "where its sentence can't go on, a time that opens it ends like any other" {
  word = each("At", "By", "Around", "After", "Before")
  clock = each("5 p.m.", "5:15 A.M.", "5.30p.m.")
  for rest in split_at_bars(
    "” She left.|\" Ada left.|” Ada said.|” she said.|’” Go.|) He left.|”\n\nGo.|\n\nGo.|"
  ) {
    expect time("{word} {clock}{rest}") == time("Till {clock}{rest}").replace("Till", word)
  }
}
