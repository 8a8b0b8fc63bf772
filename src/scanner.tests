fn texts(text: Str) -> Text { scan(text).map(token => token.text).join("|") }

test texts {
  ""                    => ""
  "Ada ran, fast."      => "Ada|ran|,|fast|."
  "3.5 or 1,000.25."    => "3.5|or|1,000.25|."
  "3, 4. 5"             => "3|,|4|.|5"
  "a .5 ($.50) No.5"    => "a|.5|(|$|.50|)|No|.|5"
  "3...4 -- no-one"     => "3|...|4|--|no|-|one"
  "'don’t' Ma'aji'"     => "'|don’t|'|Ma'aji|'"
  "N500 3rd"            => "N|500|3|rd"
  "O\u{323}la\u{301}"   => "Ọlá"
  "\u{feff}La\u{ad}gos" => "Lagos"
  "a\u{0}b\u{a0}c"      => "a|b|c"
}

fn last_gap(text: Str) -> Gap? { scan(text).last()?.gap }

test last_gap {
  "a,"         => some(:touching)
  "a\nb"       => some(:space)
  "a\r\nb"     => some(:space)
  "a\nb\nc"    => some(:space)
  "a\n \t\nb"  => some(:paragraph)
  "a\r\n\r\nb" => some(:paragraph)
  "a\r\rb"     => some(:paragraph)
  "a\u{2029}b" => some(:paragraph)
}

test "positions count the bytes of the source" {
  expect scan(" O\u{323}la ₦2.5.").map(token => (token.start, token.end))
    == [(1, 6), (7, 10), (10, 13), (13, 14)]
}

test "a window waits for text that hasn't come, and never sees another paragraph" {
  var window = Window.new()
  for token in scan("a b\n\nc d") { window.push(token) }
  expect window.at(1).text == "b" and window.at(2).kind == :edge and window.at(9).kind == :edge

  window.advance(2)
  expect window.at(-1).kind == :edge
  expect window.at(2) fails tokens.NeedMore {}

  window.advance(1)
  window.close()
  expect window.at(-1).text == "c" and window.at(-2).kind == :edge and window.at(1).kind == :edge
}
