// Tries the rule that an entry or a cue changes a sound, and not what the rules make of the text.

import ./helpers { cued, entry, said }

test "the rules see what was written inside an entry or a cue" {
  text = "He read Gen. 3:16 at half past five P.M. Ada paid ₦2½m to de Souza Bros. Then she left."
  expected = "He read Genesis three sixteen at dusk P M. | "
    + "Ada paid two and half million naira to deh SOO-za Brothers. | Then she left."
  list = [
    entry("3:16", "three sixteen"),
    entry("half past five", "dusk"),
    entry("2½", "two and half"),
    entry("de Souza", "deh SOO-za"),
  ]
  expect said(text, list) == expected

  var marked_up: Text = text
  for place in list {
    marked_up = marked_up.replace(place.written, "\{{place.written}|{place.spoken}}")
  }

  expect cued(marked_up) == expected
}

test "a unit or a half of the day is known only if an entry has no more than that" {
  for (unit, is_unit) in [("km/h", true), ("°C.", true), ("km /h", false), ("° C", false)] {
    expect said("1960 {unit}", [entry(unit, "zq")]).starts_with("one thousand") == is_unit
  }

  for (half, is_half) in [("p.m", true), ("A.m.", true), ("p. m.", false), ("p.m. sharp", false)] {
    expect said("5.30 {half}", [entry(half, "zq")]).starts_with("five thirty") == is_half
  }
}

test "what a cue has left of a title is read as a verse or a unit, but isn't counted" {
  list = [
    entry("3:16.", "x", :title),
    entry("1960 km.", "x", :title),
    entry("40 men.", "x", :title),
  ]
  expect cued(`Gen. {3|zq}:16. Eze`, list) == "Genesis zq:sixteen Eze"
  expect cued(`{So 1960|zq} km. Eze`, list) == "zq km Eze"
  expect cued(`no. {40|zq} men. Eze`, list) == "number zq men Eze"
}
