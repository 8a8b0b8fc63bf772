// Tries every way from a title with no period to a name, against a plain model of the rule.

import random
import /src/pieces { Options }
import ./helpers { entry, said }

type Kind = title | bracketed_title | rtd | link | name | other

// `without_name` is what's said if it leads to no name, and `with_name` if it leads to one.
data Step { kind: Kind, written: Text, without_name: Text, with_name: Text }

fn step(kind: Kind, written: Str, without_name: Str, with_name: Str? = none) -> Step {
  Step { kind, written, without_name, with_name: with_name else without_name }
}

const steps: List<Step> = [
  step(:title, "Mr", "Mr", "Mister"),
  step(:title, "*GEN*", "GEN", "General"),
  step(:title, "Prof.", "Professor"),
  step(:title, "olr", "oh-LOH-ree"),
  step(:title, "H.R.M.", "His Majesty"),
  step(:bracketed_title, "(Mrs)", "(Mrs)", "(Missus)"),
  step(:bracketed_title, "[_Dr_]", "[Dr]", "[Doctor]"),
  step(:bracketed_title, "(Rev.)", "(Reverend)"),
  step(:bracketed_title, "(H.R.M)", "(His Majesty)"),
  step(:rtd, "(Rtd)", "(retired)"),
  step(:rtd, "(rtd.)", "(retired)"),
  step(:link, "and", "and"),
  step(:link, "AND", "AND"),
  step(:link, "&", "and"),
  step(:name, "Obi", "Obi"),
  step(:name, "J. Eze", "J Eze"),
  step(:other, "or", "or"),
  step(:other, "Z", "Z"),
  step(:other, "(Ada)", "(Ada)"),
  step(:other, "(Dr too)", "(Dr too)"),
  step(:other, "(Dr Ada)", "(Doctor Ada)"),
]

const list = [entry("olr", "oh-LOH-ree", :title), entry("H.R.M.", "His Majesty", :title)]

const undivided = Options { max_piece_size: 1_000_000 }

// Says whether the first of these steps leads to a name.
fn leads_to_name(way: [Step]) -> Bool {
  for index in 1..way.size {
    next = way[index]

    // The second is for "the Lt Col.", which would otherwise be half read.
    if next.kind is :name
        or (way[index - 1].written is "Mr" | "*GEN*" | "olr"
          and next.written is "Prof." | "H.R.M.") {
      return true
    }

    linked = way[index + 1..].first_where(later => later.kind is not :rtd)?.kind
    if next.kind is :other
        or (next.kind is :link and linked is not some(:title | :bracketed_title)) {
      return false
    }
  }

  false
}

fn expect_as_modeled(way: [Step], space: Str = " ") {
  expected = List.filled_by(way.size, i => if leads_to_name(way[i..]) {
    way[i].with_name
  } else {
    way[i].without_name
  })

  expect said("Ask {way.map(next => next.written).join(space)} now", list, undivided)
    == "Ask {expected.join(" ")} now"
}

test "every way of three steps, with a name after it and without" {
  first = steps[each(0..steps.size)]
  for second in steps {
    for third in steps {
      expect_as_modeled([first, second, third])
      expect_as_modeled([first, second, third, step(:name, "Bello", "Bello")])
    }
  }
}

test "longer ways, across lines" (seed: Int) {
  var rng = random.new(seed)
  expect_as_modeled(List.filled_by(60, _ => steps[rng.below(steps.size)]), "\n")
}

test "a way may have any length" {
  expect said("{"Mr and Dr (Mrs) & ".repeat(200)}Ms Obi", [], undivided)
    == "{"Mister and Doctor (Missus) and ".repeat(200)}Miz Obi"
}

test "no way crosses a break, a comma or a bullet" {
  words = "Mr and Dr ( Mrs ) Obi".words().list()
  (cut, mark) = (each(1..words.size), each("\n\n", "\n* * *\n", ", ", " • "))
  speech = said("{words[..cut].join(" ")}{mark}{words[cut..].join(" ")}")
  expect speech.starts_with("Mr") and speech.contains("Doctor") == (cut <= 2)
}

test "an entry for any part of the way changes only that part" {
  parts: List<(Text, Text)> = [
    ("Mr", "Mister"),
    ("&", "and"),
    ("H.R.M.", "His Majesty"),
    ("Gen", "General"),
    ("(Rtd.)", "(retired)"),
    ("AND", "AND"),
    ("Dr", "Doctor"),
    ("(Mrs)", "(Missus)"),
    ("J.", "J"),
    ("Obi", "Obi"),
  ]
  for from in 0..parts.size {
    for to in from + 1..=parts.size {
      phrase = parts[from..to].map(part => part.0).join(" ")
      expect said(parts.map(part => part.0).join(" "), list + [entry(phrase, "zq")])
        == (parts[..from].map(part => part.1) + ["zq"] + parts[to..].map(part => part.1)).join(" ")
    }
  }
}

test "a surname that's spelled like a title is still a name" {
  expect said("Mr and Mrs Barr met Dr Sen today") == "Mister and Missus Barr met Doctor Sen today"
  expect said("Mr Gen left", [entry("Gen", "Jen")]) == "Mister Jen left"
}
