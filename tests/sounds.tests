// Tries the cue that gives the sound of one place.

import /src/pieces { Options, Word }
import ./helpers { cued, entry, hidden, mistakes, outline, read_all, with_cues }

const at_seven = `Light went at {7.30|seven thirty}. It weighed 7.30 kg.`

test "a cue gives the sound of its own place alone, and is highlighted whole" {
  expect outline(at_seven, options: with_cues) == [
    "0..35 sentence 450: Light went at seven thirty.",
    "35..54 end_of_text 900: It weighed seven point three zero kilograms.",
  ]
  expect hidden(at_seven) == ["14..15 19..33", ""]
  expect read_all(at_seven, options: with_cues)[0].words[3]
    == Word { start: 14, end: 33, spoken_start: 14, spoken_end: 26 }
}

test "with cues off, it's only text" {
  first = read_all(at_seven)[0]
  expect first.spoken == `Light went at {seven point three zero|seven thirty}.`
  expect first.hidden.is_empty() and first.mistakes.is_empty()
}

test "it beats the list, and no entry reaches into it or across it" {
  list = [entry("Ade", "ah-DEH"), entry("mama put", "food seller")]
  expect cued(`{Ade|AH-day}’s mama {put|poot} fed Ade and the mama put.`, list)
    == "AH-day's mama poot fed ah-DEH and the food seller."
  expect cued(`{mama|ma} put, mama {*|star} put, {mama put|Ade}`, list)
    == "ma put, mama star put, Ade"
}

test "it keeps its part in a date or an amount, and a title or a month is still one" {
  list = [entry("Ọ̀pẹ", "aw-PEH", :month), entry("Olr.", "oh-LOH-ree", :title)]
  expect cued(
    `On 43 {Ọ̀pẹ|OH-peh} 3021, {Olr.|Queen} Eze paid {Dr|Doc}. Obi ₦{419|four one nine}.`,
    list,
  ) == "On the forty-third of OH-peh thirty twenty-one, Queen Eze paid Doc Obi four one nine naira."
  expect cued(`{Olr|Queen}. Eze met Mr and {the Olr|her}. Obi`, list)
    == "Queen Eze met Mr and her Obi"
  expect cued(`Lt {Col|kernel} Obi came on 5 {May|mae} 3021`)
    == "Lieutenant kernel Obi came on the fifth of mae thirty twenty-one"
  expect cued(`On the {21st|last}. Obi came.`, [entry("st", "saint", :title)])
    == "On the last. | Obi came."
}

test "a good cue still counts after a mistake" {
  text = `Ade{bayo|x} left {pause soon} at {ten {2-0|two nil}.`
  expect cued(text) == `Ade{bayo|x} left {pause soon} at {ten two nil.`
  expect mistakes(text) == [3, 10, 17, 28, 33]
  expect hidden(text) == ["38..39 42..51"]
}

fn with_sounds(text: Str) -> Text { cued(text) }

test with_sounds {
  "\{a| \t b \r\n c\u{a0}}."      => "b c."
  `{a|Dr. 5 km. *So*} ends`       => "Dr. 5 km. *So* ends"
  `({ a |x})`                     => "( x )"
  "a\n\{\nb\n|x}\nc"              => "a x c"
  "a\n\{* * *|meanwhile}\nb"      => "a meanwhile b"
  "a\n\{#|hash}\nb"               => "a hash b"
  `{pause 5|x}`                   => "x"
  `{Chai!|CHAH-ee!} Run`          => "CHAH-ee! | Run"
  `Ask Prof{.|dot} Obi`           => "Ask Professor dot Obi"
  `{Ade|x}ʼLL {a b|y}'ve {3|z}'s` => "x'll y've z's"
  `{Ade|x}{[1]|}’s`               => "x's"
  `{Ade|x}{pause 5}’s goat`       => "x's | goat"
  `{Ade|x}{[1]|}{bayo|y}`         => "x y"
  `{Ade|x}{bayo|y}`               => `x{bayo|y}`
  `{Dr.|Doc}Obi {a 3|x}km`        => "Doc Obi x km"
  `{(a)|x}.5`                     => "x point five"
  "\{=\u{338}a|x}'s"              => "x's"
}

test "its ending is highlighted with it, and it's never divided" {
  options = Options { cues: true, max_piece_size: 5 }
  expect read_all(`So {Ade|one, two. Three}'s did`, options: options)[1].words
    == [Word { start: 3, end: 26, spoken_start: 0, spoken_end: 17 }]
}
