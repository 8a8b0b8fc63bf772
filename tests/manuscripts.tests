// What generated manuscripts are made of.

import random
import /src/lexicon { Pronunciation }
import /src/scanner
import /src/tokens { Role }

// Random text seldom sets off a rule, so a manuscript is made of these.
pub const fragments = split_at_bars(
  " | | | |\n|\r\n|\n\n|.|. |,|, |!|? |...|…|—|-|/|:|;|\"|“|”|'|’s|(|)|*|#|%|+|₦|N|°|½|\u{301}|\u{ad}|"
    + "Dr|Dr.|St.|Olr.|J.|I|IV|The|said|and|Ọlá|Mama|Put|etc.|e.g.|(Rtd.)|p.m.|No.|May|Oct|km|7 ft.|m|st|s|"
    + "0|1|12|30|419|1960|0803|3.5|1,000|99999999999999999999"
)

pub fn split_at_bars(text: Str) -> List<Text> { text.split('|').map(part => "{part}") }

pub type SmallSize = Int where 1 <= it <= 60

pub const list: List<Pronunciation> = [
  Pronunciation { written: "Ọlá", spoken: "aw-LAH" },
  Pronunciation { written: "Mama Put", spoken: "the food seller" },
  Pronunciation { written: "419", spoken: "fraud" },
  Pronunciation { written: "Olr", spoken: "oh-LOH-ree", role: :title },
]

pub fn manuscript(seed: Int) -> Text {
  var rng = random.new(seed)
  List.filled_by(150, _ => fragments[rng.below(fragments.size)]).join("")
}

// The same, with good cues, bad ones and stray parts of them.
pub fn cued_manuscript(seed: Int) -> Text {
  var rng = random.new(seed), text = ""
  for _ in 0..100 {
    some_text = List.filled_by(1 + rng.below(3), _ => fragments[rng.below(fragments.size)]).join("")
    text.add(match rng.below(16) {
      0 | 1 => "\{{some_text}|zq}"
      2 => "\{{some_text}|}"
      3 => `{[goat]| }`
      4 | 5 => "\{pause {rng.below(70_000)}}"
      6 => "{["\{", "}", "|", "\{pause ", "'ll", "rd"][rng.below(6)]}"
      else => fragments[rng.below(fragments.size)]
    })
  }

  text
}

// Returns entries for runs of a text's own tokens, marks included, in every role.
pub fn any_list(text: Str, edit rng: random.Rng) -> List<Pronunciation> {
  tokens = scanner.scan(text)
  var entries = List<Pronunciation>()
  for index in 0..rng.below(30) {
    run = tokens[rng.below(tokens.size)..].first_items(1 + rng.below(3))
    entries.push(Pronunciation {
      written: text[run[0].start..run[run.size - 1].end],
      spoken: "zq{"q".repeat(index)}",
      role: Role.all[rng.below(Role.all.size)],
    })

    // It's blank, or it contradicts an earlier one.
    { _ = lexicon.Lexicon.new(entries) } catch _ { _ = entries.pop() }
  }

  entries
}
