// What generated manuscripts are made of.

import random
import /src/lexicon { Pronunciation }

// Random text seldom sets off a rule, so a manuscript is made of these.
pub const fragments = split_at_bars(
  " | | | |\n|\r\n|\n\n|.|. |,|, |!|? |...|…|—|-|/|:|;|\"|“|”|'|’s|(|)|*|#|%|+|₦|N|°|½|\u{301}|\u{ad}|"
    + "Dr|Dr.|St.|Olr.|J.|I|IV|The|said|and|Ọlá|Mama|Put|etc.|e.g.|(Rtd.)|p.m.|No.|May|Oct|km|7 ft.|m|st|s|"
    + "0|1|12|30|419|1960|0803|3.5|1,000|99999999999999999999"
)

pub fn split_at_bars(text: Str) -> List<Text> { text.split('|').map(part => "{part}") }

pub type SmallSize = Int where 1 <= it <= 60

pub const list: List<Pronunciation> = [
  Pronunciation { written: "Ọlá", spoken: "aw-LAH" },
  Pronunciation { written: "Mama Put", spoken: "the food seller" },
  Pronunciation { written: "419", spoken: "fraud" },
  Pronunciation { written: "Olr", spoken: "oh-LOH-ree", role: :title },
]

pub fn manuscript(seed: Int) -> Text {
  var rng = random.new(seed)
  List.filled_by(150, _ => fragments[rng.below(fragments.size)]).join("")
}
