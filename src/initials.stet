// Reads initials, and tells them from what their letters could also spell.

import ./readings { Reading, is_fair, reading_of }
import ./times
import ./tokens { Token, Window }
import ./vocabulary { is_among, word_set }

// Returns true for "I.E." and "E.G.", which in capitals are always initials.
pub fn look_like_abbreviation(window: Window) -> Bool {
  starts_with_pair(window, "I", "E") or starts_with_pair(window, "E", "G")
}

// Returns true for "A.M." and "P.M." with no time before them, which makes them initials.
pub fn look_like_half_of_day(window: Window) -> Bool {
  (starts_with_pair(window, "A", "M") or starts_with_pair(window, "P", "M"))
    and not times.follows_time(window)
}

// Each letter has its period, and there's no space between them.
fn starts_with_pair(window: Window, first: Str, second: Str) -> Bool {
  window.at(0).text == first
    and window.touching(1) == "."
    and window.touching(2) == second
    and window.touching(3) == "."
}

const letter_labels = word_set("an block class grade plan vitamin wing")

// The pronoun "I" ends a sentence only after words like these. As an object it would be "me".
const pronoun_cues = word_set("""
  also am and as but can cannot could did do even had have is may might must neither nor not only or
  said say says shall should than thought was were will would
  """)

fn may_precede_pronoun(word: Token) -> Bool {
  is_among(word, pronoun_cues) or word.text.ends_with("n't") or word.text.ends_with("n’t")
}

pub fn read(window: Window) -> Reading? {
  claim if succeeds and window.holds(1) { is_fair(result, window) }
  claim if window.is_closed { succeeds }

  if not window.has_initial(0) { return none }

  // The letter isn't an initial in "Flat 4B.", "Plan B." or "So did I.", unless more of them
  // follow.
  letter = window.at(0)
  before = window.at(-1)
  is_pronoun = letter.text == "I" and may_precede_pronoun(before)
  is_in_label =
    is_among(before, letter_labels) or (before.kind is :number and letter.gap is :touching)
  if (is_pronoun or is_in_label) and not window.has_initial(2) { return none }
  reading_of(letter.text, 2, :initial)
}
