// The order of the rules for a number. The first that fits wins, so "1/2/1960" is a date before
// it's a fraction.

import ./dates
import ./measures
import ./numbers
import ./readings { Reading, is_fair }
import ./times
import ./tokens { NeedMore, Window }

// The window's next token is a number. The rule for fractions is passed in, since it asks here how
// a denominator would be read by itself.
pub fn read(window: Window, as_fraction: fn(Window) -> Reading? fails NeedMore) -> Reading {
  claim if succeeds and window.holds(1) { is_fair(result, window) }
  claim if window.is_closed { succeeds }

  measures.read_number(window)
    else dates.read_number(window)
    else times.read_number(window)
    else as_fraction(window)
    else numbers.read(window)
}
