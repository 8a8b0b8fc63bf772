// Reads the figure in a sum of money, which may have a fraction.

import ./currencies { is_scale }
import ./fractions { Lead, may_be_whole_part }
import ./spelling
import ./tokens { Window }
import ./unpacking { read_whole }

// Returns true if a sum's figure starts at `offset`.
pub fn starts(window: Window, offset: Size) -> Bool {
  claim if window.is_closed { succeeds }

  window.at(offset).kind is :number or read(window, offset) is not none
}

// Returns true if the tokens at `offset` are a dash and the other end of a range.
pub fn starts_range(window: Window, offset: Size) -> Bool {
  is_dash_between(window, offset) and starts(window, offset + 1)
}

fn is_dash_between(window: Window, offset: Size) -> Bool {
  window.touching(offset) is "-" | "–" and window.at(offset + 1).gap is :touching
}

// Returns a part for each token of the figure at `offset`.
pub fn read(window: Window, offset: Size) -> List<Text>? {
  claim if window.is_closed { succeeds }
  claim if succeeds and result is some(parts) {
    parts.size > 0 and window.holds(offset + parts.size)
  }

  figure = try longest(window, offset)
  if not figure.needs_scale or has_scale(window, offset + figure.parts.size) { return figure.parts }

  // "₦15/20" is fifteen naira.
  first = window.at(offset)
  if first.kind is :number { [spelling.quantity(first.text)] } else { none }
}

// Returns true if a scale is at `offset`, or after the rest of a range, as in "₦1/2-1m".
fn has_scale(window: Window, offset: Size) -> Bool {
  claim if window.is_closed { succeeds }

  if not is_dash_between(window, offset) { return is_scale(window.at(offset)) }
  longest(window, offset + 1) is some(end) and is_scale(window.at(offset + 1 + end.parts.size))
}

// A fraction with a slash and no whole part is a sum's figure only if it has a scale.
data Figure { parts: List<Text>, needs_scale: Bool = false }

fn longest(window: Window, offset: Size) -> Figure? {
  claim if window.is_closed { succeeds }
  claim if succeeds and result is some(figure) {
    figure.parts.size > 0 and window.holds(offset + figure.parts.size)
  }

  if with_fraction(window, offset) is some(figure) { return figure }

  Figure { parts: try read_whole(window.at(offset), written => with_fraction(written, 0)?.parts) }
}

// As in "2", "½", "1/2", "2½", "2 1/2" or "2-1/2".
fn with_fraction(window: Window, offset: Size) -> Figure? {
  claim if window.is_closed { succeeds }
  claim if succeeds and result is some(figure) {
    figure.parts.size > 0 and window.holds(offset + figure.parts.size)
  }

  first = window.at(offset)
  if fraction(window, offset, :nothing) is some(parts) {
    return Figure { parts, needs_scale: first.kind is not :mark }
  }

  if first.kind is not :number { return none }
  number: List<Text> = [spelling.quantity(first.text)]

  // A currency or a range's dash comes before it, so unlike a number in prose it can't be a year,
  // or the end of a time or a date.
  rest = if not may_be_whole_part(first) {
    if window.at(offset + 1).gap is :touching {
      fraction(window, offset + 1, :nothing)
    } else {
      none
    }
  } else if is_dash_between(window, offset + 1) {
    fraction(window, offset + 2, :hyphen).map(parts => ["and"] + parts)
  } else {
    fraction(window, offset + 1, :whole_part)
  }

  Figure { parts: number + (rest else []) }
}

// Returns a part for each token of the fraction at `offset`.
fn fraction(window: Window, offset: Size, lead: Lead) -> List<Text>? {
  claim if window.is_closed { succeeds }
  claim if succeeds and result is some(parts) {
    parts.size > 0 and window.holds(offset + parts.size)
  }

  first = window.at(offset)
  if first.kind is not :word { return unmerged_fraction(window, offset, lead) }
  read_whole(first, written => unmerged_fraction(written, 0, lead))
}

fn unmerged_fraction(window: Window, offset: Size, lead: Lead) -> List<Text>? {
  claim if window.is_closed { succeeds }
  claim if succeeds and result is some(parts) {
    parts.size > 0 and window.holds(offset + parts.size)
  }

  written = try fractions.written_at(window, offset)

  // In prose a scale takes the denominator, as in "15/20k". In a sum it's the whole figure's, and
  // only padding takes one.
  is_fraction = if written.form is :over and is_scale(window.at(offset + 3)) {
    window.at(offset + 2).text == "{written.bottom}"
  } else {
    written.keeps_denominator(window, offset)
  }

  if is_fraction { written.say(lead) } else { none }
}
