// Decides whether a title that has no period is a title, which it is if it leads to a name. The way
// there may have any length, as in "Maj Gen (Rtd) and Dr (Mrs) Obi", so it's followed a token at a
// time.

import ./lexicon { Lexicon }
import ./title_search { titles_inside }
import ./titles
import ./tokens { Token, are_handed_on }

// What a token is on the way to a name. A `link` is the "and" or the "&" between two titles.
type Step = title | rtd | link | opening | closing | period | letter | name | other

fn step_of(token: Token) -> Step {
  if token.role is :title or token.is_bare_title { return :title }
  match token.text.lower_ascii() {
    "rtd" => :rtd
    "and" | "&" => :link
    "(" | "[" => :opening
    ")" | "]" => :closing
    "." if token.gap is :touching => :period
    else => if not token.is_capitalized() {
      :other
    } else if token.is_letter() {
      :letter
    } else {
      :name
    }
  }
}

type Place =
  // After a title, a closing bracket or an "and".
  | outside
  | opened
  // After the title or the "Rtd" that a bracket starts with.
  | filled
  // After one capital, which is a name only if a period follows. "Gen Z" has none.
  | letter

// How far a way has come.
data Way {
  place: Place = :outside,
  // An "and" has been passed, and the title after it hasn't.
  needs_title: Bool = false,
  follows_bare_title: Bool = false,
}

fn Way.reaches_name(self, step: Step, token: Token) -> Bool {
  if @place is :letter { return step is :period }
  if @place is not :outside or @needs_title or not token.is_capitalized() { return false }

  // A title that's heard in any case will do for a name, or "the Lt Col." would be half read.
  is_heard = token.role is :title or token.said is not none
  step is :name | :rtd
    or titles.is_surname(token.text)
    or (step is :title and is_heard and @follows_bare_title)
}

// Returns none at a dead end.
fn Way.place_after(self, step: Step) -> Place? {
  match (@place, step) {
    (:outside, :title) | (:filled, :closing) => :outside
    (:outside, :link) if not @needs_title => :outside
    (:outside, :letter) if not @needs_title => :letter
    (:outside, :opening) => :opened
    (:opened, :title | :rtd) | (:filled, :period) => :filled
    else => none
  }
}

pub type NameFinder {
  // The tokens that haven't been passed on, and where the titles that wait for a name are in them.
  pub readonly held: List<Token> = [],
  waiting: List<Size> = [],
  // How many of those titles came before the last opening bracket.
  before_bracket: Size = 0,
  way: Way = Way {},
}
  claim every index in @waiting { index < @held.size and @held[index].is_bare_title }

pub fn NameFinder.new() -> NameFinder { NameFinder {} }

// Takes the next token, and returns those that it settles.
pub fn NameFinder.pass(edit self, take token: Token, lexicon: Lexicon) -> List<Token> {
  claim result.is_empty() or @held.is_empty()
  claim are_handed_on(old @held + [old token], if result.is_empty() { @held } else { result })

  if token.said is none or @waiting.is_empty() {
    @follow(token, lexicon)
  } else {
    // An entry may have taken in any part of the way.
    for part in titles_inside(token, lexicon) { @follow(part, lexicon) }
  }

  if token.is_bare_title { @waiting.push(@held.size) }
  @held.push(token)
  if @waiting.is_empty() { replace(edit @held, []) } else { [] }
}

// Returns the rest of the tokens, once the text has ended.
pub fn NameFinder.finish(edit self) -> List<Token> {
  claim result == old @held and @held.is_empty()

  @start_again()
  replace(edit @held, [])
}

fn NameFinder.follow(edit self, token: Token, lexicon: Lexicon) {
  claim are_handed_on(old @held, @held)

  may_start_way = token.is_bare_title or token.text is "(" | "["
  if @waiting.is_empty() and @way.place is :outside and not may_start_way { return }

  if token.starts_paragraph() or (@way.place is :letter and token.gap is not :touching) {
    @start_again()
  }

  if lexicon.is_emphasis(token) { return }
  step = step_of(token)

  // A bracket that holds more is a dead end, though not for the title that's in it.
  if @way.place is :filled and step is not :closing | :period {
    @waiting.remove_range(0, @before_bracket)
    @way.place = :outside
  }

  if @way.reaches_name(step, token) {
    for index in @waiting { @held[index].role = :title }
    @start_again()
  }

  if @way.place_after(step) is none { @start_again() }
  if step is :opening { @before_bracket = @waiting.size }
  @way = Way {
    place: @way.place_after(step) else :outside,
    needs_title: step is :link or (@way.needs_title and step is not :title),
    follows_bare_title: token.is_bare_title,
  }
}

// Any title that's still waiting stays as it's written.
fn NameFinder.start_again(edit self) {
  @waiting.clear()
  (@before_bracket, @way) = (0, Way {})
}
