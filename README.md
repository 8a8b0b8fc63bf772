# Read Aloud Sentence Feeder

A library for Rust that cuts arriving prose into pieces for a speech engine. It finds where
sentences end, spells out numbers and abbreviations, follows the author's pronunciation list, and
divides long sentences at clauses. Each piece has its pause, and ranges for highlighting the source.

## Try it
Build the crate, and run the small caller in hosts/rust on the example story:

    stet build --lib rust feeder.stet -o dist/rust
    cargo run --quiet --manifest-path hosts/rust/Cargo.toml examples/pronunciations.txt < examples/story.txt

It prints each piece's range, its pause and what to say:

    0..35	450ms	“Run!” oh-LOH-ree eh-BOON shouted.
    35..117	1800ms	It was the forty-third of aw-PEH thirty twenty-one, and Doctor J oh-KAH-for still owed her two thousand five hundred naira fifty kobo...
    117..148	450ms	He had walked three point five kilometres by five P M.
    148..165	900ms	Nobody followed.

With `-- --cues` before the list, it follows the story's cues, and reports each mistaken brace on
standard error. With `-- --min 20`, it joins a piece of under 20 bytes of speech to the next.

## Call it
Add `stet_feeder = { path = "dist/rust" }` to your dependencies. For a crate to ship, build it with
`release` in place of `build`.

```rust
use stet_feeder::{default_options, Feeder, Pronunciation, Role};

fn main() -> Result<(), Box<dyn std::error::Error>> {
    let list = [Pronunciation { written: "Ọlá".into(), spoken: "aw-LAH".into(), role: Role::Word }];
    let mut feeder = Feeder::new(&list, &default_options()?)?;

    let mut pieces = feeder.push("Dr. Ọlá paid ₦2.")?;
    pieces.extend(feeder.push("50. She left.")?);
    pieces.extend(feeder.finish()?);

    assert_eq!(pieces[0].spoken, "Doctor aw-LAH paid two naira fifty kobo.");
    assert_eq!((pieces[0].start, pieces[0].end, pieces[0].pause_ms), (0, 25, 450));
    Ok(())
}
```

- **`push`** takes any part of the text, even half a word, and returns the pieces that are settled.
  A sentence usually comes out two words into the next. **`finish`** returns the rest.
- **A piece** has `spoken`, `pause_ms`, the reason for its `ending`, and `start..end` in bytes of the
  whole text. Its `words` pair each range of `spoken` with the source that it came from. `spoken` is
  empty if the source had only punctuation, white space, or signs that have no reading, such as "①".
- **A pronunciation** may be a word, a phrase, a number or a sign, and is heard even where a line wraps
  at one of its spaces or hyphens. Its role may be `Title`, so that its period ends no sentence within
  a paragraph, whichever entry gives the sound, or `Month`, so that the numbers beside it are read as a
  date. A blank entry is refused, and so are two that disagree about the same text.
- **`Options`** sets `max_piece_size` (240 bytes of speech), `min_piece_size` (0), the `pauses`,
  `each_line_is_paragraph` for a manuscript that has no blank lines between paragraphs, and `cues`.
- **Set `min_piece_size` if short pieces sound clipped.** A piece with fewer bytes of speech waits for
  the next and is joined to it, and again while it's still short. So at 20, "No. She ran. The gate was
  locked." is one piece. It has a space between its parts, the last one's ending and pause, and the
  `words`, `hidden` and `mistakes` of them all. A piece stays short if it's the last, if a paragraph,
  a scene or a pause cue ends it, or if the join would take it over `max_piece_size`.
- **With `cues` on,** a piece's `hidden` has the ranges of markup to take off the page, in order, and
  its `mistakes` has the position of each brace that isn't part of a cue. Its `ending` is `Cue` if a
  pause cue ends it where no sentence ends. A "{" that's never closed holds the text back for up to
  1,000 bytes, or until the next paragraph.

A line of nothing but ornaments, such as "\* \* \*" or "=====", is a break between scenes, with or
without blank lines around it. NOTES.md has the rules for matching and reading. src/titles.stet lists
the built-in titles.

## When to write a cue
An entry applies everywhere, so write one for a name, or anything else that's always said the same
way. A cue directs one place, so write one where an entry would spoil another, as one for the
time "7.30" would spoil "7.30 kg". Only a cue can ask for a pause or silence some text. Cues
are off unless the reader turns them on.

| You write | The page shows | The listener hears |
|-|-|-|
| `Light went at {7.30\|seven thirty}.` | Light went at 7.30. | Light went at seven thirty. |
| `He left.{[1]\|} She came.` | He left.[1] She came. | He left. She came. |
| `Wait—{pause 800}no.` | Wait—no. | Wait—, 800 ms of silence, no. |

- **`{written|spoken}` gives the sound of this place.** It's read as an entry would be, and beats the
  list. So `{Ade|AH-day}’s` keeps its ending, `₦{419|four one nine}` is still in naira, and
  `{Dr|Doc}. Obi` still has a title. Spell `spoken` out, since it's never expanded.
- **`{written|}` is shown but not said,** which suits a caption or a footnote's mark. The rest is read
  as if it weren't there, but it never joins two words or numbers.
- **`{pause 1500}` asks for that many milliseconds,** from 0 to 60000, and changes no word. It comes
  after any closing punctuation that touches it, and after the word, amount or phrase that it's in.
  Where a sentence, a paragraph or a scene ends anyway, or several cues meet, the longest pause counts.
  No pieces are joined there, so `No.{pause 0}` keeps a short sentence apart, with its usual pause.

A cue has at most 1,000 bytes, with no brace inside it and no second bar. It may cross a line but not
a paragraph. `written` can't be blank, or start or end inside a word or a number, as in `Ade{bayo|x}`
or `{3|x}.5`. Any other brace is a mistake, which is reported, and is shown and read as plain text.

## When to write an entry
An entry for the word or the phrase corrects the sound of any of these, and so does a cue.
- Emphasis inside a word divides it, so "un\*believ\*able" is three words, and "\*Ade\*bayo" gets the
  entry for "Ade".
- "Arc." is a title even in "Joan of Arc.", and no entry makes a title's period end a sentence. An
  ellipsis, "?" or "!" after a title may end one.
- A title with no period is spelled out only if it leads to a name, through nothing but titles, "and"
  or "&" between two, and brackets such as "(Mrs)" or "(Rtd)". "Gen Z" and "Prof and Ada" stay as written.
- "Gen.", "Col." and "Rev." are books of the Bible only before a chapter and verse, as in "Gen. 1:1", so
  "Rev. 21" is "Reverend". Other books aren't spelled out.
- "Bros." is "Brothers" only with a capital, straight after a name, "and" or "&". A sentence's first
  word may pass for a name, as in "Thanks Bros."
- "A.M." and "P.M." are initials unless a time comes straight before them. A number from one to twelve
  passes for one, so "12 A.M. Bello Road" is cut before "Bello".
- Before a number, "no.", "No." and "chap." are ordinary words if the number counts something, and
  otherwise "number" and "chapter". It's taken to count if the very next word is in small letters and
  looks plural. So "The answer is no. 40 came." and "no. 40 young men" still have "number forty", while
  "No. 9 shirts" and "chap. 3 begins" are cut at the period.
- A slash is "over" if the first number is the smaller, the second is from 11 to 999, and neither is
  padded with a zero. So "9/11" needs an entry. Dates, longer series, "1/20th" and "24/7" have no "over".
- An en dash is no minus, so "–5°C" has no sign.
- Some numbers are guesses:
  - "₦2.25k" is naira and kobo, and not 2,250 naira.
  - The "m" is metres in "₦5 to 10m", and million before a name that ends in s, as in "400m Lagos".
  - In "On May 5, 3250 people marched", the count is said as a year.
  - A phone number that has a short group, such as "+44 20 7946 0958", is said as quantities, and the
    200 in "Flight 001 200 people" as more digits.
  - A paragraph that starts "#1 fan" starts "one fan", as a heading would.

## What's proved
proved.stet states these of the pieces that a caller gets, from `Feeder.new` to `finish`. They hold
for any text and options, and any list that's accepted. A highlight is one item of a piece's `words`.
- The pieces are the same however the text is divided between calls.
- Their ranges start at 0, end at the text's size, and follow one another with no gap and no overlap.
  None is empty, and only the last can be `end_of_text`.
- Each has the pause that's set for its ending, or with cues on, at least that. With cues off, none
  ends at a cue, hides anything or has a mistake.
- A piece is no longer than `max_piece_size`, unless all of its speech is one highlight.
- Highlights are inside their piece's source and its speech, in order, with no overlap. Every letter
  of the text, and every digit from 0 to 9, is in exactly one. That doesn't prove that it's said: it's
  only tested that a highlight is one word or expansion, says the right thing, and splits no character.
- No piece ends at the point of "3.5", or of a ".5" that follows a space or starts a line, and the
  point is highlighted with its digits. A point that follows a mark, as in "(.5)", is only tested.
- At a blank line between two words, a piece ends before the next word, with a paragraph's or a scene's
  pause. With `each_line_is_paragraph`, that holds at every line's end. It's proved for lines that end
  in LF or CR LF, and blank ones that have only spaces and tabs. Other breaks, such as a line of
  ornaments, are only tested, and so is telling a scene from a paragraph.

With cues on, the rules on letters, decimals and blank lines are only tested from each "{" to the next
"}", or to the end of the text if there's none. So is a decimal with a cue inside it or just before it.

Two more rules are proved of the pieces, but only for the titles, entries and cues that were found.
- Within a paragraph, no sentence ends at a title, or at the quotes and brackets that follow it. One can
  end at a "?", a "!" or an ellipsis after it. A piece can also end there as `Clause`, `Breath` or `Cue`,
  and it's only tested that this takes a sentence that's too long, or a pause cue.
- Where an entry has matched, or a cue gives a sound, the author's words are in that place's highlight,
  even in a date, a time or an amount. If the place is highlighted by itself, nothing else is said for
  it but a final period.

Finding them is partly proved, of the step that looks words up. It's only tested that what this step
finds is handed on unchanged.
- It keeps every entry of a list that it accepts.
- A single word, number or sign that has an entry gets its sound, unless it's in a cue or a longer entry
  starts there. If several entries match, the one with the most capitals wins.
- A built-in title with a capital and one period, as in "Dr.", is found as a title, unless one entry or
  cue covers both the word and the period.

Joining is partly proved too, of the step that joins.
- Every highlight keeps its source and its speech.
- Only a short piece waits for the next, and never at a break between paragraphs or scenes.
- With `min_piece_size` at 0, it changes no piece.

The proofs take these on trust from the code: which characters beyond ASCII are letters, which titles
are built in, how an entry is tidied before it's kept, when two spellings are the same, and how an
ending such as the "'s" of "Ade's" or the "rd" of "3rd" belongs to its word.

## What's only tested
- Finding phrases and the author's titles, and comparing spellings. Generated lists are checked
  against a plain search. Every built-in title, and some decimals and entries, are tried touching
  quotes, brackets and marks of emphasis. Generated entries are wrapped at spaces and after hyphens, and
  some listed titles are tried with another entry or a cue on every part of them.
- Which braces are cues, and what each piece hides and reports. Generated manuscripts are checked
  against a plain model, and no markup or silenced text may be heard in them.
- That a pause cue gets its pause and changes no word, that a silent cue changes nothing around it, and
  that a cue is read as an entry would be. Each is put into generated manuscripts, and the reading is
  compared with one that has no cues. Where a pause goes among punctuation is tried on examples.
- Which pieces are joined and when they come out, that a pause cue keeps them apart, and that a joined
  piece has the speech and the markup of its parts and nothing more. Generated manuscripts are checked
  against a plain model, and against the reading that joins nothing.
- That a line of ornaments is read the same with blank lines around it or without, in generated
  manuscripts with any list.
- Which titles with no period lead to a name. Generated runs of titles are checked against a plain model.
- That the list is also heard in the words of an expansion.
- What's said for text that has no entry. In generated manuscripts, each plain word is said once and
  as it's written, and dividing a sentence changes none of its words.
- That a number keeps its value. A separate reader of number words checks whole numbers, decimals,
  years, ordinals, fractions, times, dates in figures, and sums and ranges of money. Each kind of
  quantity is tried with a minus. A sum that has a fraction is compared with its figure alone.
- That initials are said as letters and cut no name in two. Every pair of capitals is tried.
- That an entry for an abbreviation, or for a phrase that ends in one, moves no sentence's end.
- When the period of a title, of "(Rtd.)" or of a unit is spoken, and which sentences the last two
  end. These are tried beside each kind of word and mark.
- That sentences do end at other periods, how a number, "no.", "A.M.", "Bros." or a book of the Bible is
  read in its context, and where a long sentence is divided. These are rules of thumb, tried on
  examples, and the author's list can correct a reading.
- That a good list is accepted, and that a piece is returned as soon as it's settled.
- The crate and its caller, with a novel of 4 MB, which takes about a second, and hostile texts of 1 MB,
  with cues and without.

The proofs are about calls that return. Some indexes and sums are checked at run time, and if one
failed, the call would return a `CallError`.
