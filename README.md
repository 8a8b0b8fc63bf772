# Read Aloud Sentence Feeder

This library prepares a story for a speech engine. It's for a program in Rust that reads manuscripts
aloud, and was made for Nigerian fiction, which is full of invented names, initials and unusual dates.

Your program gives it the author's pronunciation list, and pushes the text as it arrives. It works out
where each sentence ends, so that "Dr." and "3.5" end none, and spells out numbers and abbreviations,
so that "₦2.50" becomes "two naira fifty kobo". It returns *pieces*, each of which is a sentence, or a
part of a long one. A piece has the words to say, the pause to leave after them, and the ranges to
highlight in the original. The library makes no sound itself.

## Try it
You need `stet` and `cargo`. From this folder, build the crate, and run the small caller in hosts/rust
on the example story:

    stet build --lib rust feeder.stet -o dist/rust
    cargo run --quiet --manifest-path hosts/rust/Cargo.toml examples/pronunciations.txt < examples/story.txt

It prints each piece's range, its pause and what to say:

    0..35	450ms	“Run!” oh-LOH-ree eh-BOON shouted.
    35..117	1800ms	It was the forty-third of aw-PEH thirty twenty-one, and Doctor J oh-KAH-for still owed her two thousand five hundred naira fifty kobo...
    117..148	450ms	He had walked three point five kilometres by five P M.
    148..165	900ms	Nobody followed.

Put `-- --min 20` before the list to join short pieces, or `-- --cues` to follow the story's cues and
report each mistaken brace.

## Call it
Add `stet_feeder = { path = "dist/rust" }` to your dependencies. For a crate to ship, build it with
`release` in place of `build`.

```rust
use stet_feeder::{default_options, Feeder, Pronunciation, Role};

fn main() -> Result<(), Box<dyn std::error::Error>> {
    let list = [Pronunciation { written: "Ọlá".into(), spoken: "aw-LAH".into(), role: Role::Word }];
    let mut feeder = Feeder::new(&list, &default_options()?)?;

    let mut pieces = feeder.push("Dr. Ọlá paid ₦2.")?;
    pieces.extend(feeder.push("50. She left.")?);
    pieces.extend(feeder.finish()?);

    assert_eq!(pieces[0].spoken, "Doctor aw-LAH paid two naira fifty kobo.");
    assert_eq!((pieces[0].start, pieces[0].end, pieces[0].pause_ms), (0, 25, 450));
    Ok(())
}
```

`push` takes any part of the text, even half a word, and returns the pieces that are settled. A
sentence usually comes out two words into the next. `finish` returns the rest.

A piece has `spoken`, `pause_ms`, the reason for its `ending`, and `start..end` in bytes of the whole
text. Its `words` are the *highlights*, each of which pairs a range of `spoken` with its source.
`spoken` is empty if the source had only punctuation, white space or signs that have no reading.

These are the `Options`:
- `max_piece_size` is the most bytes of speech in a piece, and is 240 by default.
- `pauses` has the length of the pause for each ending.
- `each_line_is_paragraph` suits a manuscript that has no blank lines between its paragraphs.
- `cues` follows the author's cues. A piece's `hidden` then lists the markup to take off the page, and
  its `mistakes` lists the braces that aren't part of a cue.
- `min_piece_size` helps if short pieces sound clipped, and is 0 by default. A piece with fewer bytes
  of speech is joined to the next, with a space, and again while it's still short. The joined piece
  has the last part's ending and pause, and the `words`, `hidden` and `mistakes` of them all. A short
  piece doesn't wait for the next if it ends a paragraph, a scene or the text, or has a pause cue after
  it, even `{pause 0}`. It also stays short if the two would be over `max_piece_size`, unless one of
  them says nothing.

## Write for it
**An entry in the pronunciation list** gives the sound of a word, a phrase, a number or a sign, wherever
it's written. Its role may be `Title`, so that its period ends no sentence within a paragraph, or
`Month`, so that the numbers beside it are read as a date. A list is refused if an entry is blank, or
two disagree about the same text. examples/pronunciations.txt is a list for the small caller, and
src/titles.stet has the titles that need no entry.

**A cue** directs one place, if the reader has turned cues on. Write one where an entry would spoil
another place, as one for the time "7.30" would spoil "7.30 kg".

| You write | The page shows | The listener hears |
|-|-|-|
| `Light went at {7.30\|seven thirty}.` | Light went at 7.30. | Light went at seven thirty. |
| `He left.{[1]\|} She came.` | He left.[1] She came. | He left. She came. |
| `Wait—{pause 800}no.` | Wait—no. | Wait—, 800 ms of silence, no. |

A cue's sound is read as an entry's would be, and beats the list. Spell out the sound of either, since
it's never expanded. A pause is from 0 to 60000 milliseconds. A cue has at most 1,000 bytes, with no
brace inside it and no second bar, and may cross a line but not a paragraph. What it shows can't be
blank, or start or end inside a word or a number. Any other brace is a mistake, and is read as text.

**A line of nothing but ornaments,** such as "\* \* \*" or "=====", is a break between scenes.

NOTES.md has the finer rules for entries, cues, sentences and numbers.

## Known limits
The rules go by the words nearby, and misread these. An entry or a cue for the phrase corrects the
sound. Where a sentence runs on, `{pause 450}` gives it its pause. A bar shows a wrong cut.

| Kind | What goes wrong | A way around it |
|-|-|-|
| A name is cut in two | "met Rev. Sr. Mary" has "Senior. \| Mary", and "saw Old St. Paul's" has "Street. \| Paul's". So it is with "dr. \| Obi", "and I. \| Okafor", "K. \| Are" and "12 A.M. \| Bello Road". | List `Sr.` or `dr.` as a title, or list a phrase that spans the period, such as `St. Paul`. |
| A sentence runs on | It does after "Joan of Arc.", "She has MS.", "5th St." before a name, and "At 5 p.m." as an answer. | `Joan of {Arc\|Ark}.{pause 450}` |
| A word is taken for another | "the Second World War I was a cook" has "one", "the War V.O. Eze" has "five", "JR Okafor" has "Junior", "the CO." has "Company", "H5N1" has "naira", and "gave Jan 5 naira" has "January". | List `V.O.`, `JR` or `H5N1`, or write `{I\|I}` or `{Jan\|Jan}`. |
| A label is guessed | "It is no. 40 came" has "number", "a good chap. 20 came" has "chapter", and the choice "b. 10" has "born". "No. \| 9 shirts" is cut. | Write the number in words, or `{No. 9\|number nine}`. |
| A number is taken for a date | "15 Jan 66" has "the sixty-sixth", and "In May 1/2 of them" has "the first". "Chapter 12" is a day if the next line starts with "March", and "in 2450 bags" has a year. | Write `{66\|sixty-six}`, or "2,450". |
| A date or a time is half read | "May 12-14" ends in "fourteen". "1st-3rd May", "15-Jan-1966", "May the 5th, 3021", "2450 B.C." and "5.30-6.30 p.m." each have a part that's missed. | Write "12-14 May", or give the rest a cue. |
| A word is said twice | "3:00 o'clock" has two "o'clock", and "THE 5TH MAY" two "the". "₦500 naira" has two currencies if "₦" has an entry. | `{3:00\|three} o'clock` |
| A sum or a scale is guessed | "₦2.25k" is naira and kobo, "₦5 to 10m" has metres, and "3m walls" has million. "₦5m-₦10m" has no "to", and "₦1 500 000" and "#5,000" aren't read as one sum. | Write "₦2,250" or "₦5-10m". |
| A sign or a run of digits is guessed | "50-50" and "555-1234" have "to", "9/11" has "over", "5\*3" has no "times", "–5°C" has no minus, and "100s" is "one hundreds". "+44 20 7946 0958" is said as quantities. | Give it a cue. |
| The last period is lost | Before two closing marks, as in `"Ask Gen. Obi (Rtd.)"`, an abbreviation's period isn't passed on, so the voice doesn't fall. | `({Rtd.\|retired.})` |
| A short entry breaks up what it's in | One for "e" makes "e.g." into "eh.g.", and one for "9/11" spoils the date "9/11/1960". | List the longer form too, or use a cue. |
| A title or a break is missed | "Lt-Col Obi" keeps its "Lt". A line of "- - -", "◆◆◆" or "+++" ends no scene. The small caller takes a mistyped role, such as `titel:`, as a part of the entry. | List `Lt-Col`, and use "\* \* \*". |

## What's proved
proved.stet states these of the pieces that a caller gets, for any text and options, and any list
that's accepted.
- The pieces are the same however the text is divided between calls.
- Their ranges cover the whole text in order, with no gap and no overlap, and none is empty.
- Each has the pause that's set for its ending, or with cues on, at least that.
- A piece is no longer than `max_piece_size`, unless all of its speech is one highlight.
- Highlights are in order and inside their piece, and every letter and every digit from 0 to 9 is in
  exactly one. That a highlight says the right thing is only tested.
- No piece ends at the point of "3.5", or of a ".5" that follows a space or starts a line.
- At a blank line between two words, a piece ends with a paragraph's or a scene's pause. That's proved
  for lines that end in LF or CR LF, and blank ones that have only spaces and tabs.

With cues on, the rules on letters, decimals and blank lines are only tested from each "{" to the next
"}", or to the end of the text if there's none. So is a decimal with a cue inside it or just before it.

Two more rules are proved, but only for the titles, entries and cues that were found.
- Within a paragraph, no sentence ends at a title, or at the quotes and brackets that follow it. A
  piece may still end there for its length or a pause cue, and it's only tested that nothing else does that.
- The author's words are in that place's highlight, even in a date, a time or an amount.

The step that looks words up is proved to find a single word's entry, and a built-in title with its
period, unless a cue or a longer entry takes them in. It's only tested that what it finds is handed on.
The step that joins is proved to keep every highlight's source and speech, and to hold back only a
short piece, and never at a break.

The proofs take some things on trust from the code: which characters beyond ASCII are letters, which
titles are built in, how an entry is tidied, when two spellings are the same, and how an ending such as
"'s" or "rd" belongs to its word. They're about calls that return. Some indexes and sums are checked
at run time, and if one failed, the call would return a `CallError`.

## What's only tested
Everything else is only tested, by `stet test --scripts`.
- Generated texts are compared with plain models, for finding phrases and titles, for which braces are
  cues, and for which pieces are joined and when they come out.
- Generated texts are read with and without cues, joins and blank lines around ornaments, and compared.
- A separate reader of number words checks that numbers, dates, times and sums keep their values.
- Where sentences end, where a long one is divided, and how a number, an initial or an abbreviation is
  read in its setting are rules of thumb, which are tried on examples.
- The crate and its caller are run on a novel of 4 MB, which takes about a second, and on hostile texts
  of 1 MB.
