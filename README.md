# Read Aloud Sentence Feeder

A library for Rust that cuts arriving prose into pieces for a speech engine. It finds where
sentences end, spells out numbers and abbreviations, follows the author's pronunciation list, and
divides long sentences at clauses. Each piece has its pause, and ranges for highlighting the source.

## Try it
Build the crate, and run the small caller in hosts/rust on the example story:

    stet build --lib rust feeder.stet -o dist/rust
    cargo run --quiet --manifest-path hosts/rust/Cargo.toml examples/pronunciations.txt < examples/story.txt

It prints each piece's range, its pause and what to say:

    0..35	450ms	“Run!” oh-LOH-ree eh-BOON shouted.
    35..117	1800ms	It was the forty-third of aw-PEH thirty twenty-one, and Doctor J oh-KAH-for still owed her two thousand five hundred naira fifty kobo...
    117..148	450ms	He had walked three point five kilometres by five P M.
    148..165	900ms	Nobody followed.

## Call it
Add `stet_feeder = { path = "dist/rust" }` to your dependencies. For a crate to ship, build it with
`release` in place of `build`.

```rust
use stet_feeder::{default_options, Feeder, Pronunciation, Role};

fn main() -> Result<(), Box<dyn std::error::Error>> {
    let list = [Pronunciation { written: "Ọlá".into(), spoken: "aw-LAH".into(), role: Role::Word }];
    let mut feeder = Feeder::new(&list, &default_options()?)?;

    let mut pieces = feeder.push("Dr. Ọlá paid ₦2.")?;
    pieces.extend(feeder.push("50. She left.")?);
    pieces.extend(feeder.finish()?);

    assert_eq!(pieces[0].spoken, "Doctor aw-LAH paid two naira fifty kobo.");
    assert_eq!((pieces[0].start, pieces[0].end, pieces[0].pause_ms), (0, 25, 450));
    Ok(())
}
```

- **`push`** takes any part of the text, even half a word, and returns the pieces that are settled.
  A sentence usually comes out two words into the next. **`finish`** returns the rest.
- **A piece** has `spoken`, `pause_ms`, the reason for its `ending`, and `start..end` in bytes of the
  whole text. Its `words` pair each range of `spoken` with the source that it came from. `spoken` is
  empty if the source had only punctuation or white space.
- **A pronunciation** may be a word, a phrase, a number or a sign. Its role may be `Title`, so that its
  period ends no sentence within a paragraph, or `Month`, so that the numbers beside it are read as a
  date. A blank entry is refused, and so are two that disagree about the same text.
- **`Options`** sets `max_piece_size` (240 bytes of speech), the `pauses`, and
  `each_line_is_paragraph` for a manuscript that has no blank lines between paragraphs.

NOTES.md has the rules for matching and reading. src/titles.stet lists the built-in titles.

## What's proved
For any text, list and options, and any division of the text:
- The pieces' ranges start at 0, end at the text's size, and follow one another with no gap and no
  overlap. None is empty.
- A piece that has more than one entry in `words` is no longer than `max_piece_size`.

These are proved of the stages that decide them. That the stages together keep them is only tested.
- Where a word or a mark starts a new paragraph or scene, the piece before it ends with that ending
  and its pause, whatever its last word is. Finding the breaks is only tested, and so is that no
  phrase, date or amount is read across one.
- Once a word is recognized as a title, the sentence doesn't end directly after it, unless its
  paragraph or the text does. Recognizing titles is only tested, and so is a title before a closing
  quote.
- No sentence ends between two tokens that have no white space between them. That a decimal number
  is scanned as one token is only tested.
- A token that matched one of the author's entries gets the author's words in place of any built-in
  ones. Finding the matches is only tested, and so is joining the parts of a date or an amount.

## What's only tested
- The pieces are the same however the text is divided. Every word is highlighted once, and dividing
  a sentence changes none of its words. These are tried on generated manuscripts.
- When the period of a title, of "(Rtd.)" or of a unit is spoken, and which sentences those periods
  end. These are tried beside each kind of word and mark.
- A whole number's words add up to the value that was written, by a separate reader of number words.
- Which other periods end sentences, how a number is read in its context, and where a long sentence
  is divided. These are rules of thumb, tried on examples, and the author's list can correct a reading.
- The crate and its caller, with a novel of 4 MB, which takes about a second, and hostile texts of 1 MB.

Some indexes and sums are checked at run time. If one failed, the call would return a `CallError`.
