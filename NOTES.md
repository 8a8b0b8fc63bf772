# Notes
A rule that's marked *(limit)* is broken by a known misreading, which is in
[README.md's known limits](README.md#known-limits).

## Rules that must always hold
1. The author's pronunciation is the one that's heard, whatever the library would have said, and
   however the lines are wrapped at spaces or after hyphens.
2. A decimal point never ends a sentence.
3. Within a paragraph, a listed title never ends a sentence, whatever else the list has.
4. The pieces' ranges cover the whole text, in order, with no gap and no overlap.
5. The pieces are the same however the text was divided between calls.
6. No word is lost or said twice, unless a cue silences it, and a number or a sum of money is said
   with the value that was written. *(limit)*
7. A piece is never longer than the reader asked for, unless it's a single word or expansion.
8. Every break between paragraphs or scenes gets its pause, whatever word comes before it.
9. The listener never hears a good cue's markup or silenced text. Hiding the listed ranges takes from
   the page exactly that markup, and none of the story.
10. Pause cues change no word that's said, and never shorten the pause at a break.
11. Joining changes no word that's said, and each highlight still pairs the same source with the same
    speech. With a least size of 0, nothing is joined.

## Other rules that a user would notice
**The author's list**
- An entry matches whole words. "Ade" matches in "Ade's" and "Ade-Bello" but not "Adebayo", and "3"
  doesn't match in "3.5" or "3rd".
- A small letter in an entry matches either case, and a capital only a capital. Tone marks, apostrophes
  and hyphens count, but not how they were typed, so two entries that differ only in that have to agree.
  The hyphens are "-", U+2010 and U+2011.
- A phrase may cross a line but not a paragraph. Its hyphen matches where the line ends straight after
  it, whatever spaces are around the line break, but not across a space within a line.
- The entry that starts first wins, then the longest, then the one with the most capitals. The
  winner gives the sound and the role.
- Emphasis inside a word divides it, so "\*Ade\*bayo" gets the entry for "Ade". Up to 16 marks of it in
  a row are ignored inside a phrase, and between a title and its period, as in "\*Dr\*. Obi". Any number
  are ignored on the way from a title to its name. A mark that an entry spells or pronounces isn't emphasis.
- Entries also apply to the words of an expansion, so one for "naira" is heard in "₦5".
- An entry or a cue for a built-in title, an abbreviation or a unit changes its sound, and not what its
  period means. So a character called Sen never ends a sentence with a period, within a paragraph. In
  any other entry that's written with a final period, as "Kwv." is, the period is like an initial's.

**Cues**
- Where the shown text starts and ends is judged on the page, which has silenced text and no pause cues.
  So "{Ade|x}{pause 9}bayo" has a mistake. Of two cues that meet inside a word, as in "{Ade|x}{bayo|y}",
  the first counts. White space at either end of the shown text is a space on the page, and is heard as
  one unless the cue is silent.
- A cue is silent if its sound is empty or only white space. The rest is read as if it weren't there, but
  between two letters or digits it's read as a space. An amount, a phrase of the list or a word with an
  ending such as "'s" may go on across it, and is highlighted as one.
- "pause" is in small letters, straight after the brace, and nothing follows its digits.
- A pause comes after the word, amount or phrase that it's in, and after any run of closing punctuation
  that touches it. That's a closing quote or bracket, one of ".,;:!?", a dash or an ellipsis. After a
  space, a straight quote, a dash or an ellipsis that touches the next word opens it instead. So
  "Wait{pause 800}—no" pauses after the dash, and "Wait {pause 800}—no" before it.
- Where a sentence, a paragraph or a scene ends anyway, or several cues meet, the longest pause counts.
  Elsewhere the piece's ending is `Cue`, as it is before the first word, even if a blank line follows.
- A "{" that's never closed holds the text back for up to 1,000 bytes, or until the next paragraph.

**Titles**
- Wherever a listed title is written, each of its periods is a title's, even if another entry or a cue
  takes some or all of its words. Any words that are left are read as they're written.
- A title's period is silent, unless it has a cue of its own, or ends a paragraph or the text, with or
  without closing quotes and brackets. An ellipsis, "?" or "!" after a title may end a sentence.
- The period in "(Rtd.)", in capitals or small letters, is silent and ends no sentence within a
  paragraph. It's spoken where that bracket ends a paragraph or the text. *(limit)*
- The period of a title or a unit is always spoken if more than 16 closing marks follow it in a row.
- A title with no period is spelled out only if it leads to a name in the same paragraph. The way may
  pass through any number of other titles, round or square brackets that hold only a title or "Rtd",
  and an "and" or "&" between two titles, which may be bracketed.
- That name is an initial, or any longer word with a capital that isn't "And" or a title. "Barr" and
  "Sen" are names too. So is a title that has a capital and a period or an entry, straight after one
  that has no period, as in "the Lt Col."
- "Gen.", "Col." and "Rev." are Genesis, Colossians and Revelation directly before a number, a colon and
  a number, spaced or not, in the same paragraph. Their period is like a title's.

**Initials and abbreviations**
- Initials are passed on as bare capitals. A sentence ends after one only at a closing quote, or before
  a title or a common word such as "The". *(limit)*
- "I." is an initial, except after a word such as "did", "and" or "than", as in "So did I."
- All in capitals, "I.E." and "E.G." are always initials. So are "A.M." and "P.M.", unless they come
  straight after a time of day. That's an hour from one to twelve, in figures or words, with any minutes
  or "o'clock". It's also "noon", "midnight" or a time such as "17:30" or "0530", but not a sum or a date.
- After "etc." or "p.m." a sentence ends before most capitals, unless the time opened it and no closing
  mark follows, as in "At 5 p.m. Ada left."
- Before a number, "no.", "No." and "chap." are "number" and "chapter". They're ordinary words if the
  number counts something, and so is "no." after "said", "say", "says" or "was". Letters that touch a
  number before them, as in "4b." or "2½d.", are never short for "born", "died", "page" or the like.
- "St." and "Sr." aren't listed titles. They're Saint and Sister before a name, unless a name comes
  before them too, and otherwise Street and Senior. *(limit)*
- "Bros." is Brothers only if it has a capital and comes straight after a name, "and" or "&". A title or
  a common word such as "My" isn't a name, but any other first word passes for one, as in "Thanks Bros."

**Sentences and scenes**
- A sentence ends only at white space, and never before a small letter in the same paragraph.
- A speech tag stays with its quote, as in `"Run!" Ada shouted.`
- An ellipsis ends a sentence before any capital but "I", and gets a longer pause.
- A long sentence is divided at a semicolon, colon or dash, else a comma, else a conjunction, else a
  space. A clause that would leave under a quarter of a piece is taken only if there's no other. No
  piece is divided again to make room for a short one.
- `*`, `_`, `~` and bullets are silent ornaments, and so are `#`, `=` and `---` at a paragraph's start,
  even in "#1 fan". Other punctuation is passed to the engine.
- A line of ornaments is read as if it had blank lines around it, so no phrase or cue reaches into it or
  across it. It may have pauses and silent cues too, but it's no break if an entry matches within it.

**Numbers**
- The English is Nigerian: "one hundred and five", and 1/10/1960 is the first of October.
- A number counts something if the very next word is in small letters and looks plural, as in "1500 men".
- Four digits with no comma are a year in a date, beside "AD" or "BC", or after a word such as "in".
  From 1000 to 2099 they're a year elsewhere too, unless they count something. *(limit)*
- A date is never checked against a calendar. In figures, its month comes first only if its day can't.
- A number is said digit by digit if it has a leading zero, looks like a phone number, or has more
  than 15 digits. A phone number takes in the groups after it, even the 200 of "Flight 001 200 people".
- The period after a unit in letters, such as "7 ft.", "80 km/h." or "38°C.", ends a sentence wherever
  another period would, even before a number or a name. Otherwise it's silent, and is highlighted with
  the unit, unless it starts an ellipsis.
- Outside a sum of money, "5m" is five million before a plural, as in "5m Nigerians", and otherwise
  five metres. It's metres before a race too, as in "100m hurdles".
- A hyphen that touches a number or a sum of money is "minus" after a space, a long dash, or an opening
  quote or bracket. So is the one in "₦-500".
- Two whole numbers with a slash are a fraction if the first is the smaller. It has its name up to
  tenths, and is said with "over" if the second is from 11 to 999 and neither is padded with a zero.
  They're only two numbers in a longer series, or beyond tenths if either has a reading of its own, as
  in "1/20th", "70/80s", "12/14 May", "10/11:30" or "₦15/20".
- A whole number before a fraction is its whole part, as in "2 1/2" or "2-3/16", unless it may be a year.
- A Roman numeral is read only after a word such as "Chapter", or after a name, as in "Ewuare II".

**Sums of money**
- "N" is the naira when it touches a number. A currency that's written out too, as in "N500 naira",
  is said once. *(limit)*
- Two decimal places are kobo, and so is a "k" after them, so "₦2.50k" is "two naira fifty kobo".
  "₦2.5k" is thousands, and "tn" and "trn" are trillions.
- Any other figure is said as it is without a currency, though never as a year, then any scale, and then
  the currency. A range with one sign names its currency last, and the scale at its end counts for its
  start too, so "₦5-10m" is "five to ten million naira".
- A fraction belongs to a sum, or to either end of a range, if it's a sign such as "½", follows a whole
  part, or comes before a scale, as in "₦1/2-1m". One that follows a decimal and a space is another number.
