# Notes

## Open questions
None.

## Rules that must always hold
1. The author's pronunciation is the one that's heard, whatever the library would have said, and
   however the lines are wrapped at spaces or after hyphens.
2. A decimal point never ends a sentence.
3. Within a paragraph, a listed title never ends a sentence, whatever else the list has.
4. The pieces' ranges cover the whole text, in order, with no gap and no overlap.
5. The pieces are the same however the text was divided between calls.
6. No word is lost or said twice, unless a cue silences it, and a number or a sum of money is said
   with the value that was written.
7. A piece is never longer than the reader asked for, unless it's a single word or expansion.
8. Every break between paragraphs or scenes gets its pause, whatever word comes before it.
9. The listener never hears a good cue's markup or silenced text. Hiding the listed ranges takes from
   the page exactly that markup, and none of the story.
10. Pause cues change no word that's said, and never shorten the pause at a break.
11. Joining changes no word that's said, and each highlight still pairs the same source with the same
    speech. With a least size of 0, nothing is joined.

## Other rules that a user would notice
**The author's list**
- An entry matches whole words. "Ade" matches in "Ade's" and "Ade-Bello" but not "Adebayo", and "3"
  doesn't match in "3.5" or "3rd".
- A small letter in an entry matches either case, and a capital only a capital. Tone marks and
  apostrophes count, but not how they were typed.
- The entry that starts first wins, then the longest, then the one with the most capitals. The
  winner gives the sound and the role. A phrase may cross a line but not a paragraph.
- Wherever a listed title is written, each of its periods is a title's, even if another entry or a cue
  takes some or all of its words. Any that are left are read as they're written.
- An entry's hyphen matches where the line ends straight after it, whatever spaces are around the line
  break, but not across a space within a line. "-", U+2010 and U+2011 are the same hyphen, in the text
  and in the list, so two entries that differ only in that have to agree.
- Up to 16 marks of emphasis in a row are ignored inside a phrase, and between a title and its period,
  as in "*Mama* Put" and "*Dr*. Obi". Any number are ignored on the way from a title to its name. A
  mark that an entry spells or pronounces isn't emphasis.
- Entries also apply to the words of an expansion, so one for "naira" is heard in "₦5". What the
  author wrote as `spoken` is never expanded.
- An entry for a built-in title or abbreviation changes its sound, and not what its period means. So
  a character called Sen or Gen never ends a sentence with a period, within a paragraph. In any
  other entry that's written with a final period, as "Kwv." is, the period is like an initial's.

**Cues**
- Where `written` starts and ends is judged on the page, which has silenced text and no pause cues. So
  "{Ade|x}{pause 9}bayo" has a mistake, as "{3|x}rd" and "Ade{bayo|}" do. White space at either end of
  `written` is a space on the page, and is heard as one unless the cue is silent.
- Of two cues that meet inside a word, as in "{Ade|x}{bayo|y}", the first counts and the second is a
  mistake.
- A line of ornaments ends a paragraph, so no cue crosses one. A line that has only ornaments, pauses
  and silent cues is still a break between scenes.
- A cue whose `spoken` is only white space is silent. Between two letters or digits, a silent cue is
  read as a space. An amount, a phrase of the list or a word with an ending such as "'s" may go on
  across it, and is highlighted as one.
- A title's period that has a cue of its own is heard, and still ends no sentence.
- "pause" is in small letters, straight after the brace, and nothing follows its digits.
- Closing punctuation is a closing quote or bracket, one of ".,;:!?", or a dash or an ellipsis. After
  a space, a straight quote, a dash or an ellipsis that touches the next word opens it instead. A pause
  waits for a whole run of such marks, and so does one that has moved to the end of a word. So
  "Wait{pause 800}—no" pauses after the dash, and "Wait {pause 800}—no" before it.
- A pause before the first word has the ending "cue" and its own length, even if a blank line follows.

**Sentences**
- A sentence ends only at white space, and never before a small letter in the same paragraph.
- After an initial, it ends only at a closing quote, or before a title or a common word such as "The".
  After "etc." or "p.m." it ends before most capitals, unless the time opened it and no closing
  mark follows, as in "At 5 p.m. Ada left."
- "I." is an initial, except after a word such as "did", "and" or "than", as in "So did I."
- All in capitals, "I.E." and "E.G." are always initials. So are "A.M." and "P.M.", unless they come
  straight after a time of day. That's an hour from one to twelve, in figures or words, with any minutes
  or "o'clock". It's also "noon", "midnight" or a time such as "17:30" or "0530", but not a sum or a date.
- A title's period is silent, unless it ends a paragraph or the text, with or without closing quotes
  and brackets.
- A title with no period is a title if it leads to a name, and otherwise an ordinary word. The way may
  pass through any number of other titles, round or square brackets that hold only a title or "Rtd",
  and an "and" or "&" between two titles, which may be bracketed. It stays within the paragraph.
- That name is an initial, or any longer word with a capital that isn't "And" or a title. "Barr" and
  "Sen" are names too. So is a title that has a capital and a period or an entry, straight after one
  that has no period, as in "the Lt Col."
- The period of a title or a unit is always spoken if more than 16 closing marks follow it in a row.
- The period in "(Rtd.)", in capitals or small letters, is silent and ends no sentence within a
  paragraph. It's spoken where that bracket ends a paragraph or the text.
- A speech tag stays with its quote, as in `"Run!" Ada shouted.`
- An ellipsis ends a sentence before any capital but "I", and gets a longer pause.
- "Gen.", "Col." and "Rev." are Genesis, Colossians and Revelation directly before a number, a colon and
  a number, spaced or not, in the same paragraph. Their period is like a title's.
- "no.", "No." and "chap." are ordinary words, with an ordinary period, if the number after them counts
  something, as in "1500 men". So is "no." after "said", "say", "says" or "was". Letters that touch a
  number before them, as in "4b." or "2½d.", are never short for "born", "died", "page" or the like.
- "St." and "Sr." aren't listed titles. They're Saint and Sister before a name, unless a name comes
  before them too, and otherwise Street and Senior.
- "Bros." is Brothers only if it has a capital and comes straight after a name, "and" or "&". A title or
  a common word such as "My" isn't a name. Elsewhere it's an ordinary word, with an ordinary period.
- A long sentence is divided at a semicolon, colon or dash, else a comma, else a conjunction, else a
  space. A clause that would leave under a quarter of a piece is taken only if there's no other.
- `*`, `_`, `~` and bullets are silent, and so are `#`, `=` and `---` at a paragraph's start. Other
  punctuation is passed to the engine. Initials are passed as bare capitals.
- A line of nothing but those ornaments is a break between scenes, and is read as if it had blank lines
  around it. It isn't one if an entry matches within the line, but no phrase reaches into it or across it.

**Joining**
- A piece whose speech is under the least size is joined to the next, from the start of the text, and
  again while it's still short. The last piece has no next, and stays short.
- There's no join where a pause cue takes effect, even if the ending's own pause is longer, or at a
  break between paragraphs or scenes. A short piece that ends there doesn't wait for the next.
- There's no join whose speech, with its space, would be over the most that the reader asked for. The
  next piece isn't divided again to make room. A piece that says nothing always has room, even beside a
  word that's too long.

**Numbers**
- The English is Nigerian: "one hundred and five", and 1/10/1960 is the first of October.
- Four digits with no comma are a year in a date, beside "AD" or "BC", or after a word such as "in".
  From 1000 to 2099 they're a year elsewhere too, unless they count something, as in "1500 men".
- A date is never checked against a calendar. In figures, its month comes first only if its day can't.
- A number is said digit by digit if it has a leading zero, looks like a phone number, or has more
  than 15 digits.
- The period after a unit in letters, such as "7 ft.", "80 km/h." or "38°C.", is silent if the
  sentence goes on, and is highlighted with the unit. That holds if an entry gives the sound of the
  unit, or of the number and the unit. It ends a sentence wherever another period would, even before
  a number or a name, and is then spoken. An ellipsis after a unit is passed on.
- Outside a sum of money, "5m" is five million before a plural, as in "5m Nigerians", and otherwise
  five metres. It's metres before a race too, as in "100m hurdles".
- "N" is the naira when it touches a number. A currency that's written out too, as in "N500 naira",
  is said once.
- After two decimal places, "k" is kobo, so "₦2.50k" is "two naira fifty kobo". "₦2.5k" is thousands.
- A fraction belongs to a sum if it's a sign such as "½", follows a whole part, or comes before a scale.
  The figure is said as it is without a currency, though never as a year, then any scale, and then the
  currency. That goes for either end of a range, and the scale at its end counts for its start too, as in
  "₦1/2-1m". A fraction after a decimal and a space is another number. "trn" is trillion, as "tn" is.
- A range with one sign names its currency last, so "₦5-10m" is "five to ten million naira".
- A hyphen that touches a number or a sum of money is "minus" after a space, a long dash, or an opening
  quote or bracket. So is the one in "₦-500".
- Two whole numbers with a slash are a fraction if the first is the smaller. It has its name up to
  tenths, and is said with "over" if the second is from 11 to 999 and neither is padded with a zero.
- Otherwise they're just two numbers, as in "24/7" or a longer series. So are two beyond tenths if either
  has a reading of its own, as in "1/20th", "70/80s", "12/14 May", "10/11:30" or "₦15/20".
- A whole number before a fraction is its whole part, as in "2 1/2" or "2-3/16", unless it may be a year.
- A Roman numeral is read only after a word such as "Chapter", or after a name, as in "Ewuare II".
