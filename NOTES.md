# Notes

## Open questions
- **Does a blank line end a sentence whose last word is a title?** SPEC.md says that a listed title
  never does, so `Dr.`, a blank line and `Okafor` are read as one sentence. The cost is a missed
  pause when a paragraph really ends in `the Prof.` If a closing quote comes between, as in
  `"Thank you, Prof."`, the blank line does end it.
- **Which English?** SPEC.md doesn't say, so it's Nigerian usage: "one hundred and five", and the
  day before the month, which makes 1/10/1960 the first of October.

## Rules that must always hold
1. The author's pronunciation is the one that's heard, whatever the library would have said.
2. A decimal point never ends a sentence.
3. A listed title never ends a sentence.
4. The pieces' ranges cover the whole text, in order, with no gap and no overlap.
5. The pieces are the same however the text was divided between calls.
6. No word is lost or said twice, and a number is said with the value that was written.
7. A piece is never longer than the reader asked for, unless it's a single word or expansion.
