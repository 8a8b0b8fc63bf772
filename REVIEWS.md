# Reviews

## 2027-01-09, of 854660f
I read all of the code and its claims, and ran about 300 texts through the Rust caller: money, dates,
times, initials, titles, dialogue, scene breaks, lists, cues and `--min`. A throwaway caller read 12
million random texts with random lists and options, joined and not. It found no panic, no range that
split a character, no lost pause cue, and no speech that joining changed. Repetitive texts of up to
1.8 MB, piece sizes from 1 to 2^30, and a list of 100,000 entries each took under a second.

### Bugs, worst first
Each has an empty list and the default options. A bar is where one piece ends and the next starts.

1. **The initials "I.E." and "E.G." are replaced by other words.**
   - Input: `She met I.E. Okafor at noon.`
   - Right: `She met I E Okafor at noon.` NOTES.md passes initials as bare capitals and loses no word
     (rule 6), and the spec's stories are full of initials. `I.K. Okafor` and `I. E. Okafor` are right.
   - Got: `She met that is Okafor at noon.` Likewise `E.G. Nwosu` is `for example Nwosu`, and
     `C.I.E. Okafor` is `C that is Okafor`.
2. **The answer "No." becomes "number" if the next sentence starts with a figure.**
   - Input: `The answer is no. 40 men died there.`
   - Right: `The answer is no. | forty men died there.` The refusal is a word of the story (rule 6),
     and `She said no. 7 left.` is already read that way. No note warns of this guess.
   - Got: `The answer is number forty men died there.` So too after `He told her no.` and
     `He answered no.`, and `"Are you going?" "No. 3 of us are ill."` has `"number three of us are ill."`
3. **A sum of money with a fraction, or with "trn", is heard with another value.**
   - Input: `He lost ₦2½ million.`, or the same with `₦2 1/2 million`.
   - Right: `He lost two and a half million naira.`, by rule 6. `2½ million naira` is read that way.
   - Got: `He lost two naira and a half million.` Likewise `₦1/2 million` is `one naira/two million`,
     and `N2.5trn`, which should be two point five trillion naira, is `two point five naira trn`.
4. **A nun's title is misread, and her name is cut in two, unless it opens the sentence.**
   - Input: `She met Rev. Sr. Mary at noon.`
   - Right: `She met Reverend Sister Mary at noon.` By NOTES.md, "Sr." is Sister before a name unless
     a name comes before it too, and "Rev." is a title. `Rev. Sr. Mary came.` is right.
   - Got: `She met Reverend Senior. | Mary at noon.`, with a sentence's pause. An entry for "Sr." mends
     the word but not the cut.
5. **The initials "A.M." and "P.M." end a sentence in the middle of a name.**
   - Input: `She met Dr. A.M. Bello at noon.`
   - Right: one piece. There's no time here, and by NOTES.md an initial ends a sentence only at a
     closing quote, a title or a common word. `A. M. Okafor` is right.
   - Got: `She met Doctor A M. | Bello at noon.` So too with `P.M. Okafor` and `J.A.M. Bello`, and with
     an entry or a cue for "A.M."
6. **A person called Jan becomes a month before a count.**
   - Input: `He gave Jan 5 naira.`
   - Right: `He gave Jan five naira.` The 5 is no day, and `He gave May 20 naira.` is right.
   - Got: `He gave January five naira.`
7. **Some dates are half read.**
   - Input: `It ran May 12-14, 2020.`
   - Right: `May the twelfth to the fourteenth`, as `1-3 May` is `the first to the third of May`.
   - Got: `May the twelfth to fourteen`. And `2450 B.C.` and `A.D. 3021` are said as quantities, though
     NOTES.md makes four digits a year beside "AD" or "BC", and they are without the periods.

### For the owner to decide
README.md or NOTES.md allows each of these, or is silent, but a listener would be misled.
- **A count can sound like a year.** `They brought in 2450 bags of rice.` has `twenty-four fifty bags`,
  because of the "in". `In March, 5050 men died.` has `fifty fifty men`.
- **"m" is guessed from the next word alone.** `The 3m walls fell.` has `three million walls`, and
  `5m young people` is `five metres young people`.
- **Other ways to write a sum.** `₦2.25k` is naira and kobo. `₦5-₦10 million` is `five naira to ten
  million naira`, `₦5 – 10m` is `five naira – ten metres`, and `₦5m-₦10m` has no "to". `₦1 500 000` is
  `one naira five hundred zero zero zero`, and `#5,000` is `number five thousand`.
- **A word that's spelled like a title is one.** `She has MS. It is bad.` is `She has Miz It is bad.`
  A title in small letters isn't one, so `She saw dr. Obi.` is `She saw dr. | Obi.`
- **"St." is guessed from the capitals beside it.** `He lives on 5th St. Ade lives there too.` has
  `fifth Saint Ade`, and `He saw Old St. Paul's.` has `Old Street. | Paul's.`
- **Some usual scene breaks aren't ornaments.** A line of `- - -` or `◆◆◆` gets no scene's pause, and
  `+++` is said as `plus plus plus`.
- **A hyphen stops a title with no period.** `Lt-Col Obi` is `Lt-Colonel Obi`.
- **Joining leaves one-word lines of dialogue clipped.** At `--min 20`, `Yes.`, `No.` and `Go.` are
  still a piece each if each is a paragraph. That's the open question in NOTES.md.

## 2027-01-09, of ef264e1
A second look at the same code, so the bugs above still stand and aren't repeated. I tried about 300
more texts through a throwaway Rust caller: entries that meet a built-in rule, Roman numerals, labels,
codes, other forms of date, Unicode spaces and hyphens, cues, highlights, small pieces and extreme options.
In 100,000 random texts, no piece's speech or pause changed with line wraps, CR LF, the typing of tone
marks, straight quotes, emphasis or turning cues on, and no word changed with the piece size. An embedded
picture, JSON and tables, of up to 4 MB, each took under 3 s. A story of 50 MB took about 20 s and 13 MB.
Nothing panicked, and the small caller fails with a message on text that isn't UTF-8.

### Bugs, worst first
Each has the default options, and an empty list unless it says otherwise. A bar is where one piece ends
and the next starts.

1. **The narrator's "I" becomes "one" after "War".**
   - Input: `During the Second World War I was a cook in Burma.`
   - Right: as it's written. "I" is the sentence's subject, and no word may be lost (rule 6).
     `During the Civil War I was a cook.` is right.
   - Got: `During the Second World War one was a cook in Burma.` Likewise `After the Civil War I, too,
     went home.` has `War one, too`.
2. **A sentence's last word is replaced, and its end is lost, if the next starts with a figure.** This is
   like the "no." above, but with other words.
   - Input: `He was a good chap. 20 years later he died.`
   - Right: `He was a good chap. | twenty years later he died.`, by rule 6.
   - Got: `He was a good chapter twenty years later he died.` A cue for "chap" mends the word but not the
     lost end. Likewise `She lived in Flat 4b. 20 men came.` has `Flat four born twenty men`, `It cost 50p.
     20 boys paid.` has `fifty page twenty boys`, and the choices `b. 10, c. 15 or d. 20` are `born ten,
     circa fifteen or died twenty`.
3. **A year or a count after a month is said as a day.**
   - Input: `The coup came on 15 Jan 66.`
   - Right: `the fifteenth of January sixty-six`, as `15/1/66` is read. The date already has its day.
   - Got: `the fifteenth of January the sixty-sixth`. Likewise `In May 12-year-old Ada left.` has `May the
     twelfth-year-old Ada`, and `In May 1/2 of them left.` has `May the first/two of them`.
4. **An entry for a hyphenated name is missed where a line wraps at its hyphen.**
   - Input: `She met Ade-`, a line break, and `Bello at noon.`, with `Ade-Bello = ah-DAY BEH-loh`.
   - Right: `She met ah-DAY BEH-loh at noon.`, by rule 1. NOTES.md lets a phrase cross a line, and an
     entry for "Ade Bello" does.
   - Got: `She met Ade- Bello at noon.` It's also missed if the text has a non-breaking hyphen (U+2011).
5. **An "N" in the middle of a code is money, and moves to its end.**
   - Input: `H5N1 killed the hens.`
   - Right: `H five N one killed the hens.` NOTES.md makes "N" the naira when it touches a number, but
     no owner would want that inside a word.
   - Got: `H five one naira killed the hens.` The plate `AB12N345` is `AB twelve three hundred and
     forty-five naira`.
6. **Initials with no periods are replaced by other words.**
   - Input: `She met JR Okafor and VS Bello.`
   - Right: as it's written, by rule 6. "Junior" follows a name, and here it comes before one.
   - Got: `She met Junior Okafor and versus Bello.` Likewise `He saluted the CO.` has `the Company`.
7. **A word is said twice.**
   - Input: `He came at 3:00 o'clock.`
   - Right: `He came at three o'clock.`, by rule 6.
   - Got: `He came at three o'clock o'clock.` The heading `THE 5TH MAY RIOT` is `THE the fifth of MAY
     RIOT`. With `₦ = NYE-rah`, `₦500 naira` is `five hundred NYE-rah naira`, though NOTES.md says that
     such a currency is said once.
8. **More dates, times and numbers are half read.**
   - Input: `It was May the 5th, 3021.`
   - Right: `thirty twenty-one`, as after `May 5th,`. By NOTES.md, four digits are a year in a date.
   - Got: `three thousand and twenty-one`. Also `15-Jan-1966` is `fifteen-Jan-nineteen sixty-six`,
     `1st-3rd May` is `first-the third of May`, `5.30-6.30 p.m.` is `five point three zero to six thirty
     P M`, and `100s of people` is `one hundreds of people`.
9. **The last period is lost before two closing marks, so the voice doesn't fall.**
   - Input: `"Ask Gen. Obi (Rtd.)"`, with its quotes, as the whole text.
   - Right: `"Ask General Obi (retired.)"`. NOTES.md has that period spoken at the end of the text.
   - Got: `"Ask General Obi (retired)"`. So too with `"He said, 'Come at 5 p.m.'"`, though
     `"Come at 5 p.m."` keeps it.

### For the owner to decide
README.md or NOTES.md allows each of these, or is silent, but a listener would be misled.
- **A second entry can make a listed title end a sentence,** which the spec forbids. With the title `olr.`
  and the word `Olr`, both said `oh-LOH-ree`, the list is accepted, and `She met Olr. Eze.` is
  `She met oh-LOH-ree. | Eze.` NOTES.md counts only the winning entry's role.
- **A short entry breaks up what it's in.** With Pidgin's `e = eh`, `fruit, e.g. Kano mangoes` is
  `fruit, eh.g. | Kano mangoes`. With the entry for `9/11` that README.md advises, the date `9/11/1960`
  is `nine eleven/nineteen sixty`.
- **Some names are cut at an initial.** `T. Bello and I. Okafor` is cut before `Okafor`. `Col. K. Are` is
  cut before `Are`, even if the list has that name.
- **A time that answers a question runs on.** `"When?" "At 5 p.m. Don't be late."` has `At five P M Don't
  be late.`
- **A heading can become a date.** `Chapter 12`, with `March of the Ants` on the next line, is `Chapter
  the twelfth of March of the Ants`.
- **Signs between numbers are guessed or dropped.** `a 50-50 chance` is `fifty to fifty`, the phone
  number `555-1234` is `five hundred and fifty-five to twelve thirty-four`, `5*3=15` is `five three equals
  fifteen`, and `9 a.m.-5 p.m.` has no "to".
- **The small caller takes a mistyped role in silence.** With `titel: Olr. = oh`, "Olr." is said as
  it's written and ends a sentence.
