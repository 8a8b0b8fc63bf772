# Reviews

## 2027-01-09, of 854660f
I read all of the code and its claims, and ran about 300 texts through the Rust caller: money, dates,
times, initials, titles, dialogue, scene breaks, lists, cues and `--min`. A throwaway caller read 12
million random texts with random lists and options, joined and not. It found no panic, no range that
split a character, no lost pause cue, and no speech that joining changed. Repetitive texts of up to
1.8 MB, piece sizes from 1 to 2^30, and a list of 100,000 entries each took under a second.

### Bugs, worst first
Each has an empty list and the default options. A bar is where one piece ends and the next starts.

1. **The initials "I.E." and "E.G." are replaced by other words.**
   - Input: `She met I.E. Okafor at noon.`
   - Right: `She met I E Okafor at noon.` NOTES.md passes initials as bare capitals and loses no word
     (rule 6), and the spec's stories are full of initials. `I.K. Okafor` and `I. E. Okafor` are right.
   - Got: `She met that is Okafor at noon.` Likewise `E.G. Nwosu` is `for example Nwosu`, and
     `C.I.E. Okafor` is `C that is Okafor`.
2. **The answer "No." becomes "number" if the next sentence starts with a figure.**
   - Input: `The answer is no. 40 men died there.`
   - Right: `The answer is no. | forty men died there.` The refusal is a word of the story (rule 6),
     and `She said no. 7 left.` is already read that way. No note warns of this guess.
   - Got: `The answer is number forty men died there.` So too after `He told her no.` and
     `He answered no.`, and `"Are you going?" "No. 3 of us are ill."` has `"number three of us are ill."`
3. **A sum of money with a fraction, or with "trn", is heard with another value.**
   - Input: `He lost ₦2½ million.`, or the same with `₦2 1/2 million`.
   - Right: `He lost two and a half million naira.`, by rule 6. `2½ million naira` is read that way.
   - Got: `He lost two naira and a half million.` Likewise `₦1/2 million` is `one naira/two million`,
     and `N2.5trn`, which should be two point five trillion naira, is `two point five naira trn`.
4. **A nun's title is misread, and her name is cut in two, unless it opens the sentence.**
   - Input: `She met Rev. Sr. Mary at noon.`
   - Right: `She met Reverend Sister Mary at noon.` By NOTES.md, "Sr." is Sister before a name unless
     a name comes before it too, and "Rev." is a title. `Rev. Sr. Mary came.` is right.
   - Got: `She met Reverend Senior. | Mary at noon.`, with a sentence's pause. An entry for "Sr." mends
     the word but not the cut.
5. **The initials "A.M." and "P.M." end a sentence in the middle of a name.**
   - Input: `She met Dr. A.M. Bello at noon.`
   - Right: one piece. There's no time here, and by NOTES.md an initial ends a sentence only at a
     closing quote, a title or a common word. `A. M. Okafor` is right.
   - Got: `She met Doctor A M. | Bello at noon.` So too with `P.M. Okafor` and `J.A.M. Bello`, and with
     an entry or a cue for "A.M."
6. **A person called Jan becomes a month before a count.**
   - Input: `He gave Jan 5 naira.`
   - Right: `He gave Jan five naira.` The 5 is no day, and `He gave May 20 naira.` is right.
   - Got: `He gave January five naira.`
7. **Some dates are half read.**
   - Input: `It ran May 12-14, 2020.`
   - Right: `May the twelfth to the fourteenth`, as `1-3 May` is `the first to the third of May`.
   - Got: `May the twelfth to fourteen`. And `2450 B.C.` and `A.D. 3021` are said as quantities, though
     NOTES.md makes four digits a year beside "AD" or "BC", and they are without the periods.

### For the owner to decide
README.md or NOTES.md allows each of these, or is silent, but a listener would be misled.
- **A count can sound like a year.** `They brought in 2450 bags of rice.` has `twenty-four fifty bags`,
  because of the "in". `In March, 5050 men died.` has `fifty fifty men`.
- **"m" is guessed from the next word alone.** `The 3m walls fell.` has `three million walls`, and
  `5m young people` is `five metres young people`.
- **Other ways to write a sum.** `₦2.25k` is naira and kobo. `₦5-₦10 million` is `five naira to ten
  million naira`, `₦5 – 10m` is `five naira – ten metres`, and `₦5m-₦10m` has no "to". `₦1 500 000` is
  `one naira five hundred zero zero zero`, and `#5,000` is `number five thousand`.
- **A word that's spelled like a title is one.** `She has MS. It is bad.` is `She has Miz It is bad.`
  A title in small letters isn't one, so `She saw dr. Obi.` is `She saw dr. | Obi.`
- **"St." is guessed from the capitals beside it.** `He lives on 5th St. Ade lives there too.` has
  `fifth Saint Ade`, and `He saw Old St. Paul's.` has `Old Street. | Paul's.`
- **Some usual scene breaks aren't ornaments.** A line of `- - -` or `◆◆◆` gets no scene's pause, and
  `+++` is said as `plus plus plus`.
- **A hyphen stops a title with no period.** `Lt-Col Obi` is `Lt-Colonel Obi`.
- **Joining leaves one-word lines of dialogue clipped.** At `--min 20`, `Yes.`, `No.` and `Go.` are
  still a piece each if each is a paragraph. That's the open question in NOTES.md.
