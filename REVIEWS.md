# Reviews

## 2027-01-08, of af4b3a4
Three bugs, all seen in the built server.

Each case begins on an empty page with tables/english.txt. The teacher sends `add Name a pet.`,
`add 1.`, `add 2.` and `give 2 | pupil1`. Then pupil1 and pupil2 sign in with 12 cells, and pupil1
sends `mine`. Keys are pupil1's unless another is named. "The answer" is
`type 0-2345-125-15-0-13-1-2345`, after which line 2 reads "1. the kat".

### Bugs, worst first
**1. A correction that crosses a pupil's key is never shown, and leaves no notice.**
- Input: type the answer. The teacher sends `change 2 | kat | cat`, and pupil1 sends `next` straight
  after it, before the teacher has had a reply.
- Right: pupil1 is sent the corrected row, or gets `notices 1` and `yours 1`. Rule 12 says that a change
  on my line waits until I've read it, and NOTES.md that an edit on the display is shown at once.
- Seen: the line reads "1. the cat", but pupil1 gets only `row 0 ⠼⠃⠲` and `ok`. No row with "cat" is
  sent, and `visit` gets `error no_notices`, so they never learn of the correction. It happened in 50
  of 50 tries, and likewise with `top`. The window is narrow where saving is fast: with the requests
  0.3 ms apart, the row was sent. I didn't try a slow disk.

**2. `restore` runs into an untouched word after print replaces two words by one.**
- Input: `type 0-1-0-12-24-1245-0-13-1-2345-0-234-1-2345` ("1. a big kat sat"), four `left` keys and
  four `backspace` keys ("1. a big sat"). The teacher sends `change 2 | a big | my`. Then `restore`.
- Right: "1. my kat sat". The ticket says that a spot at the end of a word that print replaces ends up
  after the new words. With `change 2 | big | fat` it does, and the line reads "1. a fat kat sat".
- Seen: "1. my katsat". Two of the pupil's words become one, though nobody edited either. NOTES.md says
  that words are paired off one by one, but warns only of touching a word that was written since.
  Just removing the word before the spot joins them too, and so does typing in place of `restore`.

**3. `restore` puts the end of an answer after the teacher's remark, depending on who is reading.**
- Input: type the answer, three `backspace` keys and `top`. The teacher sends
  `change 2 | | Finish this`. Then `restore`.
- Right: "1. the kat Finish this". The spot is at the line's end, README.md says that this `change` adds
  to the line's end, and the ticket says that a spot stays ahead of what's written there.
- Seen: "1. the Finish this kat", with the answer cut in two. It comes out right without `top`. It also
  does if pupil2 happens to have line 2 on their display (by `next`) when the remark is added.

### For the owner to decide
The ticket, README.md or NOTES.md allows each of these, but they could hurt a pupil. I saw them all.
- **`restore` adds no blanks, which can spoil the teacher's word.** Type the answer, eleven `backspace`
  keys and `top`. After `change 2 | | Good` and `restore`, the line reads "1. the katGd". You called the
  same result a fault for typing ("catGd"). Without `top`, it reads "1. the kat Good".
- **A run outlives a cleared page** (NOTES.md's second question). Type the answer and four `backspace`
  keys. The teacher frees line 2, removes lines 1, 3 and 2, and sends `add Do you like it?`. `restore`
  turns the new question into "katD you like it?".
- **A run on a line that was given away is easily lost** (its first question). `restore` gets
  `error not_yours`, and one `backspace` on another line then replaces the run for good.
- **Two runs at one spot can come back swapped.** On a free line, pupil1 erases " cat" from "2. my cat",
  and pupil2 erases " my". If pupil2 restores first and then pupil1, it reads "2. cat my".
- **The removal of a pupil's own line doesn't count as theirs.** They get `notices 1` and no `yours`.
- **The sample tables refuse some everyday print,** with `error no_braille`. The English one refuses
  it’s and “hi” with curly marks, and `a,b`. The Hindi one refuses `1.`, `(क)`, `१२` and `डॉक्टर`.

### Tried, with nothing wrong
- About 3,900 random lessons with three pupils, displays of 1 to 12 cells, and kills between requests.
  They checked restored cells, owners' lines, the print client's copy, displays during print edits
  elsewhere, that visits end, and that each new cell reaches every pupil. They didn't check where a run
  goes back, or a `remove` in mid-run.
- 64,000 words of cells for each sample table. The print of each could be quoted, and written again.
- Bad sign-ins, bad UTF-8, control characters, huge numbers, a request in two pieces, and one cut short.
- A second server on the same data, data through a link, and each data file cut short. The server
  either kept the whole page or refused to start. Tables that are empty, doubled, cut short or CRLF.
- Sixty pupils typing on a nearly full page: the teacher waited 85 ms at most. A key took 86 ms with
  8,999 notices waiting, and under 1 ms with sixty saved runs of 1,000 cells.

## 2027-01-08, of 7d295a9
A second look at the same code, where the review above didn't look. Two more bugs, both seen in the
built server, and neither loses a cell. Cases begin as they do above, except for bug 4.

### Bugs, worst first
**4. With a Hindi table, a number after a symbol reaches the teacher as letters.**
- Input: add the line `symbol + 56-235` to tables/hindi.txt. On an empty page, a pupil sends
  `type 3456-12-56-235-3456-14`, and the teacher sends `add 2+3`.
- Right: both lines read "2+3". The table has each of those cells, and both digits have their number
  sign. README.md says that a `symbol` applies anywhere, and neither it nor NOTES.md limits that sign.
- Seen: the pupil's correct sum reads "2+णच", with no dot numbers to warn the teacher, whose `add` gets
  `error no_braille 2+3`. With `symbol / 456-34`, 1/2 reads "1/णब". With the sample table as it is, a 5
  between two cells that it lacks (`2356-3456-15-2356`) reads "[2356]णे[2356]". The English table does
  the same ("2+blec") if a school adds the older contraction `suffix ble 3456`.

**5. A remark on a line that has only an indent goes at its start, ahead of the pupil's answer.**
- Input: `enter` and `type 0-0`, as when a pupil begins a paragraph and stops to think. The teacher
  sends `change 4 | | Good`. Then `type 14-1-2345`.
- Right: "cat Good", with the indent still first. README.md says that this `change` adds to the line's
  end. That's how it reads without the indent, and it's what you asked for after a pupil's space.
- Seen: "Good cat". The line's cells are `⠠⠛⠙⠀⠀⠉⠁⠞`, so the indent is now in mid-line. `restore` does
  the same after "cat" has been erased there, even with the line on the pupil's display, unlike bug 3.

**Bug 1 is much easier to meet on a slow disk.** With each flush slowed to 40 ms, the correction was lost
in 40 of 40 tries where `next` came 0 to 35 ms after it, and in none of 10 at 60 ms.

### For the owner to decide
README.md or NOTES.md allows each of these, but they could hurt a pupil. I saw them all.
- **Work that's marked while its pupil is away may leave no notice.** Type the answer and disconnect.
  After `change 2 | kat | cat`, pupil1 signs in to the corrected row and `notices 0`, and `visit` gets
  `error no_notices`. Nothing says that it was marked. The same goes for a word removed in mid-row.
- **`back` can go to a place that was left long ago.** Send `top`, `visit` a remark on line 2, and carry
  on there with `mine` and `type`, without `stay`. After a later `visit`, `back` goes to the top and not
  to the answer, and typing " sat" turns the question into "satName a pet.".
- **A remark moves to the next answer.** Type " cat". After `change 2 | | Good`, send `enter` and type
  "dog". The lines read "1. cat" and "dog Good".
- **A correction and a remark in one `change` cut a sentence in two.** Type " my kat ". After
  `change 2 | my kat | My kat Good`, the display shows only "Good", and typing "sat" gives
  "1. My kat Good sat".
- **A `remove` in mid-run turns the held key on the line above.** Free line 2, type the answer and send
  three `backspace` keys. After `remove 2 | 1. the`, four more erase "pet." from the free question.

### Tried, with nothing wrong
- 17,000 cases of where a cursor or a run ends up after one print edit, with and without a classmate on
  the line. Apart from bugs 2 and 3, they showed only what NOTES.md allows.
- 128 lessons of 1,500 steps, with over 100 notices, displays of 1 to 255 cells that change at sign-in,
  removals and kills. They checked each edit's words, that `visit` agrees with both counts, and that
  reading on shows every cell.
- 180 lessons saved by builds of 0c8cbfd, e9b3e99 and c42cc7c. Each opened with the same page, owners,
  rows and counts, and with no runs.
- Writes that fail and then work again. Nothing confirmed was lost, and print could still be read.
- 63,000 keys from thirty pupils at once: the data stayed under 6 MB, and memory near 22 MB. A page of
  20,000 owned lines, and 100 print clients. A change of 1,000 words with 300 pupils away took 2 s.
- 500 requests sent at once and then a half-close, a minute's silence, 60 wrong tokens, 300 silent
  strangers, and names with a space or in Hindi. A Tamil table, one of 5,000 words, and ones not in UTF-8.
