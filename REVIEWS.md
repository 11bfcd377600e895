# Reviews

## 2027-01-08, of af4b3a4
Three bugs, all seen in the built server.

Each case begins on an empty page with tables/english.txt. The teacher sends `add Name a pet.`,
`add 1.`, `add 2.` and `give 2 | pupil1`. Then pupil1 and pupil2 sign in with 12 cells, and pupil1
sends `mine`. Keys are pupil1's unless another is named. "The answer" is
`type 0-2345-125-15-0-13-1-2345`, after which line 2 reads "1. the kat".

### Bugs, worst first
**1. A correction that crosses a pupil's key is never shown, and leaves no notice.**
- Input: type the answer. The teacher sends `change 2 | kat | cat`, and pupil1 sends `next` straight
  after it, before the teacher has had a reply.
- Right: pupil1 is sent the corrected row, or gets `notices 1` and `yours 1`. Rule 12 says that a change
  on my line waits until I've read it, and NOTES.md that an edit on the display is shown at once.
- Seen: the line reads "1. the cat", but pupil1 gets only `row 0 ⠼⠃⠲` and `ok`. No row with "cat" is
  sent, and `visit` gets `error no_notices`, so they never learn of the correction. It happened in 50
  of 50 tries, and likewise with `top`. The window is narrow where saving is fast: with the requests
  0.3 ms apart, the row was sent. I didn't try a slow disk.

**2. `restore` runs into an untouched word after print replaces two words by one.**
- Input: `type 0-1-0-12-24-1245-0-13-1-2345-0-234-1-2345` ("1. a big kat sat"), four `left` keys and
  four `backspace` keys ("1. a big sat"). The teacher sends `change 2 | a big | my`. Then `restore`.
- Right: "1. my kat sat". The ticket says that a spot at the end of a word that print replaces ends up
  after the new words. With `change 2 | big | fat` it does, and the line reads "1. a fat kat sat".
- Seen: "1. my katsat". Two of the pupil's words become one, though nobody edited either. NOTES.md says
  that words are paired off one by one, but warns only of touching a word that was written since.
  Just removing the word before the spot joins them too, and so does typing in place of `restore`.

**3. `restore` puts the end of an answer after the teacher's remark, depending on who is reading.**
- Input: type the answer, three `backspace` keys and `top`. The teacher sends
  `change 2 | | Finish this`. Then `restore`.
- Right: "1. the kat Finish this". The spot is at the line's end, README.md says that this `change` adds
  to the line's end, and the ticket says that a spot stays ahead of what's written there.
- Seen: "1. the Finish this kat", with the answer cut in two. It comes out right without `top`. It also
  does if pupil2 happens to have line 2 on their display (by `next`) when the remark is added.

### For the owner to decide
The ticket, README.md or NOTES.md allows each of these, but they could hurt a pupil. I saw them all.
- **`restore` adds no blanks, which can spoil the teacher's word.** Type the answer, eleven `backspace`
  keys and `top`. After `change 2 | | Good` and `restore`, the line reads "1. the katGd". You called the
  same result a fault for typing ("catGd"). Without `top`, it reads "1. the kat Good".
- **A run outlives a cleared page** (NOTES.md's second question). Type the answer and four `backspace`
  keys. The teacher frees line 2, removes lines 1, 3 and 2, and sends `add Do you like it?`. `restore`
  turns the new question into "katD you like it?".
- **A run on a line that was given away is easily lost** (its first question). `restore` gets
  `error not_yours`, and one `backspace` on another line then replaces the run for good.
- **Two runs at one spot can come back swapped.** On a free line, pupil1 erases " cat" from "2. my cat",
  and pupil2 erases " my". If pupil2 restores first and then pupil1, it reads "2. cat my".
- **The removal of a pupil's own line doesn't count as theirs.** They get `notices 1` and no `yours`.
- **The sample tables refuse some everyday print,** with `error no_braille`. The English one refuses
  it’s and “hi” with curly marks, and `a,b`. The Hindi one refuses `1.`, `(क)`, `१२` and `डॉक्टर`.

### Tried, with nothing wrong
- About 3,900 random lessons with three pupils, displays of 1 to 12 cells, and kills between requests.
  They checked restored cells, owners' lines, the print client's copy, displays during print edits
  elsewhere, that visits end, and that each new cell reaches every pupil. They didn't check where a run
  goes back, or a `remove` in mid-run.
- 64,000 words of cells for each sample table. The print of each could be quoted, and written again.
- Bad sign-ins, bad UTF-8, control characters, huge numbers, a request in two pieces, and one cut short.
- A second server on the same data, data through a link, and each data file cut short. The server
  either kept the whole page or refused to start. Tables that are empty, doubled, cut short or CRLF.
- Sixty pupils typing on a nearly full page: the teacher waited 85 ms at most. A key took 86 ms with
  8,999 notices waiting, and under 1 ms with sixty saved runs of 1,000 cells.
