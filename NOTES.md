# Notes

## Open questions
- **What is "under a reader's fingers"?** The server can't feel fingers, so it takes that to be all
  of the display. An edit to those very cells is shown at once, and may move the other words on the
  display. Any other edit is "elsewhere".
- **What if print can't be put into braille?** The spec only covers the other direction. The edit is
  refused, and names the word, so that a pupil never reads something other than what was written.
- **Who may edit what?** Everyone who has a token may edit any word, from either side.
- **What if the school changes its table?** The cells stay, and the print is read from them by the
  new table. That goes for words that were written in print too.

## Rules that must always hold
1. My cells stay exactly as I typed them, mistakes included, until someone edits that word.
2. An edit elsewhere never moves the words under my fingers.
3. A change elsewhere waits as a notice until I've read it, and I can get back to my place.
4. The braille and the print say the same thing.
5. No cell is hidden from print. One that can't be translated is shown by its dot numbers.
6. What I'm sent fits my display, and reading on never skips a word.
7. An edit that the server has confirmed is never lost, even in a power cut.

## Other rules
- A pupil starts at the top of the page, and notices wait for them from their first sign-in on.
- Signing in for braille again ends that person's older braille connection.
- Changes that touch count as one notice. Past 100 notices, a new one is joined to the nearest.
- Reading through a change ends its notice, and a long one waits until all of it has been read. A
  removal waits until it's visited, or is read between two cells of a row.
- When an edit lands on a display, the display follows the cursor if it can't keep both that and its
  first cell. An empty display shows whatever is written where it stands.
- A pupil whose line is removed lands at the end of the line above, or else at the top of the page.
- The page always has a line. `add` fills an empty page's line, and `remove` empties the only one.
- Print shows one space between words, however many blank cells there are.
- Dot numbers may be written in print, as in `Ca[456]t`, wherever they would read back the same.
- A capital sign applies to one letter, so a word in capitals has one for each.
- A pupil's place is saved with each key, so while the disk is full only print clients can read.
