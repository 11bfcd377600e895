# Notes

## Open questions
- **What is "under a reader's fingers"?** The server can't feel fingers, so it takes that to be all
  of the display. An edit to those very cells is shown at once, and may move the other words on the
  display. Any other edit is "elsewhere".
- **What if print can't be put into braille?** The spec only covers the other direction. The edit is
  refused, and names the word, so that a pupil never reads something other than what was written.
- **Who may edit what?** Everyone who has a token may edit any word, from either side.
- **What if the school changes its table?** The cells stay, and the print is read from them by the
  new table. That goes for words that were written in print too.

## Rules that must always hold
1. My cells stay exactly as I typed them, mistakes included, until someone edits that word.
2. An edit elsewhere never moves the words under my fingers.
3. A change elsewhere waits as a notice until I've read it, and I can get back to my place.
4. The braille and the print say the same thing.
5. No cell is hidden from print. One that can't be translated is shown by its dot numbers.
6. What I'm sent fits my display, and reading on never skips a word.
7. An edit that the server has confirmed is never lost, even in a power cut.
