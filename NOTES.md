# Notes

## Rules that must always hold
1. My cells stay exactly as I typed them, mistakes included, until someone edits that word.
2. An edit elsewhere never moves the words under my fingers. One in print leaves my display, my cursor
   and the place that I go back to as they were, even if they're empty.
3. A change elsewhere waits as a notice until I've read it, and I can get back to my place. Words that
   are written in print where others were removed don't take away my notice of the removal.
4. The braille and the print say the same thing.
5. No cell is hidden from print. One that can't be translated is shown by its dot numbers.
6. What I'm sent fits my display, and reading on never skips a word.
7. An edit that the server has confirmed is never lost, even in a power cut.
8. My writing stays apart from words in print. What I type after a print edit elsewhere follows my own
   words, and doesn't run into a word that it added. What I restore stays ahead of a later remark, and
   apart from it. If print takes away the word that I was writing, neither runs into the next word.
9. No other pupil's keys change the cells of my line, or take it from me.
10. A change on my line waits until I've read it, and `visit` takes me there first.
11. Giving a line changes no cell, moves nobody's display or cursor, and loses no waiting change.
12. `restore` gives me back exactly the cells that I erased, mistakes included, and only once. It
    removes nothing that anyone has written since.
13. No change passes as read on a row that I wasn't sent.

## Other rules
README.md explains the words, and has the protocol and the limits.

### What's on a display, and what's elsewhere
- "Under my fingers" means all of the display. An edit on the display is shown at once, and may move the
  other words there. The display then follows the cursor if it can't keep both that and its first cell.
  Any other edit is "elsewhere". A print edit is on a display if any part of it is.
- A braille edit is on a display if it removes one of its cells or comes between two. So is a print edit,
  if the display has only blanks.
- A print edit is on a display that shows words only if it replaces or removes a word that's shown, or
  puts a word between two that are shown, or between a line's indent and its first word when both are
  shown. Showing part of a word or an indent is enough. Other blanks at the display's ends don't count.
- An empty display takes in only what another pupil types where it stands, the removal of its line, and
  the `add` that fills an empty page. Other words that print writes there go after what the pupil types
  next, and apart from it.

### Cursors, spots and blanks
- A cursor in or after a word that print replaces ends up after all of the words that replace it. So does
  a spot that's inside or at the end of that word, and after any extra blanks that are written with them.
  Words are paired off one by one, and a spot in a word that's only removed ends up where that word was.
  Otherwise a spot moves with the cells around it, and stays ahead of anything that's written exactly there.
- The word that I was writing (rule 8) is one that has a cursor, a place to go back to or a spot inside it
  or at its end, but not at its start.
- A removed word takes the blank after it. But where rules 2 and 8 need them, a print edit keeps that
  blank, or writes extra ones beside its words, which count toward the page's limit.
- Where rules 2 and 8 clash, the display is kept. If a pupil's space has moved their display on to the
  words after the cursor, a word that's added at that spot goes ahead of the cursor, and apart from it.
- A remark, whether or not it quotes any words, goes after every spot on its line. On a line of blanks it
  goes after them all and one more, whoever is on that line. A `change` that also changes other words
  takes no account of spots when it adds its own.
- A pupil starts at the top of the page. One whose line is removed lands at the end of the line above, or
  else at the top.

### Notices
- Notices wait for a pupil from their first sign-in on.
- Changes that touch count as one notice. But one that only adds blanks or line breaks isn't joined to a
  change on the display if it would then pass as read. Past 100 notices, a new one is joined to the
  nearest, and then counts for every line that it reaches across.
- No notice reaches across both my lines and others. Where that leaves nothing to join, there may be more
  than 100. So giving, freeing or beginning a line may split a notice. Its parts keep its turn, in page
  order, and the pupil's own `enter` isn't one of them. Giving and freeing join nothing, but parts that
  touch are joined at the pupil's next stroke, or by a change that touches them.
- A removal or a line break counts for the line where a visit shows it. So a break counts for the line
  that it begins, and a removed line for the one above, or else for the new first line.
- A notice ends once all of its change has been read, or has been wholly replaced or removed. Blanks and
  line breaks at its ends are read with it.
- A removal waits until it's visited, or a row shows cells on both sides of it, even ones that were
  written since. If "big" is removed from "a big cat" and "my" is written there, a row with "my cat" reads
  it. A visit to a change takes in the removals at its ends, but if that change is only read, each of them
  is then a notice by itself.
- A removal in the middle of a longer change is read along with it, or with the part on its line if that's
  split. That holds where another pupil has typed on at its spot, even if the line below theirs was what
  was removed.
- What a pupil types goes ahead of a notice that waits at their cursor, except at the start of a row that
  has cells. On an empty display, it goes ahead of a removal only at the end of a line. Words that are
  added to the end of a line in print go ahead of a notice there. No other new cells do.
- If a key crosses an edit on the display, a notice that was only partly on the last row sent waits whole,
  and so does one that the edit was joined to.

### Lines and owners
- The page always has a line. `remove` empties the only one, and `add` fills an empty page's line.
- No print edit changes an owner, even of that line, and the lines that print adds are free. A line also
  keeps its owner if their token is withdrawn.
- The very end of a line, where `enter` begins an answer, is after any blanks that it ends with.

### Runs
- Signing in, a restart and other people's edits don't end a run. If an edit moves the cursor in mid-run,
  all of the run comes back where its last `backspace` was, with what was erased last coming first.
- `remove` forgets each run whose spot is on its line, even if that's the page's only line, or is empty.
- A line that `restore` begins has a new id, and the owner of the line that it's split from, if any. So on
  a line that's now someone else's, even cells after a line break get `not_yours`, and only line breaks
  alone, at its very end, come back. As for a stroke, `not_yours` comes before `page_full`.
- `restore` reads the row that it ends on, and the one that it leaves if the cursor wasn't at the spot. It
  reads none in between.

### Print
- Print shows one space between words, however many blank cells there are.
- Dot numbers may be written in print, as in `Ca[456]t`, wherever they would read back the same. Print
  that the table can't write is refused, and the refusal names the word.
- A print edit that can't fit takes about as long as a page's worth of its words, at most. If it also has
  a word that can't be written, it may get either refusal.
- If the school changes its table, the cells stay, and the print is read from them by the new table. That
  goes for words that were written in print too.

### Signing in and saved pages
- Signing in for braille again ends that person's older braille connection.
- A page that was saved before there were owners or `restore` opens with every line free, or with no runs.
