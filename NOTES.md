# Notes

## Rules that must always hold
1. My cells stay exactly as I typed them, mistakes included, until someone edits that word.
2. An edit elsewhere never moves the words under my fingers. One in print leaves my display, my cursor
   and the place that I go back to as they were, even if they're empty.
3. A change elsewhere waits as a notice until I've read it, and I can get back to my place. Words that
   are written in print where others were removed don't take away my notice of the removal.
4. The braille and the print say the same thing.
5. No cell is hidden from print. One that can't be translated is shown by its dot numbers.
6. What I'm sent fits my display, and reading on never skips a word.
7. An edit that the server has confirmed is never lost, even in a power cut.
8. My writing stays apart from words in print. What I type after a print edit elsewhere follows my own
   words, and doesn't run into a word that it added. What I restore stays ahead of a later remark, and
   apart from it. If print takes away the word that I was writing, neither runs into the next word.
9. No other pupil's keys change the cells of my line, or take it from me.
10. A change on my line waits until I've read it, and `visit` takes me there first.
11. Giving a line changes no cell, moves nobody's display or cursor, and loses no waiting change.
12. `restore` gives me back exactly the cells that I erased, mistakes included, and only once. It
    removes nothing that anyone has written since.
13. No change passes as read on a row that I wasn't sent.

## Other rules
- "Under a reader's fingers" means all of the display. An edit that's on the display is shown at
  once, and may move the other words there. Any other edit is "elsewhere".
- A print edit is on a display that shows words only if it replaces or removes a word that's shown,
  or puts a word between two that are shown, or between a line's indent and its first word when both
  are shown. Showing part of a word or an indent is enough. Other blanks at the display's ends don't
  count.
- A print edit is on an empty display only if it removes that display's line, or is the `add` that
  fills an empty page. Other words that are written where it stands go after what the pupil types
  next, and apart from it.
- A print edit is judged as a whole, so it's on a display if any part of it is.
- A braille edit is on a display if it removes one of its cells or comes between two. The same goes
  for a print edit and a display of blanks alone. A removed word takes the blank after it, unless
  rule 2 or 8 keeps that.
- A cursor in or after a word that's replaced ends up after all of the words that replace it.
- The last part of rule 8 is for any cursor, place to go back to or run's spot that's inside or at the end of a word
  that a `change` replaces or removes. One at the word's start isn't in it.
- A print edit writes extra blanks beside its words where rules 2 and 8 need them. They
  count toward the page's limit.
- Words that print adds to a line of blanks go after them all and one more, whoever is on that line, so
  that they're apart from what a pupil types there next.
- Where rules 2 and 8 clash, the display is kept. If a pupil's space has moved their display on to the
  words after the cursor, a word that's added at that spot goes ahead of the cursor, and apart from it.
- Print that the table can't write is refused, and the refusal names the word.
- A print edit that can't fit takes about as long as a page's worth of its words, at most. If it also
  has a word that can't be written, it may get either refusal.
- Everyone who has a token may edit any word in print, and give any line. In braille, they write only
  on free lines and their own.
- No print edit changes an owner, and the lines that print adds are free. The page's only line keeps
  its owner when `remove` empties it.
- The `add` that fills an empty page leaves its line with its owner.
- A line keeps its owner if their token is withdrawn. A page that was saved before there were owners
  opens with every line free.
- The very end of a line, where `enter` begins an answer, is after any blanks that it ends with.
- If the school changes its table, the cells stay, and the print is read from them by the new table.
  That goes for words that were written in print too.
- A pupil starts at the top of the page, and notices wait for them from their first sign-in on.
- Signing in for braille again ends that person's older braille connection.
- Changes that touch count as one notice. But one that only adds blanks or line breaks isn't joined
  to a change on the display if it would then pass as read. Past 100 notices, a new one is joined to
  the nearest.
- A change on one of my lines never shares a notice with one on a line that isn't mine, and no notice
  reaches across both kinds of line. Where that leaves nothing to join, there may be more than 100.
- A removal or a line break counts for the line where a visit shows it. So a break counts for the line
  that it begins, and a removed line for the one above, or else for the new first line.
- Giving, freeing or beginning a line may split a notice. Its parts keep its turn, in page order, and
  the pupil's own `enter` isn't one of them. A removal that was in its middle is read along with the
  part on its line. A notice that was joined past the limit counts for every line that it reaches across.
- Giving or freeing a line joins no notices. Parts that touch are joined at the pupil's next stroke, or
  by a change that touches them.
- If a key crosses an edit on the display, a notice that was only partly on the last row sent waits
  whole, and so does one that the edit was joined to.
- Reading through a change ends its notice, and a long one waits until all of it has been read. Blanks
  and line breaks at its ends are read with it.
- A change that's been wholly replaced or removed has no notice of its own any more.
- A removal waits until it's visited, or is read between two cells of a row. A visit to a change takes
  in the removals at its ends. If that change is only read, each of them is then a notice by itself.
- A removal in mid-line is read once a row shows cells on both sides of it, even if they were written
  since. If "big" is removed from "a big cat" and "my" is written there, a row with "my cat" reads it.
- A removal in the middle of a longer change is read along with it, also where another pupil has typed
  on at its spot. That includes the removal of the line below theirs.
- What a pupil types goes ahead of a notice that waits at their cursor, except at the start of a row
  that has cells. On an empty display, it goes ahead of a removal only at the end of a line. Words that
  are added to the end of a line in print go ahead of a notice there. No other new cells do.
- When an edit lands on a display, the display follows the cursor if it can't keep both that and its
  first cell. An empty display shows what another pupil types where it stands.
- A pupil whose line is removed lands at the end of the line above, or else at the top of the page.
- The page always has a line. `add` fills an empty page's line, and `remove` empties the only one.
- Print shows one space between words, however many blank cells there are.
- Dot numbers may be written in print, as in `Ca[456]t`, wherever they would read back the same.
- Only a pupil's own keys end their run. Signing in, a restart and other people's edits don't. If an
  edit moves their cursor in mid-run, all of the run comes back where its last `backspace` was, with
  what was erased last coming first.
- A run's spot moves along with the cells around it, and stays ahead of anything that's written exactly
  there. Inside or at the end of a word that print replaces, it ends up after the new words and any
  extra blanks that are written with them. Words are paired off one by one, as they are for a cursor,
  and a spot in a word that's only removed ends up where that word was.
- A remark is a `change` that only adds words at a line's end, whether or not it quotes any. They go
  after every run's spot on that line. One that also changes other words takes no account of spots.
- `remove` forgets each run whose spot is on its line, even if that's the page's only line, or is empty.
  A page that was saved before there was `restore` opens with no runs.
- `restore` on a line that has since been given to someone else gets `error not_yours`, and keeps the
  run. That includes cells after a line break, since their new line would be that person's too. Line
  breaks alone, at the very end of the line, change nobody's cells, so they do come back.
- A line that `restore` begins has a new id, and the owner of the line that it's split from, if any.
- `restore` reads the row that it ends on, and the one that it leaves if the cursor wasn't at the spot.
  It reads none in between.
- A `restore` that's on someone else's line and also wouldn't fit gets `not_yours`, as a stroke does.
