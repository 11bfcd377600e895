# Braille and print together

This is a server for a school where blind pupils write in braille, and some teachers and parents work in
print. It keeps one classroom page, and shows it to each of them in their own form, using the school's
table of letters and contractions. Anyone can edit the page while the others read. A pupil's cells stay
as they typed them, mistakes included, and nobody's edit elsewhere makes a pupil lose their place.

These words are used throughout:
- A **cell** is one braille character. One with no dots is a **blank**, which is braille's space.
- A **row** is the part of a line that's on a pupil's display. The display has one short line of cells,
  so a long line of the page takes several rows.
- A **notice** tells a pupil that the page has changed somewhere off their row. It waits until they read
  that change, and they can *visit* it and then go back to where they were.
- An **owner** is the person to whom a line has been given, such as the pupil who is to answer there.
  Other pupils can read that line, but can't write on it. A line with no owner is **free**.
- A **run** is what a pupil erased with one or more `backspace` keys in succession. They can *restore*
  it, and its **spot** is where on the page it will go back.
- A **remark** is a print edit that only adds words at the end of a line, such as a teacher's "Good".

## Running a lesson
Give each person a name and a token, and start the server from this folder. In real use, make each token
from 16 random bytes.

    stet build
    TOKENS=asha:asha-0123456789abcdef,teacher:teacher-0123456789abcdef \
      tmp/main --listen 127.0.0.1:7000 --table tables/english.txt

The server saves the page, its owners and each pupil's place, notices and run in `./data`, or in the
folder that `DATA` names. This example begins with no such folder, and so with an empty page.

Open two connections, such as `nc 127.0.0.1 7000` makes in two more terminals. Below, `>` marks a line
for you to type, without the `>`, and the other lines are what the server sends.

The teacher signs in, sets a question, and gives Asha a line for her answer.

    > print teacher-0123456789abcdef
    line 1 after 0 |
    ok
    > add Name a pet.
    line 1 after 0 | Name a pet.
    ok
    > add 1.
    line 2 after 1 | 1.
    ok
    > give 2 | asha
    owner 2 asha
    ok

Asha signs in on the other connection, with a display of 12 cells. She goes to her line, types a blank
and "kat" by their dot numbers, and goes back up to the question.

    > braille asha-0123456789abcdef 12
    row 0 ⠠⠐⠝⠀⠁⠀⠏⠑⠞⠲
    notices 0
    ok
    > mine
    row 3 ⠼⠁⠲
    ok
    > type 0-13-1-2345
    row 7 ⠼⠁⠲⠀⠅⠁⠞
    ok
    > top
    row 0 ⠠⠐⠝⠀⠁⠀⠏⠑⠞⠲
    ok

The teacher has been sent her answer in print, and corrects it.

    line 2 after 1 | 1. kat
    > change 2 | kat | cat
    line 2 after 1 | 1. cat
    ok

Asha's row stays as it is, and she's told of one notice, which is on her own line. She visits the
correction, and goes back to the question.

    notices 1
    yours 1
    > visit
    row 4 ⠼⠁⠲⠀⠉⠁⠞
    notices 0
    yours 0
    ok
    > back
    row 0 ⠠⠐⠝⠀⠁⠀⠏⠑⠞⠲
    ok

## The protocol
Each message is a line of UTF-8 over TCP, and the first one signs in. A request gets any updates, and
then `ok` once it's on disk, or `error REASON` (listed in src/refusal.stet) if it changed nothing. Updates,
which are marked ← below, also arrive unasked. `bye REASON` ends the connection. After `bye save_failed`
or no reply, an edit may or may not have been saved, so look before sending it again.

A pupil's requests are called *keys*. `type`, `enter` and `backspace` are *strokes*, and the other keys,
apart from `restore`, are *moves*.

| Braille | |
|-|-|
| `braille TOKEN WIDTH` | Sign in, with a display of 1 to 255 cells |
| `type CELLS` | Insert at the cursor, as Unicode (`⠓⠊`) or as dots (`125-24`, with `0` for a blank) |
| `enter`, `backspace` | Break the line, or remove what's before the cursor |
| `restore` | Put back what your latest run of `backspace` keys removed, and move the cursor to just after it |
| `next`, `previous` | Show the next or the previous row |
| `left`, `right`, `top`, `bottom`, `route COLUMN` | Move the cursor. Columns count from 0 |
| `mine` | Move the cursor to the end of your next line below, going round to the top |
| `visit` | Go to the oldest notice on your own lines, or else to the oldest of the others |
| `back`, `stay` | Return to where you were before visiting, or give that place up |
| ← `row COLUMN CELLS` | The cursor's column, and what the display should show |
| ← `notices COUNT` | How many changes are waiting elsewhere |
| ← `yours COUNT` | How many of those are on your own lines. At sign-in, it's left out if it's 0 |

| Print | |
|-|-|
| `print TOKEN` | Sign in, and get the whole page |
| `add WORDS` | Add a line at the bottom |
| `insert ID \| WORDS` | Add a line above line ID |
| `change ID \| OLD \| NEW` | Replace whole words, which must occur once in that line. With no OLD, add to its end |
| `remove ID \| WORDS` | Remove the line, if those are still all of its words |
| `give IDS \| NAME` | Give these lines to anyone who has a token. Spaces separate the ids. With no NAME, free them |
| ← `line ID after PREVIOUS \| WORDS` | A new or changed line. The first line is after 0 |
| ← `gone ID` | A line has been removed |
| ← `owner ID NAME` | The line has a new owner, or with no NAME is now free. At sign-in, it follows each owned line |

**Owners.** A line has one owner, or is free. Pupils read anywhere, and write on free lines and their own.
On someone else's line a stroke gets `error not_yours`, except that `enter` at its very end begins a line
of the pupil's own below it. Any other `enter` leaves both parts the pupil's, or both free. `backspace`
joins two lines only if both are the pupil's or both are free. Anyone in print may edit or give any line.

**Reading.** A key reads the row that it reaches, which is sent with its reply. A change on the row that
it leaves is read only if it was sent before the server took up the key, and otherwise waits as a notice.

**Restoring.** Any of a pupil's other keys ends their run, unless it's refused, and their next
`backspace` then begins a new one. `restore` puts the latest run back once, at the spot where it ended,
and everyone else is told as if it had been typed. It keeps the place for `back`. With no run it gets
`error nothing_erased`. It gets `error page_full` if it wouldn't all fit, and `error not_yours` if it
would write cells on someone else's line or split theirs. Both keep the run. NOTES.md says how the spot
follows edits.

## The school's table
The table is a text file. Each line is `KIND PRINT DOTS`, such as `contraction the 2346`, or a sign, or a `#` comment. tables/
has samples for English and Hindi.

| Kind | Where it applies |
|-|-|
| `digit`, `separator` | In a number. A separator is a decimal point or the like |
| `word` | As a whole word |
| `closing`, `opening` | Punctuation after or before a word |
| `prefix`, `middle`, `suffix` | At a word's start, inside it, or anywhere after its start |
| `contraction` | Anywhere but straight after a digit |
| `vowel_sign` | After a `consonant` |
| `vowel`, `consonant`, `letter` | Anywhere |
| `joiner`, `symbol` | Anywhere. A joiner, such as a hyphen, ends one word and begins another |

The signs are `number_sign DOTS`, `capital_sign DOTS` and `letter_sign DOTS`, and for Indian scripts
`inherent_vowel DOTS` and `virama PRINT DOTS`. Cells are read by the longest entry that applies, and
a tie goes to the kind that's listed first. Print is written with the longest entries that read back.

If the number sign's cells also stand for print, as they do for ण in Hindi, they begin a number where a
digit's cells follow and the word has had no letter, except straight after a digit or separator.
Digits, separators, punctuation, symbols and dot numbers aren't letters, and a joiner begins a new word.
After a letter the cells can't settle it, so they're read as that print.

A `word` entry doesn't apply before an apostrophe, so each word such as "it's" needs its own entry in
the school's table, as in `word it's 1346-3-234`. The English sample has fourteen.

## Limits
Running the server:
- The page holds 20,000 cells, less one for each line, and a request may have 256 KB. A print edit may
  write or change 1,000 words, and a word that it writes may have 100 characters.
- Traffic isn't encrypted, so use a tunnel beyond the school's own network.
- Owners guard against slips and not mischief, since anyone with a token can sign in for print.
- Pupils can't read while the disk is full, since each key saves their place. Print clients still can.

Reading and writing:
- A row counts as read once it's sent, even if a broken connection or a crash loses it. That includes
  the row at sign-in, so a correction that was made there while the pupil was away leaves no notice.
- The removal of a pupil's own line counts for the line above, so `yours` may leave it out.
- Without `stay`, `back` goes to where the pupil was before their first visit, however long ago.
- When the first line is removed, a pupil there lands just ahead of the next line's first word.
- If a line is removed while its pupil holds `backspace` down, the key goes on to erase the line above,
  unless that's someone else's.
- `enter` just ahead of a remark takes the remark down to the new line.
- One `change` that both corrects a word and adds a remark can put the remark ahead of what the pupil
  types or restores next, as in "The Good kat".

Restoring:
- Only the latest run is kept, so a move and one more `backspace` lose it. That includes a run that
  can't come back yet because its line was given away.
- `restore` adds no blanks, so it can touch words written since, unless they're a remark. If a pupil
  erases all of a page that reads "cat" and `add Good` fills it, `restore` gives "catGd".
- Two pupils' runs at one spot can come back swapped, since the later `restore` goes in ahead.

Tables:
- A table can't give two prints for the same cells in the same place, and has no sign for a word in
  capitals, so each letter takes its own.
- Where the number sign is also a letter, no number can follow a letter in one word. With a Hindi table
  that has +, "2+3" works, but "क+3" reads as "क+णच" and is refused in print.
- Before an apostrophe, a word that has no entry of its own is written in full, and a pupil's short form
  reads as letters, such as "w's" for "will's".
- The sample tables are partial, and no braille teacher has checked them. The English one refuses curly
  quotes and apostrophes, and `a,b`. The Hindi one refuses `1.`, `(क)`, `१२` and `डॉक्टर`.

## What's proved and what's only tested
What's *proved* holds for every input, and the compiler has checked that. What's *checked on every call*
is tested by the server as it runs. What's *only tested* has been tried on examples and random lessons.

All of the proofs share two gaps:
- They're about the classroom in memory, and not about parsing, replies or saving. So "on the display"
  means on the row that the server holds for a pupil. That it's sent is only tested.
- A print edit or a `restore` may change several *stretches* of the page, one after another. What's said
  of a stretch is proved of each by itself. Which stretches a print edit picks, and so which words and
  blanks it touches, is only tested.

The numbers below are those of the rules in NOTES.md.

### 1. Cells stay as they were typed
- **Proved:** Typed cells go in at the cursor exactly as given. `enter` adds one line break there, and
  `backspace` removes the one cell or line break before it. Nothing else on the page changes.
- **Proved:** A stroke is refused only because of an owner, on a full page or with nothing to remove.
- **Proved:** A print edit keeps every cell outside its stretches.

### 2. An edit elsewhere leaves a display alone
- **Proved:** When someone else changes a stretch before or after the cells on a display, those cells
  and the cursor stay as they were. So do those of the place that `back` returns to, whoever edits.
- **Proved:** No `change`, `insert` or `add` puts anything on an empty display, or on an empty place that
  `back` returns to, except the `add` that fills an empty page.
- **Only tested:** A whole print edit elsewhere leaves a display alone, and `remove` of another line puts
  nothing on an empty one.
- **Only tested:** Where an edit on the display leaves the cursor, and where an empty display ends up.

### 3. A change waits as a notice, and a pupil can get back
- **Proved:** When a stretch changes, every other pupil who has ever signed in has each new cell with a
  dot on their display, or has a notice of it. That stays until the cell is on the display or is replaced.
- **Proved:** A removal has a notice too, unless it's between two cells of the display, even new ones.
  That stays until it is, or until it's visited or becomes part of a change on both sides of it.
- **Proved:** The count of notices is 0 only if all of those cells and removals are on the display.
- **Proved:** The notice of a removal at a line's end stays at its end when the pupil types there, or
  print adds a stretch of words there. One at a line's start stays there when print adds such a stretch.
- **Proved:** The place that a pupil left for a visit is kept until `back` or `stay`, and `back` always
  returns to it.
- **Only tested:** Added blanks and line breaks have notices, visits are in order and come to an end, and
  every notice leads to a change.
- **Only tested:** Where the place to go back to ends up if its own words are edited.

### 4. The braille and the print agree
- **Checked on every call:** The cells for a word of print read back as that word, or the edit is refused.

### 5. No cell is hidden from print
- **Proved:** Splitting the page into lines, and a line into words, leaves out no cell with a dot. Each
  cell of a word is read once, in order, by an entry that has some print.
- **Only tested:** The right entry or dot numbers are chosen, and a print client is sent every word.

### 6. A row fits, and reading on skips nothing
- **Proved:** A row is never wider than its display, and lies within one line, so reading its cells can't
  panic.
- **Proved:** `next` is refused only at the end of the page, always gets further, and passes over at most
  one blank or line break.
- **Only tested:** `previous` skips nothing, and rows wrap at whole words.

### 7. Nothing that's confirmed is lost
- **Only tested:** Confirmed edits, owners, notices, places and runs survive crashes and power cuts.

### 8. A pupil's writing stays apart from words in print
- **Only tested:** All of this rule, both for typing and for `restore`.

### 9. Other pupils can't change a pupil's line
- **Proved:** No key changes the cells of someone else's line, or its owner. Owners block just the keys
  that "The protocol" says.
- **Proved:** A line that `enter` begins is its typist's, unless it was begun from a free one. One that
  `restore` begins has the owner of the line that it splits.
- **Checked on every call:** A new line's id has no owner yet.
- **Only tested:** Print edits change no owner, and `mine` goes to the right line.

### 10. Changes on a pupil's own lines come first
- **Proved:** No key, edit or `give` leaves a notice partly on a pupil's own lines and partly on others.
- **Proved:** While a cell with a dot or a removal is waiting on their lines and off their display,
  `visit` goes to one of their lines, and the count for `yours` isn't 0.
- **Checked on every call:** Each stretch writes on just one line, or on lines that have one owner.
- **Only tested:** That count is exact, and blanks and line breaks come first too.

### 11. Giving a line disturbs nobody
- **Proved:** `give` is refused only for a line that isn't on the page or a name with no token, and sets
  the owners of just the lines that it names.
- **Proved:** It changes no cell, display, cursor or place to go back to, and just the same cells and
  removals are waiting afterward.
- **Only tested:** The parts of a notice that it splits keep that notice's turn.

### 12. `restore` gives back just what was erased
- **Proved:** A run has just what its `backspace` keys removed, and nobody else can change that, except by
  removing its line. Its spot stays by its cells when a stretch elsewhere changes.
- **Proved:** `restore` puts exactly that in at the spot, keeps every other cell and line, leaves the
  cursor just after it, and forgets the run. It's refused only as "The protocol" says.
- **Only tested:** The spot is by the right word after a print edit, and `remove` forgets the run on the
  page's only line.
- **Only tested:** Others are told just as they are of typing, the pupil gets the right row, and restored
  lines have new ids.

### 13. Nothing is read on a row that wasn't sent
- **Proved:** When someone else's stretch changes a pupil's row, that's counted, and its new cells wait as
  newer than any earlier row.
- **Proved:** The row that a move leaves reads no cell with a dot, and no removal, that's newer than the
  last row sent.
- **Only tested:** A change stays as new as it should through later edits, a connection knows which row it
  sent last, and the rule holds for a whole `restore`.

### Refusals, and the rest
- **Proved:** A stroke, a `restore`, a print edit or a `give` that's refused changes nothing. Once a print
  edit's cells have been worked out, it's refused only if the page would end up too large.
- **Proved:** A print edit spells no further word once it has more cells than a page holds.
- **Only tested:** How long that takes, that it never stops an edit that would fit, and which reason a
  refusal gives.
- **Only tested:** Everything else, including the table's format, the protocol, sign-in, simultaneous
  edits and a restart with another table.

## The code
| In src/ | |
|-|-|
| cells, braille_table, table_file, translate | Translating a word |
| page, owners, territory, place, notices, reader, runs, classroom | The page, whose its lines are, each pupil's place on it, and what they erased |
| promises | What the classroom's claims mean |
| lines, alignment, print_edits, spacing | Turning print edits into edits of cells |
| main, talk, protocol, refusal, braille_side, sent_row, print_side, state | Connections, what each has been sent, and saving |

A module's tests are in the .tests file beside it, and they share helpers.tests and draws.tests.
main.tests and scenes/ run the whole server on a simulated network and disk, with a file for each subject.
slow/longest_run.py erases and restores a full page. It takes minutes, so `stet test` leaves it out.
