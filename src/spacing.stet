// Arranges the blanks around a print edit, so that it stays off each row where it's elsewhere.
//
// Print has one space between two words, but the page may have many blanks there, and a row may
// begin or end at any of them. So may a cursor, where a pupil is about to carry on typing, or
// the spot where they can restore a run.
import ./cells { blank }
import ./page { are_of_words, Mark, Page, Splice }
import ./place { Place }

// `splices` are one edit's changes to the words of a line, in order. The result changes the same
// words, and differs only in its blanks.
pub fn make_way(page: Page, rows: [Place], spots: [Size], splices: [Splice]) -> List<Splice> {
  proved require every row in rows { row.is_within(page) }

  claim if are_of_words(splices) { are_of_words(result) }

  // The edit is judged as a whole. If it turns the "kat" on a display into "black cat", then "cat"
  // belongs ahead of the cursor too.
  var spared = rows.filter(row => {
    words = without_outer_blanks(page, row)
    splices.all(splice => words.is_clear_of(page, splice))
  })

  var spaced = join_touching(splices)

  // A remark makes way for what's restored, as it does for what's typed on an empty row.
  if spaced is [only] and is_remark(page, only) {
    spared.extend(spots.map(spot => Place { start: spot, cursor: spot, end: spot }))
  }

  writing_points = rows.map(row => row.cursor) + spots
  for edit splice in spaced {
    if splice.marks.is_empty() {
      keep_last_blank(edit splice, page, spared, writing_points)
    } else {
      space_words(edit splice, page, rows, spared)
    }
  }

  spaced
}

// Whether it only adds words, after all of those on its line.
fn is_remark(page: Page, splice: Splice) -> Bool {
  splice.from == splice.to and page.is_line_end(end_of_blanks(page, splice.to))
}

fn end_of_blanks(page: Page, start: Size) -> Size {
  claim result >= start and not page.is_blank(result)
  claim every position in start..result { page.is_blank(position) }

  var end = start
  while page.is_blank(end) { end += 1 }
  end
}

// A row keeps its line's indent, and one that has no words is left whole.
fn without_outer_blanks(page: Page, row: Place) -> Place {
  proved require row.is_within(page)

  cells = row.cells(page)
  first = cells.find_where(cell => cell != blank) else return row
  last = cells.find_last_where(cell => cell != blank) else return row
  is_indented = page.cells(page.line_start(row.start), row.start).all(cell => cell == blank)
  start = if is_indented { row.start } else { row.start + first }
  Place { start, cursor: start, end: row.start + last + 1 }
}

// Words that replace another go in as one splice, which carries a cursor after it past them all.
fn join_touching(splices: [Splice]) -> List<Splice> {
  claim if are_of_words(splices) { are_of_words(result) }

  var joined = List<Splice>()
  for splice in splices {
    if edit joined.last() is some(last) and last.to == splice.from {
      last.to = splice.to
      last.marks.extend(splice.marks)
    } else {
      joined.push(splice)
    }
  }

  joined
}

// Removed words leave the blank after them, if a row begins with that. They also leave it for an
// empty row among them, and for a cursor or a spot that's inside or at the end of one of them. Any
// of those would otherwise touch the next word.
fn keep_last_blank(edit removal: Splice, page: Page, spared: [Place], writing_points: [Size]) {
  is_written_at =
    writing_points.any(point => removal.from < point <= removal.to and page.is_raised(point - 1))
  is_needed = spared.any(row => removal.from < row.start < removal.to)
    or (is_written_at and page.is_raised(removal.to))
  if is_needed and page.is_blank(removal.to - 1) { removal.to -= 1 }
}

fn space_words(edit splice: Splice, page: Page, rows: [Place], spared: [Place]) {
  // Words that are added after another stay off each row that begins after it, however many blanks
  // they skip. They also stay off each spared row that has only blanks after it.
  claim every word_end: Size {
    if old splice.from == word_end and page.is_raised(word_end - 1) {
      (every row in rows {
        if word_end <= row.start < row.end { row.is_spared_by(page, splice) }
      })
        and every row in spared {
          if every position in word_end..row.end { page.is_blank(position) } {
            row.end <= splice.from
          }
        }
    }
  }

  skip_shown_blanks(edit splice, page, spared)
  pad_start(edit splice, spared)
  pad_end(edit splice, page, rows, spared)
}

// Words that are added after another go beyond each row that ends in the blanks there.
fn skip_shown_blanks(edit splice: Splice, page: Page, spared: [Place]) {
  gap_start = splice.from
  if not page.is_raised(gap_start - 1) { return }

  gap_end = end_of_blanks(page, gap_start)
  var at = gap_start
  for index, row in spared {
    invariant gap_start <= at <= gap_end
    invariant every earlier in spared[..index] { earlier.end <= at or earlier.end > gap_end }

    if at < row.end <= gap_end { at = row.end }
  }

  splice = Splice { ..splice, from: at, to: at, skipped: at - gap_start }
}

// Keeps the new words apart from a cursor that's just ahead of them.
fn pad_start(edit splice: Splice, spared: [Place]) {
  touches_cursor = spared.any(row => row.cursor == splice.from and row.end == splice.from)
  if touches_cursor and splice.marks[0] != :cell(blank) { splice.marks.insert(0, :cell(blank)) }
}

// Keeps the new words apart from the next word and from any cursor after them. A row that begins
// among the skipped blanks will move past the new words, so it needs those blanks again.
fn pad_end(edit splice: Splice, page: Page, rows: [Place], spared: [Place]) {
  claim splice.from == old splice.from and splice.to == old splice.to
  claim splice.skipped == old splice.skipped
  claim every row in rows {
    if splice.to - splice.skipped <= row.start < splice.to < row.end {
      splice.marks.size >= splice.to - row.start
        and every index in splice.marks.size - (splice.to - row.start)..splice.marks.size {
          splice.marks[index] == :cell(blank)
        }
    }
  }

  if splice.skipped == 0 and splice.marks.last() == :cell(blank) { return }

  ends_at_empty_row = spared.any(row => row.is_empty() and splice.from < row.start == splice.to)
  var blanks = if page.is_raised(splice.to) or ends_at_empty_row { 1 } else { 0 }
  for row in rows {
    if splice.to - splice.skipped <= row.start <= splice.to < row.end {
      apart = if row.cursor == row.start and spared.has(row) { 1 } else { 0 }
      blanks = max(blanks, splice.to - row.start + apart)
    }
  }

  splice.marks.grow_by(blanks, Mark.cell(blank))
}
