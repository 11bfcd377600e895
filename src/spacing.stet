// Arranges the blanks around a print edit, so that it stays off each row where it's elsewhere (rule
// 2), and apart from what pupils write next (rule 8).
//
// Print has one space between two words, but the page may have many blanks there, and a row may
// begin or end at any of them. So may a cursor, where a pupil is about to carry on typing, or
// the spot where they can restore a run.
import ./cells { blank }
import ./page { are_of_words, Mark, Page, Splice }
import ./place { Place }

// A row that's on a display, or that a pupil can go back to. It's spared if the whole edit is
// elsewhere.
data Row { place: Place, is_spared: Bool }

// All that one edit makes way for, on the page as it is before the edit.
type Surroundings {
  page: read Page,
  rows: List<Row>,
  spots: [Size],
  // Only a remark makes way for spots when it adds words.
  is_remark: Bool,
}

// `splices` are one edit's changes to the words of a line, in order. The result changes the same
// words, and differs only in its blanks.
pub fn make_way(page: Page, rows: [Place], spots: [Size], splices: [Splice]) -> List<Splice> {
  proved require every row in rows { row.is_within(page) }

  claim if are_of_words(splices) { are_of_words(result) }

  var spaced = join_touching(splices)
  surroundings = Surroundings {
    page,
    rows: rows.map(place => Row { place, is_spared: is_elsewhere(page, place, splices) }),
    spots,
    is_remark: spaced is [only] and is_remark(page, only),
  }

  for edit splice in spaced {
    if not splice.marks.is_empty() {
      surroundings.space_words(edit splice)
    } else if surroundings.need_last_blank(splice) {
      splice.to -= 1
    }
  }

  spaced
}

// Words that replace another go in as one splice, which carries a cursor after it past them all.
fn join_touching(splices: [Splice]) -> List<Splice> {
  claim if are_of_words(splices) { are_of_words(result) }

  var joined = List<Splice>()
  for splice in splices {
    if edit joined.last() is some(last) and last.to == splice.from {
      last.to = splice.to
      last.marks.extend(splice.marks)
    } else {
      joined.push(splice)
    }
  }

  joined
}

// The edit is judged as a whole. If it turns the "kat" on a display into "black cat", then "cat"
// belongs ahead of the cursor too.
fn is_elsewhere(page: Page, row: Place, splices: [Splice]) -> Bool {
  proved require row.is_within(page)

  words = without_outer_blanks(page, row)
  splices.all(splice => words.is_clear_of(page, splice))
}

// A row keeps its line's indent, and one that has no words is left whole.
fn without_outer_blanks(page: Page, row: Place) -> Place {
  proved require row.is_within(page)

  cells = row.cells(page)
  first = cells.find_where(cell => cell != blank) else return row
  last = cells.find_last_where(cell => cell != blank) else return row
  is_indented = page.cells(page.line_start(row.start), row.start).all(cell => cell == blank)
  start = if is_indented { row.start } else { row.start + first }
  Place { start, cursor: start, end: row.start + last + 1 }
}

// Whether it only adds words, after all of those on its line.
fn is_remark(page: Page, splice: Splice) -> Bool {
  splice.from == splice.to and page.is_line_end(end_of_blanks(page, splice.to))
}

fn end_of_blanks(page: Page, start: Size) -> Size {
  claim result >= start and not page.is_blank(result)
  claim every position in start..result { page.is_blank(position) }

  var end = start
  while page.is_blank(end) { end += 1 }
  end
}

// ## Removing words

// Removed words take the blank after them, unless someone needs it.
fn Surroundings.need_last_blank(self, removal: Splice) -> Bool {
  @page.is_blank(removal.to - 1)
    and (@have_spared_row_starting_in(removal) or @have_writing_that_would_run_on(removal))
}

// Either the row begins with that blank, or it's empty and would come to touch the next word.
fn Surroundings.have_spared_row_starting_in(self, removal: Splice) -> Bool {
  @rows.any(row => row.is_spared and removal.from < row.place.start < removal.to)
}

// Any cursor or spot that's inside or at the end of a removed word would come to touch the next.
fn Surroundings.have_writing_that_would_run_on(self, removal: Splice) -> Bool {
  @page.is_raised(removal.to)
    and (@rows.any(row => @is_in_word_of(removal, row.place.cursor))
      or @spots.any(spot => @is_in_word_of(removal, spot)))
}

fn Surroundings.is_in_word_of(self, removal: Splice, position: Size) -> Bool {
  removal.from < position <= removal.to and @page.is_raised(position - 1)
}

// ## Writing words

// Words that are added after `word_end` stay off each row that begins after it, however many blanks
// they skip.
spec fn Surroundings.spare_later_rows(self, word_end: Size, splice: Splice) -> Bool {
  every row in @rows {
    if word_end <= row.place.start < row.place.end { row.place.is_spared_by(@page, splice) }
  }
}

// `position` is beyond each spared row that ends among the blanks after `word_end`, and for a
// remark beyond each spot there.
spec fn Surroundings.are_passed(self, word_end: Size, position: Size) -> Bool {
  passes_rows = every row in @rows {
    if row.is_spared and @are_blank(word_end, row.place.end) { row.place.end <= position }
  }

  passes_rows and every spot in @spots {
    if @is_remark and @are_blank(word_end, spot) { spot <= position }
  }
}

spec fn Surroundings.are_blank(self, from: Size, to: Size) -> Bool {
  every position in from..to { @page.is_blank(position) }
}

fn Surroundings.space_words(self, edit splice: Splice) {
  claim every word_end: Size {
    if old splice.from == word_end and @page.is_raised(word_end - 1) {
      @spare_later_rows(word_end, splice) and @are_passed(word_end, splice.from)
    }
  }

  if @page.is_raised(splice.from - 1) {
    at = @end_of_blanks_in_use(splice.from)
    splice = Splice { ..splice, from: at, to: at, skipped: at - splice.from }
  }

  if splice.marks[0] != :cell(blank) and @need_blank_before(splice.from) {
    splice.marks.insert(0, :cell(blank))
  }

  @add_blanks_after(edit splice)
}

// The blanks after a word are in use as far as a spared row shows them. For a remark, they're in
// use as far as a spot too. Added words skip those.
fn Surroundings.end_of_blanks_in_use(self, word_end: Size) -> Size {
  claim result >= word_end and @are_blank(word_end, result) and @are_passed(word_end, result)

  gap_end = end_of_blanks(@page, word_end)
  var end = word_end
  for row in @rows {
    if row.is_spared and end < row.place.end <= gap_end { end = row.place.end }
  }

  if not @is_remark { return end }

  for spot in @spots {
    if end < spot <= gap_end { end = spot }
  }

  end
}

// Whether a pupil may write just ahead of words that go in at `start`.
fn Surroundings.need_blank_before(self, start: Size) -> Bool {
  follows_cursor = @rows.any(row => row.is_spared and row.place.cursor == row.place.end == start)
  follows_spot = @is_remark and @spots.has(start)

  // On a line that has only an indent, a pupil may come back to write after that.
  follows_indent = @page.is_blank(start - 1) and @page.is_line_end(start)
  follows_cursor or follows_spot or follows_indent
}

// One blank keeps the new words apart from the next word, or from an empty row's cursor. A row that
// begins among the skipped blanks may need more.
fn Surroundings.add_blanks_after(self, edit splice: Splice) {
  claim splice.from == old splice.from and splice.to == old splice.to
  claim splice.skipped == old splice.skipped
  claim every row in @rows {
    if splice.to - splice.skipped <= row.place.start < splice.to < row.place.end {
      ends_with_blanks(splice.marks, splice.to - row.place.start)
    }
  }

  // A word that's added ahead of a line's first one comes with its blank.
  if splice.skipped == 0 and splice.marks.last() == :cell(blank) { return }

  meets_word = @page.is_raised(splice.to)
  meets_empty_row = @rows.any(row => {
    row.is_spared and row.place.is_empty() and splice.from < row.place.start == splice.to
  })

  var blanks = if meets_word or meets_empty_row { 1 } else { 0 }
  for row in @rows { blanks = max(blanks, row.blanks_needed_after(splice)) }
  splice.marks.grow_by(blanks, Mark.cell(blank))
}

spec fn ends_with_blanks(marks: [Mark], count: Size) -> Bool {
  marks.size >= count
    and every index in marks.size - count..marks.size { marks[index] == :cell(blank) }
}

// A row that begins among the skipped blanks will move past the new words, so it needs those blanks
// again. If it's spared and its cursor is at its start, it needs one more to keep that apart from
// them.
fn Row.blanks_needed_after(self, splice: Splice) -> Size {
  if not (splice.to - splice.skipped <= @place.start <= splice.to < @place.end) { return 0 }

  shown = splice.to - @place.start
  if @is_spared and @place.cursor == @place.start { shown + 1 } else { shown }
}
