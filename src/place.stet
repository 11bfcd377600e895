// A reader's place: the row of cells that's on their display, and their cursor.
//
// Both ends of the row are stored. If it were wrapped afresh from the top of its line, an edit
// earlier in that line could push other words onto it.
import ./cells { Cell }
import ./page { Page, Splice }

// How many cells a display has.
pub type Width = Int where 1 <= it <= 255

pub data Place { start: Size, cursor: Size, end: Size } where start <= cursor <= end

pub spec fn Place.is_within(self, page: Page) -> Bool { page.has_one_line_at(@start, @end) }

pub spec fn Place.fits(self, page: Page, width: Width) -> Bool {
  @is_within(page) and @end - @start <= width
}

// Whether two places feel the same: they have the same cells, with the cursor at the same one.
pub spec fn Place.feels_like(self, page: Page, other: Place, other_page: Page) -> Bool {
  @end <= page.marks.size
    and other.end <= other_page.marks.size
    and page.marks[@start..@end] == other_page.marks[other.start..other.end]
    and @cursor - @start == other.cursor - other.start
}

// The splice is wholly before the row's cells or wholly after them. Or the row begins among blanks
// that an insertion skipped, and the new marks end with the ones that it would lose. An empty row
// is spared by all but typing that touches it, and the removal of its line.
pub spec fn Place.is_spared_by(self, page: Page, splice: Splice) -> Bool {
  if @start == @end {
    is_typed_at = splice.kind is :typing | :restoring and splice.from <= @start <= splice.to
    loses_its_line = splice.kind is :line and splice.from < @start <= splice.to
    return not is_typed_at and not loses_its_line
  }

  is_given_its_blanks = splice.from == splice.to
    and splice.from - splice.skipped <= @start <= splice.from <= page.marks.size
    and splice.marks.ends_with(page.marks[@start..splice.from])
  splice.to <= @start or splice.from >= @end or is_given_its_blanks
}

// `position` is on the row, or there's nothing to feel between the two.
pub spec fn Place.reaches(self, page: Page, position: Size) -> Bool {
  (every cell in position..@start { not page.is_raised(cell) })
    and every cell in @end..position { not page.is_raised(cell) }
}

pub fn Place.cells(self, page: Page) -> List<Cell> {
  proved require @is_within(page)

  page.cells(@start, @end)
}

pub fn Place.is_empty(self) -> Bool { @start == @end }

// Whether `position` is between two of the row's cells.
pub fn Place.surrounds(self, position: Size) -> Bool { @start < position < @end }

// ## Wrapping

// A row has as many whole words as fit. A word is split only if it fills the display.
fn row_end(page: Page, width: Width, start: Size) -> Size {
  require start <= page.marks.size
  claim page.has_one_line_at(start, result) and result - start <= width

  var end = start + width
  for position in start..start + width + 1 {
    if page.is_line_end(position) { return position }
    if position > start and page.is_blank(position) { end = position }
  }

  end
}

// The blank or the line break between two rows isn't shown on either.
fn next_row_start(page: Page, end: Size) -> Size {
  if page.is_raised(end) { end } else { end + 1 }
}

// Wraps the page from `from` on, and returns the row that has the cursor.
fn wrap_to(page: Page, width: Width, from: Size, cursor: Size) -> Place {
  require from <= cursor <= page.marks.size
  claim result.fits(page, width) and result.cursor == cursor and result.start >= from

  var start = from
  loop {
    end = row_end(page, width, start)
    next = next_row_start(page, end)
    if cursor < next { return Place { start, cursor, end } }
    start = next
  }
}

// The row that has the cursor, when its line is wrapped from the top.
pub fn around(page: Page, width: Width, cursor: Size) -> Place {
  wrap_to(page, width, page.line_start(cursor), cursor)
}

// ## Moving

// This row goes further than `row`, and nothing lies between them but one blank or line break.
pub spec fn Place.comes_after(self, page: Page, row: Place) -> Bool {
  is_past_one_gap =
    @start == row.end + 1 and page.marks.get(row.end) is some(:cell(0) | :new_line(_))
  @end > row.end and (@start == row.end or is_past_one_gap)
}

pub fn Place.next(self, page: Page, width: Width) -> Place? {
  claim (result is none) == (@end >= page.marks.size)
  claim if result is some(next) { next.comes_after(page, self) }

  if @end >= page.marks.size { return none }
  start = next_row_start(page, @end)
  wrap_to(page, width, start, start)
}

pub fn Place.previous(self, page: Page, width: Width) -> Place? {
  if @start <= 1 { return none }
  row = around(page, width, @start - 1)
  Place { ..row, cursor: row.start }
}

// Fills the row again. It keeps its first cell, unless the cursor would then be off the display.
pub fn Place.rewrap(self, page: Page, width: Width, cursor: Size) -> Place {
  claim result.fits(page, width) and result.cursor == cursor

  if cursor < @start { around(page, width, cursor) } else { wrap_to(page, width, @start, cursor) }
}

pub fn Place.with_cursor(self, page: Page, width: Width, cursor: Size) -> Place {
  if @start <= cursor <= @end { Place { ..self, cursor } } else { @rewrap(page, width, cursor) }
}

// ## Following an edit

// A splice is elsewhere unless it removes one of the row's cells or comes between two of them. An
// empty row takes in only typing that touches it, and the removal of its own line.
// `page` may have the splice or not, since only the marks ahead of it are read.
pub fn Place.is_clear_of(self, page: Page, splice: Splice) -> Bool {
  if @is_empty() {
    return match splice.kind {
      :typing | :restoring => splice.to < @start or splice.from > @start
      :words => true
      :line => splice.to < @start or splice.from >= @start
    }
  }

  if splice.to <= @start or splice.from >= @end { return true }

  splice.from == splice.to
    and splice.to - splice.skipped <= @start
    and splice.marks.ends_with(page.marks[@start..splice.from])
}

// Where this place is on `page`, to which the splice has been applied.
pub fn Place.follow(self, page: Page, width: Width, splice: Splice) -> Place {
  claim every before: Page {
    if page.results_from(before, splice) and @is_within(before) {
      result.is_within(page)
        and (not @is_spared_by(before, splice) or result.feels_like(page, self, before))
    }
  }

  if @is_clear_of(page, splice) {
    if splice.from >= @end { return self }

    // Only an empty row can be among the replaced marks.
    shift = if @is_empty() { splice.carry(@start) - @start } else { splice.growth() }
    return Place { start: @start + shift, cursor: @cursor + shift, end: @end + shift }
  }

  // Removing the first line carries its positions to 0, which is ahead of every line.
  if splice.carry(@cursor) == 0 { return around(page, width, 1) }

  start = min(@start, splice.from)
  cursor = splice.carry(@cursor)
  is_row_gone = start == 0 or (splice.to > splice.from and page.is_line_end(start))
  if is_row_gone { around(page, width, cursor) } else { wrap_to(page, width, start, cursor) }
}
