// The changes that a reader has yet to read.
import bytes { Bytes }
import ./page { Page, Splice }
import ./place { Place }

// Beyond this many, a new notice is joined to the nearest one, so that no change is dropped.
const max_notices = 100

// A stretch of the page that has changed. It's empty where something was only removed.
pub data Notice { from: Size, to: Size } where from <= to

pub spec fn Notice.covers(self, position: Int) -> Bool { @from <= position < @to }

// Where a visit goes, which is to the first cell that can be felt, if there is one.
pub fn Notice.focus(self, page: Page) -> Size {
  claim @from <= result <= @to
  claim every position in @from..result { not page.is_raised(position) }

  for position in @from..@to {
    if page.is_raised(position) { return position }
  }

  @to
}

fn Notice.distance(self, other: Notice) -> Int { max(@from, other.from) - min(@to, other.to) }

fn Notice.joined_to(self, other: Notice) -> Notice {
  Notice { from: min(@from, other.from), to: max(@to, other.to) }
}

// What's still to be read once `row` has been on the display. A notice is read from its beginning.
fn Notice.left_after(self, page: Page, row: Place) -> Notice? {
  if @to < row.start or @from > row.end { return self }
  focus = @focus(page)

  // A change with nothing to feel, such as a removal, isn't read by a row that only borders it.
  if focus == @to {
    return if row.start < focus < row.end { none } else { self }
  }

  if not (row.start <= focus <= row.end) { return self }
  if @to <= row.end { return none }

  rest = Notice { from: row.end, to: @to }
  if rest.focus(page) < rest.to { rest } else { none }
}

// Whether this would pass as read by `row`, just because it had been joined to `other`.
fn Notice.is_hidden_by(self, other: Notice, page: Page, row: Place) -> Bool {
  if @joined_to(other).left_after(page, row) is some(rest) and rest.from <= @to { return false }
  @left_after(page, row) is not none
}

fn Notice.can_join(self, other: Notice, page: Page, row: Place) -> Bool {
  @distance(other) <= 0
    and not @is_hidden_by(other, page, row)
    and not other.is_hidden_by(self, page, row)
}

// The one that has gone longest without a change comes first.
pub type Notices { pub readonly waiting: List<Notice> = [] }

pub Notices is Bytes

pub fn Notices.new() -> Notices { Notices {} }

pub spec fn Notices.cover(self, position: Int) -> Bool {
  any notice in @waiting { notice.covers(position) }
}

// Changes that touch are joined, so a word that's typed a cell at a time makes one notice. `row` is
// what's on the reader's display.
pub fn Notices.add(edit self, page: Page, row: Place, change: Notice) {
  claim every position: Int {
    if change.covers(position) or (old self).cover(position) { @cover(position) }
  }

  var joined = change
  loop {
    next = if @waiting.size < max_notices {
      @waiting.find_where(notice => notice.can_join(joined, page, row))
    } else {
      @waiting.find_min_by(notice => notice.distance(joined))
    }

    joined = joined.joined_to(@waiting.remove(next else break))
  }

  @waiting.push(joined)
}

// Joins any that have come to touch, as when the reader backspaces over what was between them.
pub fn Notices.join_touching(edit self, page: Page, row: Place) {
  claim every position: Int {
    if (old self).cover(position) { @cover(position) }
  }

  for notice in replace(edit @waiting, []) { @add(page, row, notice) }
}

pub fn Notices.follow(edit self, splice: Splice) {
  // A notice stays with each of its cells that the splice keeps.
  claim every position: Int, moved: Int {
    if (old self).cover(position) and splice.moves(position, moved) { @cover(moved) }
  }

  @waiting = @waiting.map(notice => {
    Notice { from: splice.carry(notice.from), to: splice.carry(notice.to) }
  })
}

pub fn Notices.mark_read(edit self, page: Page, row: Place) {
  // A changed cell stops waiting only if it's on the display.
  claim every position: Size {
    if (old self).cover(position) and page.is_raised(position) {
      @cover(position) or row.start <= position < row.end
    }
  }

  @waiting = @waiting.filter_map(notice => notice.left_after(page, row))
}

// How many would be left if `row` were marked as read.
pub fn Notices.count_beyond(self, page: Page, row: Place) -> Size {
  @waiting.count(notice => notice.left_after(page, row) is not none)
}

// Returns where the first notice leads. If there's nothing to feel there, the visit ends it.
pub fn Notices.visit_first(edit self, page: Page) -> Size? {
  first = try @waiting.first()
  focus = first.focus(page)
  if focus == first.to { _ = @waiting.remove(0) }
  focus
}
