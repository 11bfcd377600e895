// The changes that a reader has yet to read.
import bytes { Bytes }
import ./page { Page, Splice }
import ./place { around, Place, Width }
import ./sent_row { Redraws, was_sent }
import ./territory { Territory, Zone }

// Beyond this many, a new notice is joined to the nearest one in its zone, so that no change is
// dropped.
const max_notices = 100

// How far in from each end of a change to look for a cell, for each reader at each splice. Giving
// up only leaves a removal to be visited.
const max_margin = 255

// A stretch of the page that has changed. It's empty where something was only removed.
pub data Notice {
  from: Size,
  to: Size,
  // Where something was removed, in order. A row can show all of the stretch, and yet only border
  // one.
  removals: List<Size> = [],
  // Tells whether the pupil has been sent it (see sent_row.stet). It has no part in the order of
  // visits.
  redraws_on_row: Redraws = 0,
} where from <= to and every removal in removals { from <= removal <= to }

pub Notice is Bytes { redraws_on_row as "age" }

pub fn Notice.of(splice: Splice) -> Notice {
  // If the first line was removed, its notice leads to the start of the new first line.
  if splice.is_removal() { return Notice.of_removal(max(splice.from, 1)) }
  Notice { from: splice.from, to: splice.end(), removals: [] }
}

fn Notice.of_removal(position: Size) -> Notice {
  Notice { from: position, to: position, removals: [position] }
}

pub spec fn Notice.covers(self, position: Int) -> Bool { @from <= position < @to }

// More of this change is waiting on both sides of `position`: a cell to feel, or a removal.
pub spec fn Notice.encloses(self, page: Page, position: Size) -> Bool {
  is_after_some = (any cell in @from..position { page.is_raised(cell) })
    or any removal in @removals { removal < position }
  is_before_some = (any cell in position..@to { page.is_raised(cell) })
    or any removal in @removals { removal > position }
  @from < position < @to and is_after_some and is_before_some
}

// It's wholly on the reader's own lines, or wholly on others.
pub spec fn Notice.is_unmixed(self, own: Territory) -> Bool {
  (every position: Int {
    if @from < position <= @to { own.holds(position) == own.holds(@to) }
  }) and every removal in @removals { own.holds(removal) == own.holds(@to) }
}

// Where a visit goes, which is to the first cell that can be felt, if there is one.
pub fn Notice.focus(self, page: Page) -> Size {
  claim @from <= result <= @to and (result == @to or page.is_raised(result))
  claim every position in @from..result { not page.is_raised(position) }

  for position in @from..@to {
    if page.is_raised(position) { return position }
  }

  @to
}

fn Notice.distance(self, other: Notice) -> Int { max(@from, other.from) - min(@to, other.to) }

fn Notice.touches(self, row: Place) -> Bool { @to >= row.start and @from <= row.end }

fn Notice.is_wholly_on(self, row: Place) -> Bool {
  row.start <= @from and @to <= row.end and @removals.all(removal => row.surrounds(removal))
}

fn Notice.joined_to(take self, other: Notice) -> Notice {
  var removals = (@removals + other.removals).sorted()
  removals.dedup()

  redraws_on_row = min(@redraws_on_row, other.redraws_on_row)

  // allow(slow-guard): a notice keeps only the few removals at its ends.
  Notice { from: min(@from, other.from), to: max(@to, other.to), removals, redraws_on_row }
}

// Where the stretch is still to be read from, once `row` has been on the display. It's read from
// its beginning.
fn Notice.unread_from(self, page: Page, row: Place) -> Size? {
  if not @touches(row) { return @from }
  focus = @focus(page)

  // A change with nothing to feel, such as a removal, isn't read by a row that only borders it.
  if focus == @to {
    return if row.surrounds(focus) { none } else { @from }
  }

  if not (row.start <= focus <= row.end) { return @from }
  if @to <= row.end { return none }

  rest = Notice { ..self, from: row.end, removals: [] }
  if rest.focus(page) < rest.to { rest.from } else { none }
}

// What's left if the stretch is unread from `unread_from` on, and `removals` are unread too. A
// removal that's been passed gets a notice of its own.
fn Notice.rest(self, unread_from: Size?, removals: [Size]) -> List<Notice> {
  from = unread_from else return removals.map(removal => Notice.of_removal(removal))
  passed = removals.filter(removal => removal < from).map(removal => Notice.of_removal(removal))
  passed + [Notice { ..self, from, removals: removals.filter(removal => removal >= from) }]
}

fn Notice.left_after(self, page: Page, row: Place) -> List<Notice> {
  claim every position in @removals {
    row.surrounds(position) or any notice in result { notice.removals.has(position) }
  }

  @rest(@unread_from(page, row), @removals.filter(removal => not row.surrounds(removal)))
}

fn Notice.count_beyond(self, page: Page, row: Place) -> Size {
  if @touches(row) { @left_after(page, row).size } else { 1 }
}

// A removal in the middle of a change is read along with it. So a pupil who mends their typing as
// they go leaves no more for the others to visit, and the list stays short.
fn Notice.absorb_inner_removals(edit self, page: Page) {
  claim @from == old @from and @to == old @to and @redraws_on_row == old @redraws_on_row
  claim every position: Size {
    if (old @removals).has(position) { @removals.has(position) or @encloses(page, position) }
  }

  if @removals.is_empty() { return }

  var first = @to, last = @from
  for margin in 0..min(@to - @from, max_margin) {
    if page.is_raised(@from + margin) { first = min(first, @from + margin) }
    if page.is_raised(@to - margin - 1) { last = max(last, @to - margin) }
  }

  for removal in @removals {
    invariant first == @to
      or (@from <= first < @to and page.is_raised(first))
      or @removals.has(first)
    invariant last == @from
      or (@from < last <= @to and page.is_raised(last - 1))
      or @removals.has(last)

    first = min(first, removal)
    last = max(last, removal)
  }

  @removals.retain(removal => not (first < removal < last))
}

// The splice replaces all of this change, and leaves none of its removals at either end.
fn Notice.is_erased_by(self, splice: Splice) -> Bool {
  splice.from <= @from < splice.to
    and splice.from < @to <= splice.to
    and @removals.all(removal => splice.from < removal < splice.to)
}

// A notice that's carried ahead of every line leads to the start of the first.
fn Notice.follow(edit self, splice: Splice, pushes: Bool) {
  claim @from == splice.carry(old @from, pushes) and @to >= splice.carry(old @to)
  claim every position: Size, moved: Size {
    if (old @removals).has(position) and splice.moves_gap(position, moved, pushes) {
      @removals.has(moved)
    }
  }

  // A change that only ends where something is inserted doesn't grow to take that in.
  has_end_pushed = pushes and (@from == @to or @removals.has(@to))

  // A removal that was among the replaced marks has become part of the new change.
  var removals = replace(edit @removals, [])
  removals.retain(removal => not (splice.from < removal < splice.to))
  for edit removal in removals { removal = max(splice.carry(removal, pushes), 1) }
  removals.dedup()
  self = Notice {
    ..self,
    from: splice.carry(@from, pushes),
    to: max(splice.carry(@to, has_end_pushed), 1),
    removals,
  }
}

// Cuts it wherever it passes between the reader's own lines and others. A visit shows a line break
// on the line that it begins, so a mark belongs with the position after it.
fn Notice.parts(self, own: Territory) -> List<Notice> {
  claim every part in result { part.is_unmixed(own) }
  claim every position: Int {
    @covers(position) == any part in result { part.covers(position) }
  }

  claim every position: Size {
    @removals.has(position) == any part in result { part.removals.has(position) }
  }

  var parts = List<Notice>(), rest = self
  while rest.from < rest.to {
    cut = own.zone_at(if rest.removals.has(rest.from) { rest.from } else { rest.from + 1 }).to
    if rest.to <= cut { break }

    parts.push(Notice { ..rest, to: cut, removals: rest.removals.filter(at => at <= cut) })
    rest = Notice { ..rest, from: cut, removals: rest.removals.filter(at => at > cut) }
  }

  parts.push(rest)
  parts
}

// Notices that touch are joined, unless one of them would then pass as read by `row`.
fn Notice.can_join(self, other: Notice, page: Page, row: Place) -> Bool {
  if @distance(other) > 0 { return false }

  joined = @joined_to(other)
  not joined.hides(self, page, row) and not joined.hides(other, page, row)
}

// Whether `part` of this notice is unread, and yet nothing would lead there once `row` was read.
fn Notice.hides(self, part: Notice, page: Page, row: Place) -> Bool {
  if @removals.has(part.to) { return false }
  if @unread_from(page, row) is some(from) and from <= part.to { return false }
  part.unread_from(page, row) is not none
}

// The one that has gone longest without a change comes first.
pub type Notices { pub readonly waiting: List<Notice> = [] }

pub Notices is Bytes

pub fn Notices.new() -> Notices { Notices {} }

pub spec fn Notices.cover(self, position: Int) -> Bool {
  any notice in @waiting { notice.covers(position) }
}

// A change at `position` waits, and a pupil who has missed this many redraws wasn't sent it.
pub spec fn Notices.cover_unsent(self, position: Int, missed: Int) -> Bool {
  any notice in @waiting { notice.covers(position) and notice.redraws_on_row < missed }
}

pub spec fn Notices.have_unsent_removal(self, position: Size, missed: Int) -> Bool {
  any notice in @waiting {
    notice.removals.has(position) and notice.redraws_on_row < missed
  }
}

pub spec fn Notices.have_removal(self, position: Size) -> Bool {
  any notice in @waiting { notice.removals.has(position) }
}

// A removal at `position` waits, either by itself or in the middle of a longer change.
pub spec fn Notices.lead_to_removal(self, page: Page, position: Size) -> Bool {
  @have_removal(position) or any notice in @waiting { notice.encloses(page, position) }
}

pub spec fn Notices.have_same_changes(self, other: Notices) -> Bool {
  (every position: Int { @cover(position) == other.cover(position) })
    and every position: Size { @have_removal(position) == other.have_removal(position) }
}

// Each cell with a dot that was waiting still is, unless it's on `row`.
spec fn Notices.keep_cells_beyond(self, page: Page, row: Place, was: Notices) -> Bool {
  every position: Size {
    if was.cover(position) and page.is_raised(position) {
      @cover(position) or row.start <= position < row.end
    }
  }
}

// So is each removal, unless it's between two cells of `row`.
pub spec fn Notices.still_wait_beyond(self, page: Page, row: Place, was: Notices) -> Bool {
  @keep_cells_beyond(page, row, was) and every position: Size {
    if was.have_removal(position) { @have_removal(position) or row.start < position < row.end }
  }
}

// Each change and each removal that the pupil wasn't sent is still waiting.
pub spec fn Notices.keep_unsent(self, was: Notices, missed: Int) -> Bool {
  every position: Size {
    (not was.cover_unsent(position, missed) or @cover(position))
      and (not was.have_unsent_removal(position, missed) or @have_removal(position))
  }
}

pub spec fn Notices.are_unmixed(self, own: Territory) -> Bool {
  every notice in @waiting { notice.is_unmixed(own) }
}

pub spec fn Notices.have_own(self, own: Territory) -> Bool {
  any notice in @waiting { own.holds(notice.to) }
}

// A changed cell or a removal is waiting on the reader's own lines, and isn't on `row`.
pub spec fn Notices.have_own_news(self, page: Page, own: Territory, row: Place) -> Bool {
  has_cell = any position: Size {
    @cover(position)
      and page.is_raised(position)
      and own.holds(position + 1)
      and not (row.start <= position < row.end)
  }

  has_cell or any position: Size {
    @have_removal(position) and own.holds(position) and not (row.start < position < row.end)
  }
}

// `row` is what's on the reader's display.
pub fn Notices.add(edit self, page: Page, own: Territory, row: Place, change: Notice) {
  claim if (old self).are_unmixed(own) and change.is_unmixed(own) { @are_unmixed(own) }
  claim every position: Size {
    if change.removals.has(position) or (old self).have_removal(position) {
      @lead_to_removal(page, position)
    }
  }

  claim every position: Int {
    if change.covers(position) or (old self).cover(position) { @cover(position) }
  }

  claim every position: Int {
    if change.covers(position) and change.redraws_on_row == 0 { @cover_unsent(position, 1) }
  }

  @join(page, own, row, change)
  @waiting[@waiting.size - 1].absorb_inner_removals(page)
}

// Changes that touch are joined, so a word that's typed a cell at a time makes one notice.
fn Notices.join(edit self, page: Page, own: Territory, row: Place, change: Notice) {
  claim if (old self).are_unmixed(own) and change.is_unmixed(own) { @are_unmixed(own) }
  claim every position: Int {
    if change.covers(position) or (old self).cover(position) { @cover(position) }
  }

  claim every position: Size {
    if change.removals.has(position) or (old self).have_removal(position) {
      @have_removal(position)
    }
  }

  claim @waiting.last() is some(last)
    and last.from <= change.from
    and change.to <= last.to
    and last.redraws_on_row <= change.redraws_on_row

  zone = own.zone_at(change.to)
  var joined = change
  loop {
    invariant joined.to == change.to or zone.has(joined.to)
    invariant if (old self).are_unmixed(own) and change.is_unmixed(own) {
      @are_unmixed(own) and joined.is_unmixed(own)
    }

    next = if @waiting.size < max_notices {
      @waiting.find_where(notice => zone.has(notice.to) and notice.can_join(joined, page, row))
    } else {
      @find_nearest(zone, joined)
    }

    joined = joined.joined_to(@waiting.remove(next else break))
  }

  @waiting.push(joined)
}

fn Notices.find_nearest(self, zone: Zone, change: Notice) -> Size? {
  claim if result is some(index) { index < @waiting.size and zone.has(@waiting[index].to) }

  nearest = try @waiting.find_min_by(notice => (not zone.has(notice.to), notice.distance(change)))
  if zone.has(@waiting[nearest].to) { nearest } else { none }
}

// Splits each notice that's partly on the reader's own lines. Its parts keep its turn.
pub fn Notices.separate(edit self, own: Territory) {
  claim @have_same_changes(old self) and @are_unmixed(own)

  if not own.is_empty() { @waiting = @waiting.flat_map(notice => notice.parts(own)) }
}

// A notice takes in what's typed in the middle of it. If the reader began a line of their own
// there, its break has since been split off, and is no news to them.
pub fn Notices.forget_stroke(edit self, stroke: Splice) {
  claim every own: Territory {
    if (old self).are_unmixed(own) { @are_unmixed(own) }
  }

  claim every position: Int {
    if (old self).cover(position) { @cover(position) or stroke.from <= position < stroke.end() }
  }

  claim every position: Size {
    if (old self).have_removal(position) { @have_removal(position) }
  }

  @waiting = @waiting.flat_map(notice => {
    is_stroke = notice.from == stroke.from and notice.to == stroke.end()
    if is_stroke { notice.rest(none, notice.removals) } else { [notice] }
  })
}

// Joins any that have come to touch, as when the reader backspaces over what was between them.
pub fn Notices.join_touching(edit self, page: Page, own: Territory, row: Place) {
  claim if (old self).are_unmixed(own) { @are_unmixed(own) }
  claim every position: Int {
    if (old self).cover(position) { @cover(position) }
  }

  claim every position: Size {
    if (old self).have_removal(position) { @have_removal(position) }
  }

  for notice in replace(edit @waiting, []) { @join(page, own, row, notice) }
}

// `pushes` says whether an insertion goes ahead of a notice that's waiting at the same spot.
pub fn Notices.follow(edit self, splice: Splice, pushes: Bool) {
  // A notice stays with each of its cells that the splice keeps.
  claim every position: Int, moved: Int {
    if (old self).cover(position) and splice.moves(position, moved) { @cover(moved) }
  }

  claim every position: Size, moved: Size {
    if (old self).have_removal(position) and splice.moves_gap(position, moved, pushes) {
      @have_removal(moved)
    }
  }

  @waiting.retain(notice => not notice.is_erased_by(splice))
  for edit notice in @waiting { notice.follow(splice, pushes) }
}

// Someone else's edit is about to redraw `row`, and may bring any other notice onto the display.
pub fn Notices.count_redraw(edit self, row: Place) {
  claim @have_same_changes(old self)

  for edit notice in @waiting {
    notice.redraws_on_row = if notice.is_wholly_on(row) { notice.redraws_on_row + 1 } else { 0 }
  }
}

// The pupil wasn't sent the last `missed` redraws of `row`, so what came with those goes on
// waiting.
pub fn Notices.mark_read(edit self, page: Page, row: Place, missed: Redraws) {
  claim every own: Territory {
    if (old self).are_unmixed(own) { @are_unmixed(own) }
  }

  claim every own: Territory {
    if (old self).are_unmixed(own) and (old self).have_own_news(page, own, row) { @have_own(own) }
  }

  claim @keep_unsent(old self, missed)
  claim @still_wait_beyond(page, row, old self)

  @waiting = @waiting.flat_map(notice => {
    if was_sent(notice.redraws_on_row, missed) { notice.left_after(page, row) } else { [notice] }
  })
}

// How many would be left if `row` were marked as read.
pub fn Notices.count_beyond(self, page: Page, row: Place) -> Size {
  // It's never 0 while a changed cell or a removal is off the display.
  claim every position: Size {
    if @cover(position) and page.is_raised(position) and not (row.start <= position < row.end) {
      result > 0
    }
  }

  claim every position: Size {
    if @have_removal(position) and not (row.start < position < row.end) { result > 0 }
  }

  @waiting.sum(notice => notice.count_beyond(page, row))
}

// How many of those are on the reader's own lines.
pub fn Notices.count_own_beyond(self, page: Page, own: Territory, row: Place) -> Size {
  claim if @are_unmixed(own) and @have_own_news(page, own, row) { result > 0 }

  @waiting.sum(notice => if own.has(notice.to) { notice.count_beyond(page, row) } else { 0 })
}

// Returns the row for the oldest notice on the reader's own lines, or else for the oldest of all.
// Unlike reading, a visit takes in the removals at the ends of what it shows, and ends a change
// that has nothing to feel.
pub fn Notices.visit_first(edit self, page: Page, own: Territory, width: Width) -> Place? {
  claim (result is none) == (old @waiting).is_empty()
  claim if result is none { identical(self, old self) }

  claim if (old self).are_unmixed(own) { @are_unmixed(own) }

  claim if own.has_whole_lines(page) and (old self).are_unmixed(own) and (old self).have_own(own) {
    result is some(row) and own.holds(row.cursor)
  }

  // The cursor is at the first cell of that change, or at its end if it has none.
  claim if result is some(row) {
    oldest = (old @waiting).first_where(notice => own.has(notice.to)) else (old @waiting)[0]
    row.fits(page, width) and row.cursor == oldest.focus(page)
  }

  claim if result is some(row) { @keep_cells_beyond(page, row, old self) }
  claim every position: Size {
    if result is some(row) and (old self).have_removal(position) {
      @have_removal(position) or row.reaches(page, position)
    }
  }

  turn = @waiting.find_where(notice => own.has(notice.to)) else 0
  first = try @waiting.get(turn)
  focus = first.focus(page)
  prove if own.has_whole_lines(page) and first.is_unmixed(own) and own.holds(first.to) {
    own.holds(min(focus + 1, first.to)) and own.holds(focus)
  }

  row = around(page, width, focus)

  unread_from = if focus == first.to { none } else { first.unread_from(page, row) }
  unvisited = first.removals.filter(removal => unread_from is some(from) and removal > from)
  @waiting = @waiting[..turn] + first.rest(unread_from, unvisited) + @waiting[turn + 1..]
  row
}
