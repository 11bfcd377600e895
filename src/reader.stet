// Someone who reads the page in braille, and what their keys do.
import bytes { Bytes }
import ./cells { Cell }
import ./notices { Notice, Notices }
import ./page { Page, Splice, to_marks }
import ./place { around, Place, Width }
import ./refusal { Refusal }
import ./sent_row { none_missed, Redraws }
import ./territory { Territory }

// A key that moves the display or the cursor.
pub type Move =
  | next
  | previous
  | top
  | bottom
  | mine
  | left
  | right
  | route(column: Size)
  | visit
  | back
  | stay

// A key that changes the page.
pub type Stroke = cells(List<Cell>) | enter | backspace

// Who made an edit, from one reader's side.
pub type Author = this_reader | other_reader | print

pub type Reader {
  pub readonly width: Width,
  pub readonly place: Place,
  // Where they were before they went to visit notices.
  pub readonly bookmark: Place? = none,
  pub readonly notices: Notices = Notices.new(),
  // How many of other people's splices have landed on their display (see sent_row.stet).
  pub readonly redraws: Redraws = 0,
}
  claim @place.end - @place.start <= @width
  claim if @bookmark is some(row) { row.end - row.start <= @width }

pub Reader is Bytes

pub fn Reader.new(page: Page, width: Width) -> Reader {
  Reader { width, place: around(page, width, 1) }
}

// The row on the display lies within one line of the page, and so does the one to go back to.
pub spec fn Reader.is_within(self, page: Page) -> Bool {
  @place.is_within(page) and if @bookmark is some(row) { row.is_within(page) }
}

// The cell at `position` is on the display, or a notice leads to it.
pub spec fn Reader.is_told_of(self, position: Int) -> Bool {
  @place.start <= position < @place.end or @notices.cover(position)
}

// A removal at `position` is between two cells of the display, or a notice leads to it.
pub spec fn Reader.is_told_of_removal(self, page: Page, position: Size) -> Bool {
  @place.start < position < @place.end or @notices.lead_to_removal(page, position)
}

// A change that's on the display isn't counted. But it's only marked as read by the reader's own
// keys, since they may be away, and a later edit may push it off the display.
pub fn Reader.notice_count(self, page: Page) -> Size {
  // When it's 0, every changed cell and every removal that's waiting is on the display.
  claim every position: Size {
    if result == 0 and @is_told_of(position) and page.is_raised(position) {
      @place.start <= position < @place.end
    }
  }

  claim every position: Size {
    if result == 0 and @is_told_of_removal(page, position) { @place.start < position < @place.end }
  }

  @notices.count_beyond(page, @place)
}

pub fn Reader.own_notice_count(self, page: Page, own: Territory) -> Size {
  claim if @notices.are_unmixed(own) and @notices.have_own_news(page, own, @place) { result > 0 }

  @notices.count_own_beyond(page, own, @place)
}

pub fn Reader.set_width(edit self, page: Page, width: Width) {
  claim @width == width and identical(@notices, old @notices)
  claim @place.cursor == old @place.cursor and @bookmark?.cursor == (old @bookmark)?.cursor
  claim if width == old @width { identical(self, old self) }

  if width == @width { return }
  @place = @place.rewrap(page, width, @place.cursor)
  @bookmark = @bookmark.map(row => row.rewrap(page, width, row.cursor))
  @width = width
}

// `move` took the reader from `was` to this.
pub spec fn Reader.has_made(self, page: Page, move: Move, was: Reader) -> Bool {
  // The place that a reader left for their first visit is kept until they go back to it or stay.
  match move {
    :visit => @bookmark == (was.bookmark else was.place)
    :back => was.bookmark == @place and @bookmark is none
    :stay => @place == was.place and @bookmark is none
    :next => @bookmark == was.bookmark and @place.comes_after(page, was.place)
    else => @bookmark == was.bookmark
  }
}

// A changed cell keeps its notice unless it's on the row that the reader left or reached. A removal
// keeps its own unless it's between two cells of one of those, or a visit went to it.
pub spec fn Reader.still_waits_after_move(self, page: Page, move: Move, was: Reader) -> Bool {
  keeps_cells = every position: Size {
    if was.notices.cover(position) and page.is_raised(position) {
      was.place.start <= position < was.place.end or @is_told_of(position)
    }
  }

  keeps_cells and every position: Size {
    if was.notices.have_removal(position) {
      @notices.have_removal(position)
        or was.place.start < position < was.place.end
        or @place.start < position < @place.end
        or (move is :visit and @place.reaches(page, position))
    }
  }
}

// What the pupil wasn't sent isn't read by the row that they left, but only by the one they
// reached.
pub spec fn Reader.keeps_unsent(
  self,
  page: Page,
  move: Move,
  was: Reader,
  missed: Redraws,
) -> Bool {
  keeps_cells = every position: Size {
    if was.notices.cover_unsent(position, missed) and page.is_raised(position) {
      @is_told_of(position)
    }
  }

  keeps_cells and every position: Size {
    if was.notices.have_unsent_removal(position, missed) {
      @notices.have_removal(position)
        or @place.start < position < @place.end
        or (move is :visit and @place.reaches(page, position))
    }
  }
}

pub fn Reader.move(edit self, page: Page, own: Territory, move: Move, missed: Redraws) {
  claim if succeeds { @has_made(page, move, old self) }
  claim @still_waits_after_move(page, move, old self)
  claim @keeps_unsent(page, move, old self, missed)
  claim if (old self).is_within(page) { @is_within(page) }

  // While a change on the reader's own lines is waiting, a visit goes to one of those lines.
  claim if (old @notices).are_unmixed(own) { @notices.are_unmixed(own) }
  claim if move is :visit
      and own.has_whole_lines(page)
      and (old @notices).are_unmixed(own)
      and (old @notices).have_own_news(page, own, old @place) {
    succeeds and own.holds(@place.cursor)
  }

  // Reading on is refused only at the end of the page, and going back only with nowhere to go.
  claim if move is :next { succeeds == (old @place.end < page.marks.size) }
  claim if move is :back { succeeds == (old @bookmark is not none) }

  @notices.mark_read(page, @place, missed)
  match move {
    :next => @place = @place.next(page, @width) else fail Refusal.edge
    :previous => @place = @place.previous(page, @width) else fail Refusal.edge
    :top => @move_cursor(page, 1)
    :bottom => @move_cursor(page, page.marks.size)
    :mine => {
      end = own.next_line_end(page, @place.cursor) else fail Refusal.none_yours
      @move_cursor(page, end)
    }
    :left => @move_cursor(page, @place.cursor - 1)
    :right => @move_cursor(page, @place.cursor + 1)
    :route(column) => {
      if column > @width { fail Refusal.bad_arguments }

      // A routing key beyond the last cell puts the cursor after that cell.
      @move_cursor(page, min(@place.start + column, @place.end))
    }
    :visit => @visit(page, own)
    :back => @place = @bookmark.take() else fail Refusal.not_visiting
    :stay => if @bookmark.take() is none { fail Refusal.not_visiting }
  }

  @notices.mark_read(page, @place, none_missed)
}

fn Reader.visit(edit self, page: Page, own: Territory) {
  row = @notices.visit_first(page, own, @width) else fail Refusal.no_notices
  if @bookmark is none { @bookmark = @place }
  @place = row
}

fn Reader.move_cursor(edit self, page: Page, cursor: Int) {
  if cursor < 1 or cursor > page.marks.size { fail Refusal.edge }
  @place = @place.with_cursor(page, @width, cursor)
}

// Unlike a move, this doesn't read the row that it reaches, which `restore` is about to change.
pub fn Reader.go_to_spot(edit self, page: Page, spot: Size, missed: Redraws) {
  claim @place.cursor == spot and @bookmark == old @bookmark
  claim @notices.still_wait_beyond(page, old @place, old @notices)
  claim @notices.keep_unsent(old @notices, missed)

  if spot == @place.cursor { return }
  @notices.mark_read(page, @place, missed)
  @place = @place.with_cursor(page, @width, spot)
}

pub fn Reader.splice_for(self, page: Page, stroke: Stroke) -> Splice {
  cursor = @place.cursor
  match stroke {
    :cells(cells) => Splice { from: cursor, to: cursor, marks: to_marks(cells), kind: :typing }
    :enter => Splice { from: cursor, to: cursor, marks: [page.next_new_line()], kind: :typing }
    :backspace => {
      if cursor <= 1 { fail Refusal.edge }
      Splice { from: cursor - 1, to: cursor, marks: [], kind: :typing }
    }
  }
}

// The display feels as it did, unless the splice was among its cells.
pub spec fn Reader.keeps_place(
  self,
  page: Page,
  was: Reader,
  before: Page,
  splice: Splice,
) -> Bool {
  not was.place.is_spared_by(before, splice) or @place.feels_like(page, was.place, before)
}

// The same goes for the place to go back to, which no edit takes away.
pub spec fn Reader.keeps_bookmark(
  self,
  page: Page,
  was: Reader,
  before: Page,
  splice: Splice,
) -> Bool {
  row = was.bookmark else return @bookmark is none
  @bookmark is some(kept)
    and (not row.is_spared_by(before, splice) or kept.feels_like(page, row, before))
}

// They're told of each new cell, or else of the removal.
pub spec fn Reader.is_told_of_all(self, page: Page, splice: Splice) -> Bool {
  if splice.marks.is_empty() and splice.from < splice.to {
    return @is_told_of_removal(page, max(splice.from, 1))
  }

  every position: Size {
    if splice.from <= position < splice.from + splice.marks.size and page.is_raised(position) {
      @is_told_of(position)
    }
  }
}

// Each cell or removal that was waiting still is, wherever the splice moved it, unless it's shown.
pub spec fn Reader.still_waits_after_edit(
  self,
  page: Page,
  splice: Splice,
  author: Author,
  was: Reader,
) -> Bool {
  keeps_cells = every position: Size, moved: Size {
    if was.notices.cover(position) and splice.moves(position, moved) and page.is_raised(moved) {
      @is_told_of(moved)
    }
  }

  // A removal at the very spot of an insertion stays ahead of it, except where NOTES.md says. This
  // mustn't call `are_notices_pushed`, which it checks.
  ends_line = page.marks.get(splice.from + splice.marks.size) is none | some(:new_line(_))
  is_typed_ahead = author is :this_reader
    and if was.place.start == was.place.end { ends_line } else { splice.from != was.place.start }
  lengthens_line = author is :print and ends_line and splice.marks.first() is some(:cell(_))
  goes_ahead = is_typed_ahead or lengthens_line

  keeps_cells and every position: Size, moved: Size {
    if was.notices.have_removal(position) and splice.moves_gap(position, moved, goes_ahead) {
      @is_told_of_removal(page, moved)
    }
  }
}

// Whether an insertion goes ahead of the notices at its spot. Behind them, it could put a removal
// between two cells of the display, which would then pass as read.
fn Reader.are_notices_pushed(self, page: Page, splice: Splice, author: Author) -> Bool {
  match author {
    // On an empty row, it's a pushed removal that would pass as read, if the line goes on.
    :this_reader if @place.is_empty() => {
      page.is_line_end(splice.end()) or not @has_removal_at(splice.from)
    }
    // What has been written at a run's spot may be unread, and its notice mustn't take the run in.
    :this_reader if splice.kind is :restoring and not @has_removal_at(splice.from) => true
    // What waits at the start of a row is about the words before it.
    :this_reader => splice.from != @place.start
    // A slip that another pupil mends stays where it was, and is read along with their typing.
    :other_reader => false
    :print => page.is_line_end(splice.end()) and splice.marks.first() is some(:cell(_))
  }
}

fn Reader.has_removal_at(self, position: Size) -> Bool {
  @notices.waiting.any(notice => notice.removals.has(position))
}

pub fn Reader.separate_notices(edit self, own: Territory) {
  claim @place == old @place and @bookmark == old @bookmark
  claim @notices.have_same_changes(old @notices) and @notices.are_unmixed(own)

  @notices.separate(own)
}

// `page` and `own` already have the splice.
pub fn Reader.follow(edit self, page: Page, own: Territory, splice: Splice, author: Author) {
  claim every before: Page {
    if page.results_from(before, splice) and (old self).is_within(before) {
      @is_within(page)
        and @keeps_bookmark(page, old self, before, splice)
        and (author is :this_reader or @keeps_place(page, old self, before, splice))
    }
  }

  claim author is :this_reader or @is_told_of_all(page, splice)

  // Someone else's splice that changes the row is counted, and no earlier row had its new cells.
  claim every before: Page {
    if page.results_from(before, splice)
        and (old self).is_within(before)
        and author is not :this_reader {
      @redraws == old @redraws + 1 or @place.feels_like(page, old @place, before)
    }
  }

  claim every position in splice.from..splice.end() {
    author is :this_reader or @notices.cover_unsent(position, 1)
  }

  claim every before: Page {
    if page.results_from(before, splice) and splice.is_of_one_line() and own.has_whole_lines(page) {
      @notices.are_unmixed(own)
    }
  }

  claim if Notice.of(splice).is_unmixed(own) { @notices.are_unmixed(own) }

  claim @still_waits_after_edit(page, splice, author, old self)
  claim if author is :this_reader { @place.cursor == splice.from + splice.marks.size }

  // The rows that `restore` passes through are never shown, so no cell on them is read.
  claim every position: Size, moved: Size {
    if splice.kind is :restoring
        and (old @notices).cover(position)
        and splice.moves(position, moved) {
      @notices.cover(moved)
    }
  }

  if author is not :this_reader and not @place.is_clear_of(page, splice) {
    @redraws += 1
    @notices.count_redraw(@place)
  }

  @bookmark = @bookmark.map(row => row.follow(page, @width, splice))
  @notices.follow(splice, @are_notices_pushed(page, splice, author))
  @notices.separate(own)

  if author is :this_reader {
    @place = @place.rewrap(page, @width, splice.end())
    @notices.forget_stroke(splice)
    if splice.kind is not :restoring { @finish_writing(page, own) }
  } else {
    @place = @place.follow(page, @width, splice)

    @notices.add(page, own, @place, Notice.of(splice))
  }
}

// The reader is shown the row that their writing ended on.
pub fn Reader.finish_writing(edit self, page: Page, own: Territory) {
  claim @place == old @place and @bookmark == old @bookmark
  claim @notices.still_wait_beyond(page, @place, old @notices)
  claim if (old @notices).are_unmixed(own) { @notices.are_unmixed(own) }

  @notices.mark_read(page, @place, none_missed)
  @notices.join_touching(page, own, @place)
}
