// Someone who reads the page in braille, and what their keys do.
import bytes { Bytes }
import ./cells { Cell }
import ./notices { Notice, Notices }
import ./page { Page, Splice, to_marks }
import ./place { around, Place, Width }
import ./refusal { Refusal }

// A key that moves the display or the cursor.
pub type Move =
  | next
  | previous
  | top
  | bottom
  | left
  | right
  | route(column: Size)
  | visit
  | back
  | stay

// A key that changes the page.
pub type Stroke = cells(List<Cell>) | enter | backspace

pub type Reader {
  pub readonly width: Width,
  pub readonly place: Place,
  // Where they were before they went to visit notices.
  pub readonly bookmark: Place? = none,
  pub readonly notices: Notices = Notices.new(),
}
  claim @place.end - @place.start <= @width
  claim if @bookmark is some(row) { row.end - row.start <= @width }

pub Reader is Bytes

pub fn Reader.new(page: Page, width: Width) -> Reader {
  Reader { width, place: around(page, width, 1) }
}

pub fn Reader.set_width(edit self, page: Page, width: Width) {
  if width == @width { return }
  @place = @place.rewrap(page, width, @place.cursor)
  @bookmark = @bookmark.map(row => row.rewrap(page, width, row.cursor))
  @width = width
}

pub fn Reader.move(edit self, page: Page, move: Move) {
  // The place that a reader left for their first visit is kept until they go back to it or stay.
  claim if succeeds {
    match move {
      :visit => @bookmark == (old @bookmark else old @place)
      :back => old @bookmark == @place
      :stay => @place == old @place
      else => @bookmark == old @bookmark
    }
  }

  match move {
    :next => @place = @place.next(page, @width) else fail Refusal.edge
    :previous => @place = @place.previous(page, @width) else fail Refusal.edge
    :top => @move_cursor(page, 1)
    :bottom => @move_cursor(page, page.marks.size)
    :left => @move_cursor(page, @place.cursor - 1)
    :right => @move_cursor(page, @place.cursor + 1)
    :route(column) => {
      if column > @width { fail Refusal.bad_arguments }

      // A routing key beyond the last cell puts the cursor after that cell.
      @move_cursor(page, min(@place.start + column, @place.end))
    }
    :visit => @visit(page)
    :back => @place = @bookmark.take() else fail Refusal.not_visiting
    :stay => if @bookmark.take() is none { fail Refusal.not_visiting }
  }

  @notices.mark_read(page, @place)
}

fn Reader.visit(edit self, page: Page) {
  notice = @notices.waiting.first() else fail Refusal.no_notices
  if @bookmark is none { @bookmark = @place }
  @place = around(page, @width, notice.focus(page))
}

fn Reader.move_cursor(edit self, page: Page, cursor: Int) {
  if cursor < 1 or cursor > page.marks.size { fail Refusal.edge }
  @place = @place.with_cursor(page, @width, cursor)
}

pub fn Reader.splice_for(self, page: Page, stroke: Stroke) -> Splice {
  cursor = @place.cursor
  match stroke {
    :cells(cells) => Splice { from: cursor, to: cursor, marks: to_marks(cells) }
    :enter => Splice { from: cursor, to: cursor, marks: [page.next_new_line()] }
    :backspace => {
      if cursor <= 1 { fail Refusal.edge }
      Splice { from: cursor - 1, to: cursor, marks: [] }
    }
  }
}

// `page` already has the splice.
pub fn Reader.follow(edit self, page: Page, splice: Splice, is_own_edit: Bool) {
  is_shown = is_own_edit or not @place.is_clear_of(splice)
  @bookmark = @bookmark.map(row => row.follow(page, @width, splice))
  @notices.follow(splice)

  if is_own_edit {
    @place = @place.rewrap(page, @width, splice.end())
  } else {
    @place = @place.follow(page, @width, splice)
    @notices.add(Notice { from: splice.from, to: splice.end() })
  }

  if is_shown { @notices.mark_read(page, @place) }
}
