// Someone who reads the page in braille, and what their keys do.
import bytes { Bytes }
import ./cells { Cell }
import ./page { Page, Splice, to_marks }
import ./place { around, Place, Width }
import ./refusal { Refusal }

// A key that moves the display or the cursor.
pub type Move = next | previous | top | bottom | left | right | route(column: Size)

// A key that changes the page.
pub type Stroke = cells(List<Cell>) | enter | backspace

pub type Reader { pub readonly width: Width, pub readonly place: Place }
  claim @place.end - @place.start <= @width

pub Reader is Bytes

pub fn Reader.new(page: Page, width: Width) -> Reader {
  Reader { width, place: around(page, width, 1) }
}

pub fn Reader.set_width(edit self, page: Page, width: Width) {
  if width == @width { return }
  @place = @place.rewrap(page, width, @place.cursor)
  @width = width
}

pub fn Reader.move(edit self, page: Page, move: Move) {
  match move {
    :next => @place = @place.next(page, @width) else fail Refusal.edge
    :previous => @place = @place.previous(page, @width) else fail Refusal.edge
    :top => @move_cursor(page, 1)
    :bottom => @move_cursor(page, page.marks.size)
    :left => @move_cursor(page, @place.cursor - 1)
    :right => @move_cursor(page, @place.cursor + 1)
    :route(column) => {
      if column > @width { fail Refusal.bad_arguments }

      // A routing key beyond the last cell puts the cursor after that cell.
      @move_cursor(page, min(@place.start + column, @place.end))
    }
  }
}

fn Reader.move_cursor(edit self, page: Page, cursor: Int) {
  if cursor < 1 or cursor > page.marks.size { fail Refusal.edge }
  @place = @place.with_cursor(page, @width, cursor)
}

pub fn Reader.splice_for(self, page: Page, stroke: Stroke) -> Splice {
  cursor = @place.cursor
  match stroke {
    :cells(cells) => Splice { from: cursor, to: cursor, marks: to_marks(cells) }
    :enter => Splice { from: cursor, to: cursor, marks: [page.next_new_line()] }
    :backspace => {
      if cursor <= 1 { fail Refusal.edge }
      Splice { from: cursor - 1, to: cursor, marks: [] }
    }
  }
}

// In these two, `page` already has the splice.
pub fn Reader.follow_own_edit(edit self, page: Page, splice: Splice) {
  @place = @place.rewrap(page, @width, splice.end())
}

pub fn Reader.follow_others_edit(edit self, page: Page, splice: Splice) {
  @place = @place.follow(page, @width, splice)
}
