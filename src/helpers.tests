// Tables, pages and classrooms for tests.
import ./braille_table { BrailleTable }
import ./cells { blank, Cell, from_patterns, to_patterns }
import ./classroom { Classroom }
import ./lines { Line }
import ./page { Page, Splice, to_marks }
import ./place { Width }
import ./print_edits { PrintEdit }
import ./reader { Move }
import ./sent_row { none_missed }
import ./table_file

pub const english_file: Str = embed "../tables/english.txt"
const hindi_file: Str = embed "../tables/hindi.txt"

pub fn hindi_sums_file() -> Text { "{hindi_file}symbol + 56-235\nsymbol = 56-2356\n" }

pub fn english() -> BrailleTable { table_file.parse(english_file) }
pub fn hindi() -> BrailleTable { table_file.parse(hindi_file) }

// A space stands for a blank, and a braille pattern for its cell. Where a test doesn't translate, a
// letter stands for the cell that has its ASCII code, which is never one of six dots.
pub fn cells_of(text: Str) -> List<Cell> {
  text.char_list().flat_map(char => {
    if char == ' ' { return [blank] }
    from_patterns("{char}") else [u8(Int(char))]
  })
}

pub fn text_of(cells: [Cell]) -> Text {
  var text = ""
  for cell in cells {
    text.add(
      if cell == blank {
        " "
      } else if cell.is_letter() {
        "{Char(cell)}"
      } else {
        to_patterns([cell])
      }
    )
  }

  text
}

pub fn page_of(text: Str) -> Page {
  var page = Page.new()
  for index, line in text.split('\n').list() {
    var marks = to_marks(cells_of(line))
    if index > 0 { marks.insert(0, page.next_new_line()) }
    page.apply(Splice { from: page.marks.size, to: page.marks.size, marks, kind: :typing })
  }

  page
}

// The page's only reader has typed all of it, and is at the bottom.
pub fn typed_by(name: Str, text: Str, width: Width) -> Classroom {
  var room = Classroom.new()
  room.join(name, width)
  type_text(edit room, name, text)
  room
}

// Ann is at the top of the page, and Bo, who typed it, is at the bottom.
pub fn classroom_of(text: Str, width: Width) -> Classroom {
  var room = typed_by("bo", text, width)
  room.join("ann", width)
  room
}

pub fn type_text(edit room: Classroom, name: Str, text: Str) {
  for index, line in text.split('\n').list() {
    if index > 0 { room.strike(name, :enter) }
    if not line.is_empty() { room.strike(name, :cells(cells_of(line))) }
  }
}

// In these two, the pupil has been sent every redraw of their row.
pub fn press(edit room: Classroom, name: Str, move: Move) { room.move(name, move, none_missed) }
pub fn press_restore(edit room: Classroom, name: Str) { room.restore(name, none_missed) }

pub fn in_print(edit room: Classroom, print_edit: PrintEdit) {
  print_edits.apply(edit room, english(), print_edit)
}

// What's on a reader's display, with a bar at the cursor.
pub fn display(room: Classroom, name: Str) -> Text {
  place = room.reader(name).place
  cells = place.cells(room.page)
  column = place.cursor - place.start
  "{text_of(cells[..column])}|{text_of(cells[column..])}"
}

// How many notices a reader is told of.
pub fn waiting(room: Classroom, name: Str) -> Size { room.reader(name).notice_count(room.page) }

pub fn line_around(lines: [Line], position: Size) -> Line {
  lines.last_where(line => line.start <= position) else panic("no line")
}
