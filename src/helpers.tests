// Tables, pages and classrooms for tests.
import ./braille_table { BrailleTable }
import ./cells { blank, Cell }
import ./classroom { Classroom }
import ./page { Page, Splice, to_marks }
import ./place { Width }
import ./table_file

pub const english_file: Str = embed "../tables/english.txt"
const hindi_file: Str = embed "../tables/hindi.txt"

pub fn hindi_sums_file() -> Text { "{hindi_file}symbol + 56-235\nsymbol = 56-2356\n" }

pub fn english() -> BrailleTable { table_file.parse(english_file) }
pub fn hindi() -> BrailleTable { table_file.parse(hindi_file) }

// Where a test doesn't translate, a letter stands for the cell that has its ASCII code.
pub fn cells_of(text: Str) -> List<Cell> {
  text.bytes.map(byte => if byte == ' ' { blank } else { byte })
}

pub fn text_of(cells: [Cell]) -> Text {
  cells.map(cell => if cell == blank { u8(' ') } else { cell }).utf8_lossy()
}

pub fn page_of(text: Str) -> Page {
  var page = Page.new()
  for index, line in text.split('\n').list() {
    var marks = to_marks(cells_of(line))
    if index > 0 { marks.insert(0, page.next_new_line()) }
    page.apply(Splice { from: page.marks.size, to: page.marks.size, marks, kind: :typing })
  }

  page
}

// Ann is at the top of the page, and Bo, who typed it, is at the bottom.
pub fn classroom_of(text: Str, width: Width) -> Classroom {
  var room = Classroom.new()
  room.join("bo", width)
  type_text(edit room, "bo", text)
  room.join("ann", width)
  room
}

pub fn type_text(edit room: Classroom, name: Str, text: Str) {
  for index, line in text.split('\n').list() {
    if index > 0 { room.strike(name, :enter) }
    if not line.is_empty() { room.strike(name, :cells(cells_of(line))) }
  }
}

// What's on a reader's display, with a bar at the cursor.
pub fn display(room: Classroom, name: Str) -> Text {
  place = room.reader(name).place
  var text = text_of(place.cells(room.page))
  text.insert(place.cursor - place.start, "|")
  text
}
