// Pages for tests that don't translate, in which a letter stands for the cell with its ASCII code.
import ./cells { blank, Cell }
import ./page { Page, Splice, to_marks }

pub fn cells_of(text: Str) -> List<Cell> {
  text.bytes.map(byte => if byte == ' ' { blank } else { byte })
}

pub fn text_of(cells: [Cell]) -> Text {
  cells.map(cell => if cell == blank { u8(' ') } else { cell }).utf8_lossy()
}

pub fn page_of(text: Str) -> Page {
  var page = Page.new()
  for index, line in text.split('\n').list() {
    var marks = to_marks(cells_of(line))
    if index > 0 { marks.insert(0, page.next_new_line()) }
    page.apply(Splice { from: page.marks.size, to: page.marks.size, marks })
  }

  page
}
