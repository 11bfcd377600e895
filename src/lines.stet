// The page as lines of words, which is how the print side sees it.
import ./braille_table { BrailleTable }
import ./cells { blank, Cell }
import ./page { LineId, Page }
import ./translate { to_print }

// In both, `start` is the position of the first cell on the page.
pub data Line { id: LineId, start: Size, cells: List<Cell> }
pub data Word { start: Size, cells: List<Cell> }

pub fn Line.end(self) -> Size { @start + @cells.size }
pub fn Word.end(self) -> Size { @start + @cells.size }

pub fn lines_of(page: Page) -> List<Line> {
  var lines = List<Line>()
  for position, mark in page.marks {
    match mark {
      :new_line(id) => lines.push(Line { id, start: position + 1, cells: [] })
      :cell(cell) => lines[lines.size - 1].cells.push(cell)
    }
  }

  lines
}

pub fn Line.words(self) -> List<Word> {
  var words = List<Word>(), start = @start
  for cells in @cells.split(blank) {
    if not cells.is_empty() { words.push(Word { start, cells }) }
    start += cells.size + 1
  }

  words
}

pub fn Line.print(self, braille: BrailleTable) -> List<Text> {
  @words().map(word => to_print(braille, word.cells))
}
