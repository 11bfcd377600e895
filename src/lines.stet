// The page as lines of words, which is how the print side sees it.
import ./braille_table { BrailleTable }
import ./cells { blank, Cell }
import ./page { LineId, Page }
import ./translate { to_print }

// In both, `start` is the position of the first cell on the page.
pub data Line { id: LineId, start: Size, cells: List<Cell> }
pub data Word { start: Size, cells: List<Cell> }

pub fn Line.end(self) -> Size { @start + @cells.size }
pub fn Word.end(self) -> Size { @start + @cells.size }

// Whether it has `cell` at this position of the page.
pub spec fn Line.has_at(self, position: Int, cell: Cell) -> Bool {
  @cells.get(position - @start) == cell
}

pub spec fn Word.has_at(self, position: Int, cell: Cell) -> Bool {
  @cells.get(position - @start) == cell
}

pub fn lines_of(page: Page) -> List<Line> {
  // No cell of the page is left out of its lines.
  claim every position, mark in page.marks {
    if mark is :cell(cell) {
      any line in result { line.has_at(position, cell) }
    }
  }

  var lines = List<Line>()
  for position, mark in page.marks {
    invariant position == 0
      or (lines.size > 0
        and lines[lines.size - 1].start + lines[lines.size - 1].cells.size == position)

    match mark {
      :new_line(id) => lines.push(Line { id, start: position + 1, cells: [] })
      :cell(cell) => lines[lines.size - 1].cells.push(cell)
    }
  }

  lines
}

pub fn Line.words(self) -> List<Word> {
  // No cell that has a dot is left out of its words.
  claim every index, cell in @cells {
    cell == blank or any word in result { word.has_at(@start + index, cell) }
  }

  var words = List<Word>(), start = @start
  for cells in @cells.split(blank) {
    if not cells.is_empty() { words.push(Word { start, cells }) }
    start += cells.size + 1
  }

  words
}

pub fn Line.print(self, braille: BrailleTable) -> List<Text> {
  @words().map(word => to_print(braille, word.cells))
}
