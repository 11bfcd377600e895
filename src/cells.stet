// Braille cells, and the two ways of writing them down: as Unicode patterns and as dot numbers.

// Dot 1 is the lowest bit, as in Unicode. Some keyboards have dots 7 and 8, so those are kept too.
pub type Cell = u8

pub const blank: Cell = 0

const first_pattern = 0x2800

pub fn to_patterns(cells: [Cell]) -> Text {
  var text = ""
  for cell in cells {
    text.push_char(Char.of(u32(cell) + first_pattern) else panic("every cell has a pattern"))
  }

  text
}

pub fn from_patterns(text: Str) -> List<Cell>? {
  var cells = List<Cell>()
  for pattern in text.chars { cells.push(try u8.of(Int(pattern) - first_pattern)) }
  cells
}

// Reads cells such as "125-24-0", in which 0 is a blank.
pub fn from_dots(text: Str) -> List<Cell>? {
  var cells = List<Cell>()
  for dots in text.split('-') { cells.push(try cell_from_dots(dots)) }
  cells
}

fn cell_from_dots(dots: Str) -> Cell? {
  if dots == "0" { return blank }
  if dots.is_empty() { return none }

  var cell = blank
  for dot in dots.bytes {
    if dot is not '1'..='8' or dots.bytes.count(other => other == dot) > 1 { return none }
    cell |= u8(1) << (dot - '1')
  }

  cell
}

pub fn to_dots(cell: Cell) -> Text {
  if cell == blank { return "0" }

  var dots = ""
  for bit in 0..8 {
    if ((cell >> bit) & 1) == 1 { dots.add_int(bit + 1) }
  }

  dots
}
