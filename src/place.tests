import ./helpers { page_of, text_of }

fn rows(text: Str, width: Width) -> List<Text> {
  page = page_of(text)
  var place = around(page, width, 1), found = List<Text>()
  loop {
    found.push(text_of(place.cells(page)))
    place = place.next(page, width) else return found
  }
}

expect rows("", 5) == [""]
expect rows("the cat sat on it", 7) == ["the cat", "sat on", "it"]
expect rows("an elephant", 5) == ["an", "eleph", "ant"]
expect rows("one\n\n  two", 20) == ["one", "", "  two"]
expect rows("ab c", 1) == ["a", "b", "c"]

table Letter | text: Str {
  a          | "a"
  b          | "b"
  c          | "c"
  space      | " "
  line_break | "\n"
}

type SmallWidth = Int where 1 <= it <= 8

test "reading on shows every cell once, in order" (letters: List<Letter>, width: SmallWidth) {
  text = letters.map(letter => letter.text).join("")
  shown = rows(text, width)
  expect shown.all(row => row.size <= width)
  expect shown.join("").replace(" ", "") == text.replace(" ", "").replace("\n", "")
}

test "reading back from any row skips no cell" (letters: List<Letter>, width: SmallWidth) {
  page = page_of(letters.map(letter => letter.text).join(""))
  for start in 2..=page.marks.size {
    previous = wrap_to(page, width, start, start).previous(page, width) else panic("no row")
    expect previous.start < start <= next_row_start(page, previous.end)
  }
}
