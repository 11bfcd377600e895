import ./cells { from_patterns, to_patterns }
import ./helpers { english }

fn words(text: Str) -> List<Text> { text.words().map(word => "{word}") }

// Ann has typed these lines, and is at the top.
fn typed(patterns: Str, width: Int) -> Classroom {
  var room = Classroom.new()
  room.join("ann", width)
  for index, line in patterns.replace(" ", "\u{2800}").lines() {
    if index > 0 { room.strike("ann", :enter) }
    room.strike("ann", :cells(from_patterns(line) else panic("not cells")))
  }

  room.move("ann", :top)
  room
}

fn row(room: Classroom) -> Text {
  to_patterns(room.reader("ann").place.cells(room.page)).replace("\u{2800}", " ")
}

test "only the changed words lose the cells that a pupil typed" {
  // "the" is spelled out, there are two blanks after it, and "cat" has a stray cell.
  (new_words, cells) = each(
    ("the ca[456]t sat", "⠞⠓⠑  ⠉⠁⠸⠞ ⠎⠁⠞"),
    ("the cat sat", "⠞⠓⠑  ⠉⠁⠞ ⠎⠁⠞"),
    ("The ca[456]t ran", "⠠⠮  ⠉⠁⠸⠞ ⠗⠁⠝"),
    ("so the big ca[456]t sat up", "⠎ ⠞⠓⠑ ⠃⠊⠛  ⠉⠁⠸⠞ ⠎⠁⠞ ⠥⠏"),
    ("the sat", "⠞⠓⠑  ⠎⠁⠞"),
  )
  var room = typed("⠞⠓⠑  ⠉⠁⠸⠞ ⠎⠁⠞", 40)
  apply(edit room, english(), :change(1, words("the ca[456]t sat"), words(new_words)))
  expect to_patterns(lines_of(room.page)[0].cells).replace("\u{2800}", " ") == cells
}

test "editing the words on both sides of a row leaves it alone" {
  var room = typed("⠁⠁⠁⠁ ⠉⠁⠞ ⠎⠁⠞", 6)
  room.move("ann", :next)
  new_words = each("cat", "a cat a", "aaaa a cat a sat", "a a a a a cat")
  apply(edit room, english(), :change(1, words("aaaa cat sat"), words(new_words)))
  expect row(room) == "⠉⠁⠞"
  expect not room.reader("ann").notices.waiting.is_empty()
}

test "a reader whose line is removed lands on the one above, or else on the new first line" {
  var room = typed("⠁\n⠃\n⠉", 6)
  room.move("ann", :next)
  apply(edit room, english(), :remove(2, words("but")))
  expect row(room) == "⠁"
  apply(edit room, english(), :remove(1, words("a")))
  expect row(room) == "⠉"
  apply(edit room, english(), :remove(3, words("can")))
  expect row(room) == ""
}

test "the removal of the first line can be visited" {
  var room = typed("⠁\n⠃\n⠉", 6)
  room.move("ann", :bottom)
  apply(edit room, english(), :remove(1, words("a")))
  room.move("ann", :visit)
  expect row(room) == "⠃" and room.reader("ann").notices.waiting.is_empty()
}

test "an edit that can't be placed or translated is refused" {
  var room = typed("⠁ ⠉⠁⠞ ⠁", 40)
  braille = english()
  expect apply(edit room, braille, :insert(2, [])) fails :no_line
  expect apply(edit room, braille, :change(1, words("ca"), [])) fails :no_match
  expect apply(edit room, braille, :remove(1, words("a cat"))) fails :no_match
  expect apply(edit room, braille, :change(1, words("a"), [])) fails :ambiguous
  expect apply(edit room, braille, :add(words("a café"))) fails :no_braille("café")
  expect apply(edit room, braille, :add(["a".repeat(101)])) fails :too_long
  expect apply(edit room, braille, :add(words("a ".repeat(1_001)))) fails :too_long
}
