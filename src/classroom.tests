import bytes
import codec
import ./helpers { cells_of, classroom_of, display, press, type_text }

test "the display follows a pupil's typing onto the next row, and back" {
  var room = classroom_of("", 7)
  type_text(edit room, "ann", "the cat")
  expect display(room, "ann") == "the cat|"
  type_text(edit room, "ann", "s")
  expect display(room, "ann") == "cats|"
  for _ in 0..5 { room.strike("ann", :backspace) }
  expect display(room, "ann") == "the|"
}

test "the cursor moves by cell and by routing key, and stops at the edges" {
  var room = classroom_of("ab\ncd", 5)
  expect press(edit room, "ann", each(Move.left, Move.previous)) fails :edge
  expect room.strike("ann", :backspace) fails :edge
  expect press(edit room, "ann", :route(6)) fails :bad_arguments
  press(edit room, "ann", :route(4))
  expect display(room, "ann") == "ab|"
  press(edit room, "ann", :right)
  expect display(room, "ann") == "|cd"
  room.strike("ann", :backspace)
  expect display(room, "ann") == "ab|cd"
  press(edit room, "ann", :bottom)
  expect press(edit room, "ann", each(Move.right, Move.next)) fails :edge
}

test "an edit earlier in the same line doesn't rewrap a reader's row" {
  var room = classroom_of("one two ab cd", 7)
  press(edit room, "ann", :next)
  press(edit room, "bo", :top)
  type_text(edit room, "bo", "zero ")
  expect display(room, "ann") == "|ab cd"
}

test "a word that would now fit on a reader's row stays off it" {
  var room = classroom_of("ab cdefgh", 7)
  for _ in 0..4 { room.strike("bo", :backspace) }
  expect display(room, "ann") == "|ab"
  press(edit room, "ann", :next)
  expect display(room, "ann") == "|cd"
}

test "an edit among the cells on a display is shown, and the cursor stays with its cell" {
  var room = classroom_of("ab cd", 10)
  press(edit room, "ann", :route(4))
  press(edit room, "bo", :route(1))
  type_text(edit room, "bo", "xx")
  expect display(room, "ann") == "axxb c|d"
}

test "the cells of two pupils who type at one spot don't alternate" {
  var room = classroom_of("", 10)
  for _ in 0..3 {
    type_text(edit room, "ann", "a")
    type_text(edit room, "bo", "b")
  }

  expect display(room, "bo") == "bbb|aaa"
  expect display(room, "ann") == "aaa|"  // Bo's cells went in ahead of her row.
}

test "a reader who comes back on another display keeps their cursor" {
  var room = classroom_of("one two three", 20)
  press(edit room, "ann", :route(9))
  room.join("ann", 7)
  expect display(room, "ann") == "t|hree"
}

test "a full page refuses more, and can still be shortened" {
  var room = classroom_of("a".repeat(19_999), 5)
  expect room.strike("bo", each(Stroke.cells([1]), Stroke.enter)) fails :page_full
  room.strike("bo", :backspace)
  room.strike("bo", :enter)
  expect room.page.marks.size == 20_000
}

test "a word that skipped a row's first blanks stays off it only by ending with them" {
  (added, shown) = each((" x  ", "  cd|"), (" x ", "   x cd|"))
  var room = classroom_of("", 9)
  type_text(edit room, "ann", "  cd")
  type_text(edit room, "bo", "ab")
  marks = page.to_marks(cells_of(added))
  room.apply(Splice { from: 5, to: 5, marks, kind: :words, skipped: 2 }, none)
  expect display(room, "ann") == shown
}

fn opened(hex: Str) -> Classroom {
  saved = codec.from_hex(hex) else panic("not hex")
  bytes.try_decode<Classroom>(saved) else panic("it doesn't open")
}

test "a classroom that was saved before there were owners opens with every line free, and no runs" {
  hex = "822b7b53c0823b865fe10266c1395901c169f41861c169f41862c1395902c169f41863c169f418646442626f"
    + "844252e2df2afa98fb8172e860e083241ff46139d10604060543616e6e844252e2df2afa98fb8172e860e083"
    + "241ff46139d103010105"
  room = opened(hex)
  expect display(room, "ann") == "|ab" and display(room, "bo") == "cd|"
  expect room.owners == Owners.new() and room.runs == Runs.new()
}

test "a classroom that was saved when `redraws_on_row` was called `age` opens as it was" {
  hex = "8478522b7b53c009f7816a9760823b865fe10168c1395901c169f41861c169f41878c169f41862c169f400c1"
    + "69f41863c169f41879c169f418646442626f854252e2df34f92afa98fb8172e860e00083241ff46139d10801"
    + "070943616e6e854252e2df34f92afa98fb8172e8a204610ab815dd65cdf10302014007060040e00283241ff4"
    + "6139d10801010981360360"
  room = opened(hex)
  expect display(room, "ann") == "|axb cyd" and room.reader("ann").redraws == 2
  expect room.reader("ann").notices.waiting.map(notice => notice.redraws_on_row) == [1, 0]
}

test "a stroke on someone else's line is refused as that, even on a full page or at the edge" {
  var room = classroom_of("a".repeat(19_999), 5)
  room.give([1], "bo", ["bo"])
  expect room.strike(
    "ann",
    each(Stroke.cells([1]), Stroke.enter, Stroke.backspace),
  ) fails :not_yours

  press(edit room, "ann", :bottom)
  expect room.strike("ann", :enter) fails :page_full
  expect room.owners.of(2) is none
  press(edit room, "bo", :top)
  expect room.strike("bo", :backspace) fails :edge
}

test "mine goes to the end of each of a pupil's lines in turn, and round to the top" {
  var room = classroom_of("one two\nx\nab\n\ncd\ny", 4)
  room.give([1, 3, 4, 5], "ann", ["ann"])
  room.give([2], "bo", ["bo"])
  for shown in ["ab|", "|", "cd|", "two|", "ab|"] {
    press(edit room, "ann", :mine)
    expect display(room, "ann") == shown
  }
}

test "mine can go round to the same line, and keeps the place to go back to" {
  var room = classroom_of("one\ntwo", 9)
  type_text(edit room, "bo", " up")
  room.give([2], "ann", ["ann"])
  press(edit room, "ann", :visit)
  expect display(room, "ann") == "two |up"
  press(edit room, "ann", :mine)
  expect display(room, "ann") == "two up|"
  press(edit room, "ann", :back)
  expect display(room, "ann") == "|one"
}
