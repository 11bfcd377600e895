import ./classroom { Classroom }
import ./helpers { classroom_of, english, text_of, type_text }
import ./lines { lines_of }
import ./print_edits { PrintEdit }
import ./reader { Move, Stroke }

fn erase(edit room: Classroom, name: Str, count: Int) {
  for _ in 0..count { room.strike(name, :backspace) }
}

fn in_print(edit room: Classroom, print_edit: PrintEdit) {
  print_edits.apply(edit room, english(), print_edit)
}

// What Bo's latest run erased.
fn erased(room: Classroom) -> Text? {
  run = try room.runs.of("bo")
  run.erased.map(mark => if mark is some(cell) { text_of([cell]) } else { "\n" }).join("")
}

// The line of Bo's spot, and how many of its cells are ahead of that.
fn spot(room: Classroom) -> (Int, Int)? {
  run = try room.runs.of("bo")
  (room.page.line_at(run.spot), run.spot - room.page.line_start(run.spot))
}

test "a run has what was erased in its old order, until a new run replaces it" {
  var room = classroom_of("one\ntwo", 9)
  expect erased(room) is none
  erase(edit room, "bo", 5)
  match each(0..3) {
    0 => room.move("bo", :bottom)
    1 => room.strike("bo", :enter)
    else => type_text(edit room, "bo", "x")
  }

  expect erased(room) == "e\ntwo" and spot(room) == (1, 2)
  erase(edit room, "bo", 1)
  expect erased(room)?.size == 1
}

test "refused keys, signing in and other people's keys don't end a run" {
  var room = classroom_of("one two", 9)
  erase(edit room, "bo", 2)
  for move in [Move.right, :visit, :back, :mine] { expect room.move("bo", move) fails _ }
  expect room.strike("bo", Stroke.cells(List.filled(20_000, 1))) fails :page_full
  room.join("bo", 4)
  type_text(edit room, "ann", "ab")
  erase(edit room, "ann", 1)
  erase(edit room, "bo", 1)
  expect erased(room) == "two" and spot(room) == (1, 5)
}

test "a spot follows its cells as another pupil splits and joins its line" {
  var room = classroom_of("one two", 9)
  erase(edit room, "bo", 3)
  room.move("ann", :right)
  room.strike("ann", :enter)
  expect spot(room) == (2, 3)
  erase(edit room, "ann", 2)
  expect spot(room) == (1, 3)
  room.move("ann", :bottom)
  type_text(edit room, "ann", each("x", "\n"))
  expect spot(room) == (1, 3)
}

test "a spot inside or at the end of a replaced word ends up after the new words" {
  (column, moved) = each((3, 3), (4, 10), (6, 10), (7, 11))
  var room = classroom_of("", 20)
  in_print(edit room, :add(["my", "kat", "sat"]))
  room.move("bo", :route(column))
  type_text(edit room, "bo", "x")
  erase(edit room, "bo", 1)
  in_print(edit room, :change(1, ["kat"], ["big", "cat"]))
  expect spot(room) == (1, moved)
}

test "a run is forgotten when its own line is removed, and not for the lines beside it" {
  (text, column) = each(("\nx\n", 0), ("a\nbx\nc", 1))
  var room = classroom_of(text, 9)
  room.move("bo", :previous)
  room.move("bo", :route(9))
  erase(edit room, "bo", 1)
  line = lines_of(room.page)[each(0..3)]
  in_print(edit room, :remove(line.id, line.print(english())))
  expect spot(room) == if line.id == 2 { none } else { (2, column) }
}

test "a run is kept when the page's only line is emptied and filled" {
  var room = classroom_of("one two", 9)
  erase(edit room, "bo", 3)
  in_print(edit room, :remove(1, lines_of(room.page)[0].print(english())))
  in_print(edit room, :add(["cat"]))
  expect erased(room) == "two" and spot(room) == (1, 0)
}
