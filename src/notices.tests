import ./classroom { Classroom }
import ./helpers { classroom_of, display, type_text }

fn waiting(room: Classroom, name: Str) -> Size { room.reader(name).notice_count(room.page) }

// Visits all of Ann's notices, and returns the rows that she's shown.
fn visit_all(edit room: Classroom) -> List<Text> {
  var rows = List<Text>()
  while waiting(room, "ann") > 0 {
    room.move("ann", :visit)
    rows.push(display(room, "ann"))
  }

  rows
}

test "changes are visited oldest first, and then the reader goes back to the same cell" {
  var room = classroom_of("one\ntwo\nthree", 10)
  room.move("ann", :next)
  room.move("ann", :right)
  for letter in [" ", "e", "n", "d"] { type_text(edit room, "bo", letter) }
  room.move("bo", :top)
  type_text(edit room, "bo", "top ")
  expect waiting(room, "ann") == 2 and waiting(room, "bo") == 0

  expect visit_all(edit room) == ["three |end", "|top one"]
  expect room.move("ann", :visit) fails :no_notices
  type_text(edit room, "ann", "mine ")
  room.move("ann", :back)
  expect display(room, "ann") == "t|wo"
  expect room.move("ann", :back) fails :not_visiting
}

test "a long change waits until all of it has been read" {
  var room = classroom_of("one", 7)
  type_text(edit room, "bo", "\nthe cat sat on it")
  room.move("ann", :next)
  expect waiting(room, "ann") == 1
  expect visit_all(edit room) == ["|sat on", "|it"]
}

test "a removal leaves a notice where the cells were" {
  var room = classroom_of("one\ntwo", 7)
  room.strike("bo", :backspace)
  expect visit_all(edit room) == ["tw|"]
}

test "a removal at the end of a change still waits once the change has been read" {
  var room = classroom_of("one\ntwo x", 7)
  room.strike("bo", :backspace)
  room.strike("bo", :backspace)
  type_text(edit room, "bo", "sx")
  room.strike("bo", :backspace)
  expect waiting(room, "ann") == 1
  room.move("ann", :next)
  expect display(room, "ann") == "|twos" and waiting(room, "ann") == 1
  expect visit_all(edit room) == ["twos|"]
}

test "one visit takes in a change and the removals at its ends" {
  var room = classroom_of("one\nx", 7)
  room.strike("bo", :backspace)
  type_text(edit room, "bo", "twox")
  room.strike("bo", :backspace)
  expect visit_all(edit room) == ["|two"]
}

test "the removals on both sides of a change that has been read are visited in turn" {
  var room = classroom_of("one\nx", 7)
  room.strike("bo", :backspace)
  type_text(edit room, "bo", "twox")
  room.strike("bo", :backspace)
  room.move("ann", :next)
  expect visit_all(edit room) == ["|two", "two|"]
}

test "slips that were mended in the middle of a change are read along with it" {
  var room = classroom_of("one\n", 3)
  for word in ["the ", "cat ", "sat"] {
    type_text(edit room, "bo", word)
    type_text(edit room, "bo", "x")
    room.strike("bo", :backspace)
  }

  type_text(edit room, "bo", " up")
  for _ in 0..4 { room.move("ann", :next) }
  expect display(room, "ann") == "|up" and waiting(room, "ann") == 0
}

test "past the limit, a removal isn't lost by being joined to a change on the display" {
  var room = classroom_of("cat\n" + "ab".repeat(100), 3)
  for _ in 0..99 {
    room.strike("bo", :backspace)
    room.move("bo", :left)
  }

  room.move("bo", :top)
  room.move("bo", :right)
  type_text(edit room, "bo", "o")
  room.move("bo", :right)
  room.move("bo", :right)
  room.strike("bo", :backspace)
  expect display(room, "ann") == "|coa" and waiting(room, "ann") == 100
}

test "two notices become one when the reader removes what was between them" {
  var room = classroom_of("xay", 7)
  room.strike("bo", :backspace)
  room.move("bo", :route(1))
  room.strike("bo", :backspace)
  expect display(room, "ann") == "|a" and waiting(room, "ann") == 2
  room.move("ann", :right)
  room.strike("ann", :backspace)
  expect waiting(room, "ann") == 1
}

test "a reader who stays comes back to the new place after their next visit" {
  var room = classroom_of("one", 7)
  type_text(edit room, "bo", "\ntwo")
  room.move("ann", :visit)
  room.move("ann", :stay)
  type_text(edit room, "bo", "\nthree")
  room.move("ann", :visit)
  room.move("ann", :back)
  expect display(room, "ann") == "|two"
}

test "past the limit, a change joins the nearest notice" {
  var notices = Notices.new()
  for index in 0..=100 {
    notices.add(
      Page.new(),
      Place { start: 1, cursor: 1, end: 1 },
      Notice { from: 10 * index, to: 10 * index + 1 },
    )
  }

  expect notices.waiting.size == 100
  expect notices.waiting.last() == Notice { from: 990, to: 1001 }
}
