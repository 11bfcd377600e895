import ./classroom { Classroom }
import ./helpers { classroom_of, display, in_print, press, type_text, waiting }
import ./reader { Move }

// Visits all of Ann's notices, and returns the rows that she's shown.
fn visit_all(edit room: Classroom) -> List<Text> {
  var rows = List<Text>()
  while waiting(room, "ann") > 0 {
    press(edit room, "ann", :visit)
    rows.push(display(room, "ann"))
  }

  rows
}

test "changes are visited oldest first, and then the reader goes back to the same cell" {
  var room = classroom_of("one\ntwo\nthree", 10)
  press(edit room, "ann", :next)
  press(edit room, "ann", :right)
  for letter in [" ", "e", "n", "d"] { type_text(edit room, "bo", letter) }
  press(edit room, "bo", :top)
  type_text(edit room, "bo", "top ")
  expect waiting(room, "ann") == 2 and waiting(room, "bo") == 0

  expect visit_all(edit room) == ["three |end", "|top one"]
  expect press(edit room, "ann", :visit) fails :no_notices
  type_text(edit room, "ann", "mine ")
  press(edit room, "ann", :back)
  expect display(room, "ann") == "t|wo"
  expect press(edit room, "ann", :back) fails :not_visiting
}

test "a long change waits until all of it has been read" {
  var room = classroom_of("one", 7)
  type_text(edit room, "bo", "\nthe cat sat on it")
  press(edit room, "ann", :next)
  expect waiting(room, "ann") == 1
  expect visit_all(edit room) == ["|sat on", "|it"]
}

test "a removal leaves a notice where the cells were" {
  var room = classroom_of("one\ntwo", 7)
  room.strike("bo", :backspace)
  expect visit_all(edit room) == ["tw|"]
}

test "a removal at the end of a change still waits once the change has been read" {
  var room = classroom_of("one\ntwo x", 7)
  room.strike("bo", :backspace)
  room.strike("bo", :backspace)
  type_text(edit room, "bo", "sx")
  room.strike("bo", :backspace)
  expect waiting(room, "ann") == 1
  press(edit room, "ann", :next)
  expect display(room, "ann") == "|twos" and waiting(room, "ann") == 1
  expect visit_all(edit room) == ["twos|"]
}

test "one visit takes in a change and the removals at its ends" {
  var room = classroom_of("one\nx", 7)
  room.strike("bo", :backspace)
  type_text(edit room, "bo", "twox")
  room.strike("bo", :backspace)
  expect visit_all(edit room) == ["|two"]
}

test "the removals on both sides of a change that has been read are visited in turn" {
  var room = classroom_of("one\nx", 7)
  room.strike("bo", :backspace)
  type_text(edit room, "bo", "twox")
  room.strike("bo", :backspace)
  press(edit room, "ann", :next)
  expect visit_all(edit room) == ["|two", "two|"]
}

test "slips that were mended in the middle of a change are read along with it" {
  var room = classroom_of("one\n", 3)
  for word in ["the ", "cat ", "sat"] {
    type_text(edit room, "bo", word)
    type_text(edit room, "bo", "x")
    room.strike("bo", :backspace)
  }

  type_text(edit room, "bo", " up")
  for _ in 0..4 { press(edit room, "ann", :next) }
  expect display(room, "ann") == "|up" and waiting(room, "ann") == 0
}

test "past the limit, a removal isn't lost by being joined to a change on the display" {
  var room = classroom_of("cat\n" + "ab".repeat(100), 3)
  for _ in 0..99 {
    room.strike("bo", :backspace)
    press(edit room, "bo", :left)
  }

  press(edit room, "bo", :top)
  press(edit room, "bo", :right)
  type_text(edit room, "bo", "o")
  press(edit room, "bo", :right)
  press(edit room, "bo", :right)
  room.strike("bo", :backspace)
  expect display(room, "ann") == "|coa" and waiting(room, "ann") == 100
}

test "two notices become one when the reader removes what was between them" {
  var room = classroom_of("xay", 7)
  room.strike("bo", :backspace)
  press(edit room, "bo", :route(1))
  room.strike("bo", :backspace)
  expect display(room, "ann") == "|a" and waiting(room, "ann") == 2
  press(edit room, "ann", :right)
  room.strike("ann", :backspace)
  expect waiting(room, "ann") == 1
}

test "a reader who stays comes back to the new place after their next visit" {
  var room = classroom_of("one", 7)
  type_text(edit room, "bo", "\ntwo")
  press(edit room, "ann", :visit)
  press(edit room, "ann", :stay)
  type_text(edit room, "bo", "\nthree")
  press(edit room, "ann", :visit)
  press(edit room, "ann", :back)
  expect display(room, "ann") == "|two"
}

test "past the limit, a change joins the nearest notice" {
  var notices = Notices.new()
  for index in 0..=100 {
    notices.add(
      Page.new(),
      Territory(),
      Place { start: 1, cursor: 1, end: 1 },
      Notice { from: 10 * index, to: 10 * index + 1 },
    )
  }

  expect notices.waiting.size == 100
  expect notices.waiting.last() == Notice { from: 990, to: 1001 }
}

// ## Notices on a pupil's own lines

fn give_ann(edit room: Classroom, lines: [Int]) { room.give(lines, "ann", ["ann"]) }

// Where each of Ann's notices begins and ends, oldest first.
fn stretches(room: Classroom) -> List<(Int, Int)> {
  room.reader("ann").notices.waiting.map(notice => (notice.from, notice.to))
}

test "giving a line splits a notice, and its parts keep its turn" {
  var room = classroom_of("a\nb", 7)
  type_text(edit room, "bo", "\nc\nd\ne\nf")
  press(edit room, "bo", :top)
  press(edit room, "bo", :next)
  type_text(edit room, "bo", "x")
  expect stretches(room) == [(5, 13), (3, 4)]
  give_ann(edit room, [4, 5])
  expect stretches(room) == [(5, 7), (7, 11), (11, 13), (3, 4)]
  room.give([5], none, [])
  expect stretches(room) == [(5, 7), (7, 9), (9, 11), (11, 13), (3, 4)]
}

test "a line that's begun below a pupil's own doesn't share a notice with a change at its end" {
  var room = classroom_of("one\ntwo", 7)
  give_ann(edit room, [2])
  in_print(edit room, :change(2, [], ["cat"]))
  press(edit room, "bo", :bottom)
  type_text(edit room, "bo", "\nthree")
  expect stretches(room) == [(8, 12), (12, 18)]
}

test "a removal at the end of a line is split from the line that was added below it" {
  var room = classroom_of("one\ntwo", 7)
  room.strike("bo", :backspace)
  type_text(edit room, "bo", "\nthree")
  expect waiting(room, "ann") == 1
  (line, rows) = each((2, "tw| |three"), (3, "|three tw|"))
  give_ann(edit room, [line])
  expect visit_all(edit room).join(" ") == rows
}

test "a pupil who begins a line in the middle of a change isn't told of their own enter" {
  var room = classroom_of("a", 7)
  type_text(edit room, "bo", "\nb\nc\nd")
  room.give([2, 3, 4], "bo", ["bo"])
  for move in [Move.bottom, :previous, :right] { press(edit room, "ann", move) }
  type_text(edit room, "ann", "\n")
  expect visit_all(edit room) == ["|b", "|c", "|d"]
}

test "past the limit, no notice is joined across a pupil's own line" {
  var room = classroom_of("ab".repeat(101) + "\nmine\nlast", 3)
  give_ann(edit room, [2])
  press(edit room, "ann", :mine)
  for _ in 0..10 { press(edit room, "bo", :left) }
  for _ in 0..100 {
    room.strike("bo", :backspace)
    press(edit room, "bo", :left)
  }

  press(edit room, "bo", :bottom)
  type_text(edit room, "bo", "s")
  expect waiting(room, "ann") == 101 and stretches(room).last() == (113, 114)
}
