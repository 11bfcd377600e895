import ./braille_table { BrailleTable }
import ./cells { blank }
import ./classroom { Classroom }
import ./draws { Draws, pupils }
import ./helpers {
  classroom_of, display, english, in_print, press, press_restore, text_of, type_text, waiting,
}
import ./lines { lines_of }
import ./print_edits { PrintEdit }
import ./reader { Move, Stroke }
import ./translate { to_print }

fn erase(edit room: Classroom, name: Str, count: Int) {
  for _ in 0..count { room.strike(name, :backspace) }
}

// What Bo's latest run erased.
fn erased(room: Classroom) -> Text? {
  run = try room.runs.of("bo")
  run.erased.map(mark => if mark is some(cell) { text_of([cell]) } else { "\n" }).join("")
}

// The line of Bo's spot, and how many of its cells are ahead of that.
fn spot(room: Classroom) -> (Int, Int)? {
  run = try room.runs.of("bo")
  (room.page.line_at(run.spot), run.spot - room.page.line_start(run.spot))
}

test "a run has what was erased in its old order, until a new run replaces it" {
  var room = classroom_of("one\ntwo", 9)
  expect erased(room) is none
  erase(edit room, "bo", 5)
  match each(0..3) {
    0 => press(edit room, "bo", :bottom)
    1 => room.strike("bo", :enter)
    else => type_text(edit room, "bo", "x")
  }

  expect erased(room) == "e\ntwo" and spot(room) == (1, 2)
  erase(edit room, "bo", 1)
  expect erased(room)?.size == 1
}

test "refused keys, signing in and other people's keys don't end a run" {
  var room = classroom_of("one two", 9)
  erase(edit room, "bo", 2)
  for move in [Move.right, :visit, :back, :mine] { expect press(edit room, "bo", move) fails _ }
  expect room.strike("bo", Stroke.cells(List.filled(20_000, 1))) fails :page_full
  room.join("bo", 4)
  type_text(edit room, "ann", "ab")
  erase(edit room, "ann", 1)
  erase(edit room, "bo", 1)
  expect erased(room) == "two" and spot(room) == (1, 5)
}

test "a spot follows its cells as another pupil splits and joins its line" {
  var room = classroom_of("one two", 9)
  erase(edit room, "bo", 3)
  press(edit room, "ann", :right)
  room.strike("ann", :enter)
  expect spot(room) == (2, 3)
  erase(edit room, "ann", 2)
  expect spot(room) == (1, 3)
  press(edit room, "ann", :bottom)
  type_text(edit room, "ann", each("x", "\n"))
  expect spot(room) == (1, 3)
}

test "a spot inside or at the end of a replaced word ends up after the new words" {
  (column, moved) = each((3, 3), (4, 10), (6, 10), (7, 11))
  var room = classroom_of("", 20)
  in_print(edit room, :add(["my", "kat", "sat"]))
  press(edit room, "bo", :route(column))
  type_text(edit room, "bo", "x")
  erase(edit room, "bo", 1)
  in_print(edit room, :change(1, ["kat"], ["big", "cat"]))
  expect spot(room) == (1, moved)
}

test "a run is forgotten when its own line is removed, and not for the lines beside it" {
  (text, column) = each(("\nx\n", 0), ("a\nbx\nc", 1))
  var room = classroom_of(text, 9)
  press(edit room, "bo", :previous)
  press(edit room, "bo", :route(9))
  erase(edit room, "bo", 1)
  line = lines_of(room.page)[each(0..3)]
  in_print(edit room, :remove(line.id, line.print(english())))
  expect spot(room) == if line.id == 2 { none } else { (2, column) }
}

test "a run is forgotten when the page's only line is removed, even if that was empty" {
  var room = classroom_of("one two", 9)
  (lefts, count) = each((0, 3), (4, 3), (0, 7))
  for _ in 0..lefts { press(edit room, "bo", :left) }
  erase(edit room, "bo", count)
  expect in_print(edit room, :remove(1, ["other"])) fails :no_match
  expect erased(room)?.size == count
  in_print(edit room, :remove(1, lines_of(room.page)[0].print(english())))
  expect erased(room) is none
}

test "a run is kept when add fills the page that it emptied" {
  var room = classroom_of("two", 9)
  erase(edit room, "bo", 3)
  in_print(edit room, :add(["cat"]))
  expect erased(room) == "two" and spot(room) == (1, 0)
}

// ## Restoring

test "on someone else's line, only line breaks at its very end come back" {
  (text, is_at_end, is_allowed) =
    each(("\n\n", true, true), ("\n", false, false), ("\nx", true, false), (" \n", true, false))
  var room = classroom_of("one", 9)
  if not is_at_end { press(edit room, "bo", :left) }
  type_text(edit room, "bo", text)
  erase(edit room, "bo", text.size)
  room.give([1], "ann", ["ann"])
  if is_allowed {
    press_restore(edit room, "bo")
    expect room.owners.of(4) == "ann" and room.owners.of(5) == "ann"
  } else {
    expect press_restore(edit room, "bo") fails :not_yours
    expect erased(room) == text
  }
}

test "a change beside the spot goes on waiting if restore never shows it" {
  var room = classroom_of("top\n", 9)
  in_print(edit room, :change(2, [], ["a", "kat"]))
  press(edit room, "bo", :bottom)
  for _ in 0..4 { press(edit room, "bo", :left) }
  text = each(" abcdefgh", "x\nabcdefgh")
  type_text(edit room, "bo", text)
  erase(edit room, "bo", text.size)
  press(edit room, "bo", :top)
  in_print(edit room, :change(2, ["kat"], ["cat"]))
  press_restore(edit room, "bo")
  expect display(room, "bo") == "abcdefgh|" and waiting(room, "bo") == 1
}

test "a pupil isn't told of their own run when an unread change is at its spot" {
  var room = classroom_of("top\none two", 5)
  erase(edit room, "bo", 7)
  press(edit room, "bo", :top)
  press(edit room, "ann", :bottom)
  type_text(edit room, "ann", " good")
  press_restore(edit room, "bo")
  press(edit room, "bo", :visit)
  expect display(room, "bo") == "|good" and waiting(room, "bo") == 0
}

test "restore reads the row that it leaves, and keeps the place to go back to" {
  var room = classroom_of("top\none\ntwo", 9)
  erase(edit room, "bo", 2)
  press(edit room, "bo", :previous)
  type_text(edit room, "ann", "a")
  press(edit room, "bo", :visit)
  type_text(edit room, "ann", "b")
  press_restore(edit room, "bo")
  expect display(room, "bo") == "two|" and waiting(room, "bo") == 0
  press(edit room, "bo", :back)
  expect display(room, "bo") == "|one"
}

// ## Drawn lessons

// A run, as the strokes that would type it again, and the marks on each side of where it ended.
data PlainRun { strokes: List<Stroke>, ahead: List<Mark>, behind: List<Mark> }

// A classroom, beside a plain model of each pupil's run. No cell with a dot is written twice.
type ErasingLesson {
  room: Classroom = Classroom.new(),
  draws: Draws,
  runs: Map<Text, PlainRun> = Map(),
  // Those whose last key was `backspace`.
  erasing: Set<Text> = Set(),
}

fn ErasingLesson.backspace(edit self, name: Str) {
  marks = copy @room.page.marks
  cursor = @room.reader(name).place.cursor
  @room.strike(name, :backspace) catch _ { return }

  // If this mark is restored, it's written afresh, and may be on the other side of a spot.
  mark = marks[cursor - 1]
  for _, edit run in @runs {
    run.ahead.retain(other => other != mark)
    run.behind.retain(other => other != mark)
  }

  var strokes: List<Stroke> = [if mark is :cell(cell) { :cells([cell]) } else { :enter }]
  if not @erasing.add(name) and @runs.get(name) is some(run) { strokes.extend(run.strokes) }
  if strokes is [:cells(first), :cells(second), ..] {
    strokes = [Stroke.cells(first + second)] + strokes[2..]
  }

  @runs[name] = PlainRun { strokes, ahead: marks[..cursor - 1], behind: marks[cursor..] }
}

fn spot_of(room: Classroom, name: Str) -> Size { room.runs.of(name)?.spot else panic("no run") }

// Each cell that's left is on the side of the spot where it was.
fn PlainRun.check_spot(self, page: Page, at: Size) {
  for position, mark in page.marks {
    if not page.is_raised(position) { continue }
    expect not (if position < at { @behind.has(mark) } else { @ahead.has(mark) })
  }
}

// Restoring does what walking to the spot and typing the run would do.
fn ErasingLesson.restore(edit self, name: Str) {
  run = copy @runs.get(name) else {
    expect press_restore(edit @room, name) fails :nothing_erased
    return
  }

  before = copy @room
  was = before.reader(name)
  at = spot_of(before, name)
  run.check_spot(before.page, at)
  if before.owners.of(before.page.line_at(at)) is some(owner) and owner != name {
    if before.page.is_line_end(at) and run.strokes.all(stroke => stroke is :enter) { return }
    expect press_restore(edit @room, name) fails :not_yours
    expect @room == before
    return
  }

  var typed = copy before
  for _ in 0..(at - was.place.cursor).abs() {
    press(edit typed, name, if at < was.place.cursor { :left } else { :right })
  }

  for stroke in run.strokes { typed.strike(name, stroke) }
  press_restore(edit @room, name)
  @runs.swap_remove(name)

  expect @room.page == typed.page and @room.owners == typed.owners
  for other in pupils.filter(other => other != name) {
    expect @room.reader(other) == typed.reader(other)
    expect @room.runs.of(other) == typed.runs.of(other)
  }

  pupil = @room.reader(name)
  typist = typed.reader(name)
  expect pupil.place.cursor == typist.place.cursor and pupil.bookmark == typist.bookmark
  if was.place.start <= at <= was.place.end { expect pupil.place == typist.place }
  check_unread_cells(before, @room, name)
}

// A changed cell that was on neither of the pupil's rows is still waiting.
fn check_unread_cells(before: Classroom, after: Classroom, name: Str) {
  shown = before.reader(name).place.cells(before.page) + after.reader(name).place.cells(after.page)
  for cell in unread_cells(before, name) {
    expect shown.has(cell) or unread_cells(after, name).has(cell)
  }
}

fn unread_cells(room: Classroom, name: Str) -> List<Cell> {
  room.reader(name).notices.waiting
    .flat_map(notice => copy room.page.marks[notice.from..notice.to])
    .filter_map(mark => if mark is :cell(cell) and cell != blank { cell } else { none })
}

fn ErasingLesson.edit_in_print(edit self, braille: BrailleTable) {
  line = @draws.line(@room.page)
  words = line.print(braille)
  word = to_print(braille, [@draws.new_cell()])
  print_edit: PrintEdit = match @draws.below(6) {
    0 => :add([word])
    1 => :insert(line.id, [word])
    2 => :remove(line.id, words)
    else =>
      :change(line.id, words.first_items(@draws.below(3)), [word].first_items(@draws.below(3)))
  }

  if print_edit is :remove(_, _) {
    @runs.retain((name, _) => @room.page.line_at(spot_of(@room, name)) != line.id)
  }

  print_edits.apply(edit @room, braille, print_edit)
}

fn ErasingLesson.press_other_key(edit self, name: Str) {
  match @draws.below(8) {
    0 | 1 => @room.strike(name, :cells([@draws.new_cell()]))
    2 => @room.strike(name, :cells([blank]))
    3 => @room.strike(name, :enter)
    else => press(edit @room, name, @draws.move())
  }

  @erasing.swap_remove(name)
}

fn ErasingLesson.take_step(edit self, braille: BrailleTable) {
  name = @draws.pupil()
  match @draws.below(30) {
    0..=2 => for _ in 0..@draws.between(1, 6) { @backspace(name) }
    3..=5 => @restore(name)
    6..=8 => @edit_in_print(braille)
    9 => @draws.sign_in(edit @room, [name])
    10 => {
      lines = @room.page.line_ids().keys().last_items(@draws.between(1, 4))
      @room.give(lines, if @draws.below(2) == 0 { name } else { none }, pupils)
    }
    else => @press_other_key(name) catch _ {}
  }
}

test "in any lesson, restore does what typing the erased cells at their spot would" (seed: u32) {
  braille = english()
  for index in 0..10 {
    var lesson = ErasingLesson { draws: Draws(seed, index, last_cell: 128) }
    lesson.draws.sign_in(edit lesson.room, pupils)
    for _ in 0..120 {
      lesson.take_step(braille)
      for name in pupils {
        var trial = copy lesson
        trial.restore(name)
      }
    }
  }
}
