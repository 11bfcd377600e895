// Draws lessons with many blanks and narrow displays, and checks each print edit against the rules
// for edits elsewhere. Those are judged here by words alone, and never by the edit's splices.
import ./braille_table { BrailleTable, Rule }
import ./cells { blank, Cell }
import ./classroom { Classroom }
import ./draws { Draws, pupils }
import ./helpers { english, line_around, press, press_restore, waiting }
import ./lines { Line, lines_of }
import ./page { Mark, Page, Splice }
import ./place { Place, Width }
import ./print_edits { PrintEdit }
import ./reader { Stroke }
import ./translate { to_print }

// No cell is written twice in a lesson, so any cell tells which word it's from.
type Lesson {
  room: Classroom = Classroom.new(),
  draws: Draws,
  // Whether it uses `twin_table`, in which the pupils type only cells that print is never written
  // with.
  has_twins: Bool,
}

// The pupils have signed in to an empty page.
fn Lesson.new(seed: u32, index: Int, has_twins: Bool = false, widest: Width = 8) -> Lesson {
  var lesson = Lesson { draws: Draws(seed, index, if has_twins { 0 } else { 64 }), has_twins }
  lesson.draws.sign_in(edit lesson.room, pupils, widest: widest)
  lesson
}

// Each even cell and the odd one after it read as the same letter, which is written with the even
// one.
fn twin_table() -> BrailleTable {
  BrailleTable(List.filled_by(252, index => {
    letter = Char.of(u32(0x4e00 + index / 2)) else panic("it's a Chinese character")
    Rule { kind: :letter, after: :anything, print: "{letter}", cells: [u8(index + 2)] }
  }))
}

// What a pupil types when they carry on after an edit. No lesson gets as far as this cell.
const probe: Cell = 255

fn Lesson.new_cell(edit self) -> Cell {
  if @has_twins { _ = @draws.new_cell() }
  @draws.new_cell()
}

fn Lesson.typed_cell(edit self) -> Cell {
  @new_cell() + if @has_twins { 1 } else { 0 }
}

fn Lesson.press_key(edit self) {
  name = @draws.pupil()
  match @draws.below(40) {
    0 => @room.strike(name, :enter)
    1..=3 => @draws.sign_in(edit @room, [name])
    4..=7 => @room.strike(name, :backspace) catch :edge {}
    8..=15 => @room.strike(name, :cells([@typed_cell()]))
    16..=27 => @room.strike(name, :cells([blank]))
    else => press(edit @room, name, @draws.move()) catch _ {}
  }
}

// An edit that gives `line` these words.
data Rewrite { line: Line, words: List<List<Cell>> }

// Adds, replaces or removes up to two words, at one spot or at two.
fn Lesson.draw_rewrite(edit self) -> Rewrite {
  line = @draws.line(@room.page)
  var words = line.words().map(word => word.cells)
  for _ in 0..@draws.between(1, 2) {
    at = @draws.between(0, words.size)
    words.remove_range(at, min(at + @draws.below(3), words.size))
    for _ in 0..@draws.below(3) { words.insert(at, [@new_cell()]) }
  }

  Rewrite { line, words }
}

fn Rewrite.is_added(self, cell: Cell) -> Bool {
  not @line.cells.has(cell) and @words.any(word => word.has(cell))
}

fn Rewrite.is_elsewhere(self, page: Page, row: Place) -> Bool {
  shown = row.cells(page)
  if shown.is_empty() { return true }

  old_words = @line.words()
  lost = old_words.filter(word => not @words.has(word.cells))

  // A display of blanks alone may lose one along with a word beside it.
  if shown.all(cell => cell == blank) {
    return lost.all(word => word.end() + 1 < row.start or word.start > row.end)
  }

  shows_indent = old_words.first() is some(first) and row.start < first.start < row.end
  for index, word in @words {
    is_between =
      (shows_indent or shows_any(shown, @words[..index])) and shows_any(shown, @words[index..])
    if @is_added(word[0]) and is_between { return false }
  }

  not shows_any(shown, lost.map(word => word.cells))
}

fn shows_any(shown: [Cell], words: [List<Cell>]) -> Bool {
  words.any(word => word.any(cell => shown.has(cell)))
}

fn check_display(before: Classroom, take after: Classroom, name: Str, rewrite: Rewrite) {
  was = before.reader(name).place
  if not rewrite.is_elsewhere(before.page, was) { return }

  shown = was.cells(before.page)
  row = after.reader(name).place
  expect row.cells(after.page) == shown
  expect row.cursor - row.start == was.cursor - was.start

  has_earlier_change = after.reader(name).notices.waiting.any(notice => {
    notice.focus(after.page) < row.cursor or notice.removals.any(removal => removal <= row.cursor)
  })

  after.strike(name, :cells([probe]))
  line = lines_of(after.page).first_where(line => line.id == rewrite.line.id) else panic("no line")
  words = line.words().map(word => word.cells)
  typed = words.find_where(word => word.has(probe)) else return
  expect not words[typed].any(cell => rewrite.is_added(cell))

  earlier = rewrite.line.words().filter(word => word.start < was.cursor)
  if shown.is_empty() {
    // The typing runs into no later word, and doesn't end the wait for a change to an earlier one.
    expect words[typed].last() == probe
    if earlier.is_empty() { expect typed == 0 }
    if has_earlier_change { expect waiting(after, name) > 0 }
  }

  // Nothing comes between the pupil's last word and what they type, unless the display has moved on
  // to later words, which an added word has to stay ahead of.
  own = earlier.last() else return
  has_moved_on = shown.any(cell => cell != blank) and not shows_any(shown, [own.cells])
  if rewrite.words.has(own.cells) and not has_moved_on {
    expect words[typed].has(own.cells[0]) or words[typed - 1] == own.cells
  }
}

// A cursor that was in or after the last of some replaced words is after all that replaced them,
// whether or not the edit is on the display.
fn check_cursor(before: Classroom, after: Classroom, name: Str, rewrite: Rewrite) {
  was = before.reader(name).place.cursor
  if was > rewrite.line.end() { return }

  old_words = rewrite.line.words()
  own = old_words.find_last_where(word => word.start < was) else return
  if rewrite.words.has(old_words[own].cells) { return }
  if old_words.get(own + 1) is some(next) and not rewrite.words.has(next.cells) { return }

  cursor = after.reader(name).place.cursor
  line = lines_of(after.page).first_where(line => line.id == rewrite.line.id) else panic("no line")
  following = line.words().first_where(word => word.end() > cursor) else return
  expect not rewrite.is_added(following.cells[0])
}

// Each notice leads to something that's on the page, or to a removal.
fn has_only_real_notices(room: Classroom, name: Str) -> Bool {
  room.reader(name).notices.waiting
    .all(notice => notice.from < notice.to or not notice.removals.is_empty())
}

// The cells of every line but `line`, blanks included.
fn other_lines(page: Page, line: Line) -> List<List<Cell>> {
  lines_of(page).filter(other => other.id != line.id).map(other => other.cells)
}

// The classroom with a line added at the bottom, so that its page has `size` marks.
fn filled_to(take room: Classroom, size: Int) -> Classroom {
  end = room.page.marks.size
  marks = [room.page.next_new_line()] + List.filled(size - end - 1, Mark.cell(probe))
  room.rewrite([Splice { from: end, to: end, marks, kind: :line }])
  room
}

// An edit that adds `growth` marks in all is taken if there's room for them, and only then.
fn check_limit(room: Classroom, braille: BrailleTable, print_edit: PrintEdit, growth: Int) {
  var roomy = filled_to(room, 20_000 - max(growth, 0))
  print_edits.apply(edit roomy, braille, print_edit)
  if growth <= 0 { return }

  var tight = filled_to(room, 20_001 - growth)
  expect print_edits.apply(edit tight, braille, print_edit) fails :page_full
}

fn Lesson.edit_in_print(edit self, braille: BrailleTable) {
  rewrite = @draw_rewrite()
  quoted = rewrite.line.print(braille)
  written = rewrite.words.map(word => to_print(braille, word))
  var before = copy @room
  print_edit = PrintEdit.change(rewrite.line.id, quoted, written)
  print_edits.apply(edit @room, braille, print_edit)
  check_limit(before, braille, print_edit, @room.page.marks.size - before.page.marks.size)

  var after = copy @room
  line = lines_of(after.page).first_where(line => line.id == rewrite.line.id) else panic("no line")
  expect line.words().map(word => word.cells) == rewrite.words
  expect other_lines(after.page, line) == other_lines(before.page, line)

  for name in pupils {
    expect has_only_real_notices(after, name)
    if written != quoted and rewrite.is_elsewhere(before.page, before.reader(name).place) {
      expect waiting(after, name) > 0
    }

    check_display(before, after, name, rewrite)
    check_cursor(before, after, name, rewrite)
    check_empty_display(after, braille, name)
    press(edit before, name, :back) catch :not_visiting { continue }
    press(edit after, name, :back)
    check_display(before, after, name, rewrite)
    check_cursor(before, after, name, rewrite)
    check_empty_display(after, braille, name)
  }
}

// Tries removing a line, and adding an empty one above it. Neither leaves a new cell to feel.
fn check_line_edits(room: Classroom, braille: BrailleTable, line: Line) {
  for line_edit in [PrintEdit.remove(line.id, line.print(braille)), :insert(line.id, [])] {
    var after = copy room
    print_edits.apply(edit after, braille, line_edit)
    for name in pupils {
      expect has_only_real_notices(after, name)
      was = room.reader(name).place
      if line.start <= was.start <= line.end() { continue }
      expect after.reader(name).place.cells(after.page) == was.cells(room.page)
      expect waiting(after, name) > 0

      // A removal has to go on waiting. An added line break is read with any change that it
      // touches.
      is_removal = line_edit is :remove(_, _)
      is_joined = room.reader(name).notices.waiting
        .any(notice => { notice.from < line.start <= notice.to + 1 })
      if is_removal or not is_joined { check_typing_on(after, name) }
      if is_removal { check_lengthening(after, braille, name) }
    }
  }
}

// Tries each edit of a whole line but the removal of its own, if the pupil's display is empty.
fn check_empty_display(room: Classroom, braille: BrailleTable, name: Str) {
  was = room.reader(name).place
  if was.start < was.end { return }

  lines = lines_of(room.page)
  own = line_around(lines, was.cursor)
  var line_edits = lines
    .filter(line => line.id != own.id)
    .map(line => PrintEdit.remove(line.id, line.print(braille)))
  for words in [List<Text>(), [to_print(braille, [probe])]] {
    if not room.page.is_empty() or words.is_empty() { line_edits.push(:add(words)) }
    for line in lines { line_edits.push(:insert(line.id, words)) }
  }

  for line_edit in line_edits {
    var after = copy room
    print_edits.apply(edit after, braille, line_edit)
    row = after.reader(name).place
    line = line_around(lines_of(after.page), row.cursor)
    expect row.start == row.end
    expect line.id == own.id and row.cursor - line.start == was.cursor - own.start
    expect waiting(after, name) > 0
  }
}

// In these two, a change to another line is waiting, and writing on the pupil's own doesn't end
// that.
fn check_typing_on(take room: Classroom, name: Str) {
  for cell in [probe, blank, probe] {
    room.strike(name, :cells([cell]))
    expect waiting(room, name) > 0
  }
}

fn check_lengthening(take room: Classroom, braille: BrailleTable, name: Str) {
  line = line_around(lines_of(room.page), room.reader(name).place.cursor)
  print_edits.apply(edit room, braille, :change(line.id, [], [to_print(braille, [probe])]))

  // On a display that has room for all of the line.
  room.join(name, 255)
  expect waiting(room, name) > 0
}

// Tries each kind of stroke by one pupil, which has to wait for the others if it's off their row.
fn check_strokes(room: Classroom, typist: Str) {
  cursor = room.reader(typist).place.cursor
  for stroke in [Stroke.cells([probe]), :cells([blank]), :enter, :backspace] {
    var after = copy room
    after.strike(typist, stroke) catch :edge { continue }
    from = if stroke is :backspace { cursor - 1 } else { cursor }
    for name in pupils {
      was = room.reader(name).place
      if name == typist or was.start == was.end or (was.start < cursor and from < was.end) {
        continue
      }

      expect waiting(after, name) > 0
    }
  }
}

// Tries correcting each word that's wholly on a pupil's display, which mustn't end their wait.
fn check_corrections(room: Classroom, braille: BrailleTable, line: Line, name: Str) {
  row = room.reader(name).place
  if waiting(room, name) == 0 { return }

  for word in line.words() {
    if word.start < row.start or word.end() > row.end { continue }
    var after = copy room
    correction = to_print(braille, word.cells.map(_ => probe))
    print_edits.apply(
      edit after,
      braille,
      :change(line.id, [to_print(braille, word.cells)], [correction]),
    )

    // A row that's filled again may take in what was waiting.
    if after.reader(name).place.end > row.end or after.reader(name).place.start != row.start {
      continue
    }

    expect waiting(after, name) > 0
  }
}

fn Lesson.run(edit self, braille: BrailleTable) {
  for _ in 0..10 {
    for _ in 0..8 { @press_key() }
    @edit_in_print(braille)
    for line in lines_of(@room.page) { check_line_edits(@room, braille, line) }
  }
}

test "a print edit elsewhere waits, and disturbs no pupil's places or sentence" (seed: u32) {
  braille = english()
  for index in 0..10 {
    var lesson = Lesson(seed, index)
    lesson.run(braille)
  }
}

test "a print edit that adds or removes words keeps a pupil's own spelling of the rest" (
  seed: u32,
) {
  braille = twin_table()
  expect translate.to_cells(braille, to_print(braille, [3, 5])) == [2, 4]
  for index in 0..10 {
    var lesson = Lesson(seed, index, has_twins: true)
    lesson.run(braille)
  }
}

test "edit after edit in print disturbs no pupil who has stopped at an empty display" (seed: u32) {
  braille = english()
  for index in 0..10 {
    var lesson = Lesson(seed, index, widest: 3)
    for _ in 0..lesson.draws.below(30) { lesson.press_key() }
    for _ in 0..100 {
      if lesson.room.rows().any(row => row.start == row.end) { break }
      lesson.press_key()
    }

    for _ in 0..6 { lesson.edit_in_print(braille) }
  }
}

test "a stroke elsewhere waits, and a correction on the display doesn't end the wait" (seed: u32) {
  braille = english()
  for index in 0..5 {
    var lesson = Lesson(seed, index)
    for _ in 0..80 {
      lesson.press_key()
      for name in pupils {
        expect has_only_real_notices(lesson.room, name)
        check_strokes(lesson.room, name)
        for line in lines_of(lesson.room.page) {
          check_corrections(lesson.room, braille, line, name)
        }
      }
    }
  }
}

// ## Writing on after a print edit

// Calls `check` for every line, at many moments of some lessons in which pupils erase a lot.
fn for_drawn_lines(seed: u32, check: fn(Classroom, Line)) {
  braille = english()
  for index in 0..5 {
    var lesson = Lesson(seed, index)
    for _ in 0..20 {
      for _ in 0..3 { lesson.press_key() }
      name = lesson.draws.pupil()
      for _ in 0..lesson.draws.below(3) {
        lesson.room.strike(name, :backspace) catch :edge {}
      }

      if lesson.draws.below(4) == 0 {
        rewrite = lesson.draw_rewrite()
        lesson.room = rewritten(lesson.room, braille, rewrite)
      }

      for line in lines_of(lesson.room.page) { check(lesson.room, line) }
    }
  }
}

fn rewritten(take room: Classroom, braille: BrailleTable, rewrite: Rewrite) -> Classroom {
  written = rewrite.words.map(word => to_print(braille, word))
  print_edit = PrintEdit.change(rewrite.line.id, rewrite.line.print(braille), written)
  print_edits.apply(edit room, braille, print_edit)
  room
}

// Words that no lesson gets as far as.
const remark: List<List<Cell>> = [[253], [254]]

// The remark is whole, and all of it comes after the pupil's cursor without touching that.
fn check_ahead_of_remark(room: Classroom, name: Str) {
  cursor = room.reader(name).place.cursor
  words = lines_of(room.page).flat_map(line => line.words())
  for cells in remark {
    expect words.any(word => word.cells == cells and word.start > cursor)
  }
}

test "whatever is restored on a line stays ahead of a later remark there, and apart from it" (
  seed: u32,
) {
  braille = english()
  for_drawn_lines(seed, (room, line) => {
    words = line.words().map(word => word.cells) + remark
    remarked = rewritten(room, braille, Rewrite { line, words })
    for name in pupils {
      run = room.runs.of(name) else continue
      if run.spot < line.start or run.spot > line.end() { continue }
      var after = copy remarked
      press_restore(edit after, name)
      check_ahead_of_remark(after, name)
    }
  })
}

// Each way to put up to two new words in place of one or two that are side by side.
fn replacements(line: Line) -> List<Rewrite> {
  words = line.words().map(word => word.cells)
  var rewrites = List<Rewrite>()
  for from in 0..words.size {
    for to in from + 1..=min(from + 2, words.size) {
      for count in 0..=remark.size {
        rewrites.push(Rewrite { line, words: words[..from] + remark[..count] + words[to..] })
      }
    }
  }

  rewrites
}

// Whether `position` is inside or at the end of a word that the edit replaces or removes.
fn Rewrite.takes_word_at(self, position: Size) -> Bool {
  @line.words().any(word => word.start < position <= word.end() and not @words.has(word.cells))
}

fn touches_next_word(room: Classroom, name: Str) -> Bool {
  room.page.is_raised(room.reader(name).place.cursor)
}

test "nothing that's typed or restored where print took a word away runs into the next" (
  seed: u32,
) {
  braille = english()
  for_drawn_lines(seed, (room, line) => {
    for rewrite in replacements(line) {
      edited = rewritten(room, braille, rewrite)
      for name in pupils {
        var after = copy edited
        was = room.reader(name)
        if rewrite.takes_word_at(was.place.cursor) { expect not touches_next_word(after, name) }
        if was.bookmark is some(row) and rewrite.takes_word_at(row.cursor) {
          press(edit after, name, :back)
          expect not touches_next_word(after, name)
        }

        if room.runs.of(name) is some(run) and rewrite.takes_word_at(run.spot) {
          press_restore(edit after, name)
          expect not touches_next_word(after, name)
        }
      }
    }
  })
}

test "a remark on a line of blanks goes after them all, and after whatever is typed among them" (
  seed: u32,
) {
  braille = english()
  for_drawn_lines(seed, (room, line) => {
    if line.cells.is_empty() or not line.words().is_empty() { return }

    remarked = rewritten(room, braille, Rewrite { line, words: remark })
    expect line_around(lines_of(remarked.page), line.start).cells.starts_with(line.cells)
    for name in pupils {
      was = room.reader(name).place
      if line.start <= was.cursor <= line.end() { expect remarked.reader(name).place == was }

      // The pupil may be anywhere by now, and come back to their indent.
      for cursor in line.start..=line.end() {
        var after = copy remarked
        press(edit after, name, :top)
        for _ in 1..cursor { press(edit after, name, :right) }
        after.strike(name, :cells([probe]))
        check_ahead_of_remark(after, name)
      }
    }
  })
}
