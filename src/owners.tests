// Draws lessons on a shared worksheet, and checks each step against a plain list of who has which
// line. Nothing here asks a Territory.
import ./braille_table { BrailleTable }
import ./cells { blank, Cell }
import ./classroom { Classroom }
import ./draws { Draws, pupils }
import ./helpers { english, line_around, press, type_text }
import ./lines { Line, lines_of }
import ./print_edits { PrintEdit }
import ./translate { to_print }

// The cells above this one are drawn, so none of them is written twice.
const last_plain_cell: Cell = 128

type Worksheet {
  room: Classroom = Classroom.new(),
  draws: Draws,
  owners: Map<LineId, Text> = Map(),
  // The cells that each pupil has had on their display.
  felt: Set<(Text, Cell)> = Set(),
}

fn Worksheet.is_theirs(self, name: Str, line: Line) -> Bool { @owners.get(line.id) == name }

fn Worksheet.cursor_line(self, name: Str) -> Line {
  line_around(lines_of(@room.page), @room.reader(name).place.cursor)
}

fn Worksheet.yours(self, name: Str) -> Size {
  @room.reader(name).own_notice_count(@room.page, @room.territory(name))
}

fn Worksheet.strike(edit self, name: Str, stroke: Stroke) {
  before = lines_of(@room.page)
  was = copy @room.reader(name)
  cursor = was.place.cursor
  line = line_around(before, cursor)
  is_free = not @owners.has(line.id)

  var is_allowed = is_free or @is_theirs(name, line) or (stroke is :enter and cursor == line.end())
  if stroke is :backspace and cursor == line.start and cursor > 1 {
    above = line_around(before, cursor - 1)
    is_allowed = (is_free and not @owners.has(above.id))
      or (@is_theirs(name, line) and @is_theirs(name, above))
  }

  if not is_allowed {
    expect @room.strike(name, stroke) fails :not_yours
    return
  }

  has_own_news = was.notices.waiting.any(notice => {
    @is_theirs(name, line_around(before, notice.to)) or notice.removals.has(cursor)
  })

  @room.strike(name, stroke) catch :edge { return }
  if stroke is :enter and not is_free { @owners[@cursor_line(name).id] = name }
  if not has_own_news { expect @yours(name) == 0 }

  after = lines_of(@room.page)
  for other in before.filter(other => @owners.has(other.id) and not @is_theirs(name, other)) {
    expect after.any(kept => kept.id == other.id and kept.cells == other.cells)
  }
}

fn Worksheet.press_mine(edit self, name: Str) {
  own = lines_of(@room.page).filter(line => @is_theirs(name, line))
  if own.is_empty() {
    expect press(edit @room, name, :mine) fails :none_yours
    return
  }

  start = @cursor_line(name).start
  press(edit @room, name, :mine)
  next = own.first_where(line => line.start > start) else own[0]
  expect @room.reader(name).place.cursor == next.end()
}

// The marks that notices cover, and the removals that they have, in the order of their turns.
fn Worksheet.news(self, name: Str) -> (List<Int>, List<Size>) {
  var marks = List<Int>()
  waiting = @room.reader(name).notices.waiting
  for notice in waiting {
    for position in notice.from..notice.to { marks.push(position) }
  }

  (marks, waiting.flat_map(notice => notice.removals))
}

fn Worksheet.give(edit self, lines: [LineId], owner: Str?) {
  before = copy self
  @room.give(lines, owner, pupils)
  for line in lines {
    if owner is some(name) { @owners[line] = name } else { @owners.swap_remove(line) }
  }

  expect @room.page.marks == before.room.page.marks and @room.rows() == before.room.rows()
  for name in pupils { expect @news(name) == before.news(name) }
}

fn Worksheet.take_step(edit self, braille: BrailleTable) {
  name = @draws.pupil()
  line = @draws.line(@room.page)
  other = @draws.line(@room.page)
  cell = @draws.new_cell()
  word = to_print(braille, [cell])
  words = line.print(braille)

  var print_edit: PrintEdit? = none
  match @draws.below(24) {
    0..=2 => @strike(name, :enter)
    3..=5 => @strike(name, :backspace)
    6 => @strike(name, :cells([blank]))
    7 | 8 => {
      @felt.add((name, cell))
      @strike(name, :cells([cell]))
    }
    9 | 10 => @press_mine(name)
    11..=14 => press(edit @room, name, @draws.move()) catch _ {}
    15 | 16 => @give([line.id], name)
    17 => @give([line.id, other.id], if @draws.below(2) == 0 { name } else { none })
    18 => print_edit = :add([word])
    19 => print_edit = :insert(line.id, [word].first_items(@draws.below(2)))
    20 => print_edit = :remove(line.id, words)
    21 => print_edit = :change(line.id, [], [word])
    else => {
      var new_words = words
      at = @draws.between(0, words.size)
      new_words.remove_range(at, min(at + @draws.below(3), words.size))
      if @draws.below(2) == 0 { new_words.insert(at, word) }
      print_edit = :change(line.id, words, new_words)
    }
  }

  if print_edit is some(drawn) { print_edits.apply(edit @room, braille, drawn) }
}

// No notice is partly on the pupil's lines, and a new cell there that they haven't felt is counted.
fn Worksheet.check_notices(edit self, name: Str) {
  lines = lines_of(@room.page)
  for notice in @room.reader(name).notices.waiting {
    is_theirs = @is_theirs(name, line_around(lines, notice.focus(@room.page)))
    expect notice.from < notice.to or not notice.removals.is_empty()
    for removal in notice.removals {
      expect @is_theirs(name, line_around(lines, removal)) == is_theirs
    }

    for mark in notice.from..notice.to {
      expect @is_theirs(name, line_around(lines, mark + 1)) == is_theirs
    }
  }

  for cell in @room.reader(name).place.cells(@room.page) { @felt.add((name, cell)) }
  if @has_unfelt_cell(name) { expect @yours(name) > 0 }
}

fn Worksheet.has_unfelt_cell(self, name: Str) -> Bool {
  lines_of(@room.page).any(line => {
    @is_theirs(name, line)
      and line.cells.any(cell => cell > last_plain_cell and not @felt.has((name, cell)))
  })
}

// Visits go to the pupil's own lines for just as long as `yours` says, and show all that's new.
fn Worksheet.check_visits(take self, name: Str) {
  for _ in 0..1_000 {
    yours = @yours(name)
    press(edit @room, name, :visit) catch :no_notices { break }
    expect @is_theirs(name, @cursor_line(name)) == (yours > 0)
    for cell in @room.reader(name).place.cells(@room.page) { @felt.add((name, cell)) }
    if yours == 0 { break }
  }

  expect @yours(name) == 0 and not @has_unfelt_cell(name)
}

fn Worksheet.run(edit self, braille: BrailleTable) {
  for _ in 0..100 {
    @take_step(braille)
    for line in lines_of(@room.page) { expect @room.owners.of(line.id) == @owners.get(line.id) }
    for name in pupils {
      @check_notices(name)
      (copy self).check_visits(name)
    }
  }
}

test "on any worksheet, pupils keep their lines and are taken first to changes there" (seed: u32) {
  braille = english()
  for index in 0..5 {
    var sheet = Worksheet { draws: Draws(seed, index, last_plain_cell) }
    sheet.draws.sign_in(edit sheet.room, pupils)
    sheet.run(braille)
  }
}

test "the same holds when pupils begin with as many notices as they may have" (seed: u32) {
  var sheet = Worksheet { draws: Draws(seed, 0, last_plain_cell) }
  sheet.room.join("dee", 8)
  type_text(edit sheet.room, "dee", "{"a".repeat(25)}\n".repeat(8))
  sheet.draws.sign_in(edit sheet.room, pupils, narrowest: 4)
  for _ in 0..100 {
    type_text(edit sheet.room, "dee", " ")
    for _ in 0..3 { press(edit sheet.room, "dee", :left) }
  }

  expect sheet.room.reader("ann").notices.waiting.size == 100
  sheet.run(english())
}
