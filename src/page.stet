// The page. Only its cells are stored. The print is read from them, so the two can't drift apart.
import bytes { Bytes }
import ./cells { blank, Cell }
import ./refusal { Refusal }

// About twenty sheets of braille. Every edit saves the whole page, so it has to stay small.
pub const max_page_size = 20_000

// A line keeps its id while other lines come and go, and no id is used twice.
pub type LineId = Int

pub type Mark = cell(Cell) | new_line(LineId)

// What a splice does, which decides whether an empty row beside it takes it in.
pub type SpliceKind =
  | typing     // A pupil's stroke, or the `add` that fills an empty page.
  | restoring  // A part of what a pupil restores, which others take as typing.
  | words      // A print edit changes the words of a line.
  | line       // A print edit adds or removes a line.

// Every edit is a splice, which puts `marks` in place of the page's marks in `from..to`.
pub data Splice {
  from: Size,
  to: Size,
  marks: List<Mark>,
  kind: SpliceKind,
  // How many blanks an added word was moved past, to keep it off a row that ends in them.
  // `Place.is_spared_by` says when it stays off a row that begins in them too.
  skipped: Size = 0,
} where from <= to

// Where the new marks end, once they're in.
pub fn Splice.end(self) -> Size { @from + @marks.size }

// How many more marks the page has afterward.
pub fn Splice.growth(self) -> Int { @end() - @to }

// Whether it takes marks away, and puts none in their place.
pub fn Splice.is_removal(self) -> Bool { @from < @to and @marks.is_empty() }

// Only its first mark may begin a line, so all that it writes has one owner.
pub fn Splice.is_of_one_line(self) -> Bool {
  every index in 1..@marks.size { @marks[index] is :cell(_) }
}

// Puts in `start..end` of an insertion's marks, once those ahead of them are in.
pub fn Splice.part(self, start: Size, end: Size) -> Splice {
  Splice { from: @from + start, to: @from + start, marks: @marks[start..end], kind: @kind }
}

pub spec fn are_of_words(splices: [Splice]) -> Bool {
  every splice in splices { splice.kind is :words }
}

// The splice keeps the mark at `position`, which ends up at `moved`.
pub spec fn Splice.moves(self, position: Int, moved: Int) -> Bool {
  (position < @from and moved == position)
    or (position >= @to and moved == position - (@to - @from) + @marks.size)
}

// The gap at `position` isn't among the replaced marks, and ends up at `moved`. That's never ahead
// of the first line's start. `pushes` says whether an insertion in that very gap goes ahead of it.
pub spec fn Splice.moves_gap(self, position: Int, moved: Int, pushes: Bool) -> Bool {
  if pushes and @from == position == @to { return moved == max(position + @marks.size, 1) }
  if position <= @from { return moved == max(position, 1) }
  position >= @to and moved == max(position - (@to - @from) + @marks.size, 1)
}

// Where a position is afterward. One that was among the replaced marks ends up after the new ones.
// Unless `pushes`, it stays ahead of an insertion, so the cells of two pupils who type at one spot
// don't alternate.
pub fn Splice.carry(self, position: Size, pushes: Bool = false) -> Size {
  if pushes and @from == position == @to { return @end() }
  if position <= @from { position } else { @end() + max(position - @to, 0) }
}

// Each line is a `new_line` and then its cells. A position is a gap between marks, so the first
// line's cells begin at position 1.
pub type Page { pub readonly marks: List<Mark> = [:new_line(1)], last_line_id: LineId = 1 }
  where marks.size >= 1 and marks[0] is :new_line(_)

pub Page is Bytes

pub fn Page.new() -> Page { Page {} }

// The page always has a line, so an empty page has one with no cells.
pub fn Page.is_empty(self) -> Bool {
  claim result == (@marks is [:new_line(_)])

  @marks.size == 1
}

// The splice's marks went in exactly as given, and all those outside it were kept.
pub spec fn Page.results_from(self, before: Page, splice: Splice) -> Bool {
  splice.to <= before.marks.size
    and @marks == before.marks[..splice.from] + splice.marks + before.marks[splice.to..]
}

// Just the line whose cells were `start..end` has gone, or else it was the only one and is now
// empty.
pub spec fn Page.has_lost_line(self, before: Page, start: Size, end: Size) -> Bool {
  if start == 1 and end == before.marks.size { return @marks == before.marks[..1] }
  1 <= start <= end <= before.marks.size
    and @marks == before.marks[..start - 1] + before.marks[end..]
}

// An edit is judged as a whole, since one of its splices may make room for another.
pub fn Page.check_room(self, splices: [Splice]) {
  if @marks.size + splices.sum(splice => splice.growth()) > max_page_size { fail Refusal.page_full }
}

pub fn Page.apply(edit self, splice: Splice) {
  require splice.to <= @marks.size

  claim @results_from(old self, splice)

  @marks = @marks[..splice.from] + splice.marks + @marks[splice.to..]
  @last_line_id += splice.marks.count(mark => mark is :new_line(_))
}

// The id of a line, and the mark that begins it, if the next splice adds one.
pub fn Page.next_line_id(self) -> LineId { @last_line_id + 1 }
pub fn Page.next_new_line(self) -> Mark { :new_line(@next_line_id()) }

pub fn Page.line_ids(self) -> Set<LineId> {
  claim every id: LineId { result.has(id) == @marks.has(:new_line(id)) }

  var ids = Set<LineId>()
  for mark in @marks {
    if mark is :new_line(id) { ids.add(id) }
  }

  ids
}

pub fn to_marks(cells: [Cell]) -> List<Mark> { cells.map(cell => Mark.cell(cell)) }

// The stretch is on the page, and has no line break.
pub spec fn Page.has_one_line_at(self, from: Size, to: Size) -> Bool {
  from <= to <= @marks.size and every position in from..to { @marks[position] is :cell(_) }
}

// The cells of line `id` begin at `start`, and reach at least as far as `position`.
pub spec fn Page.has_line(self, id: LineId, start: Size, position: Size) -> Bool {
  @marks.get(start - 1) == :new_line(id) and @has_one_line_at(start, position)
}

pub fn Page.cells(self, from: Size, to: Size) -> List<Cell> {
  proved require @has_one_line_at(from, to)

  claim never panics
  claim result.size == to - from
  claim every index, cell in result { @marks[from + index] == :cell(cell) }

  @marks[from..to].map(mark => {
    :cell(cell) = mark else panic("the stretch is within one line")
    cell
  })
}

pub fn Page.is_blank(self, position: Size) -> Bool { @marks.get(position) == :cell(blank) }

// Whether there's a cell at `position` that has a dot.
pub fn Page.is_raised(self, position: Size) -> Bool {
  @marks.get(position) is some(:cell(cell)) and cell != blank
}

pub fn Page.is_line_end(self, position: Size) -> Bool { @marks.get(position) is not some(:cell(_)) }

// Where the cells of the line around `position` begin.
pub fn Page.line_start(self, position: Size) -> Size {
  claim result >= 1 and @has_one_line_at(result, position) and @marks[result - 1] is :new_line(_)

  found = @marks[..position].find_last_where(mark => mark is :new_line(_))
    else panic("the page begins with a line")
  found + 1
}

pub fn Page.line_at(self, position: Size) -> LineId {
  claim every id: LineId, start: Size {
    if @has_line(id, start, position) { result == id }
  }

  :new_line(id) = @marks[@line_start(position) - 1] else panic("a line begins with its id")
  id
}
