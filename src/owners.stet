// Whose each line is. Owners guard against slips, since anyone with a token can sign in for print.
import bytes { Bytes }
import ./notices { Notice }
import ./page { LineId, Page, Splice }
import ./reader { Stroke }
import ./territory { Territory, Zone }

// A line that isn't listed is free.
pub type Owners { names: Map<LineId, Text> = Map() }

pub Owners is Bytes

pub fn Owners.new() -> Owners { Owners {} }

pub fn Owners.of(self, line: LineId) -> Str? { try @names.get(line) }

// Each owner's lines, found in one pass, since every splice needs them for every reader.
pub fn Owners.territories(self, page: Page) -> Map<Text, Territory> {
  claim every _, own in result { own.has_whole_lines(page) }
  claim every name: Text, id: LineId, start: Size, position: Size {
    if page.has_line(id, start, position) {
      (result.get(name) is some(own) and own.holds(position)) == (@of(id) == name)
    }
  }

  var territories = Map<Text, Territory>(), from = 0
  if @names.is_empty() { return territories }

  for to in 1..page.marks.size + 1 {
    invariant from < to and page.is_line_end(from)
    invariant every position in from + 1..to { page.marks.get(position) is some(:cell(_)) }
    invariant every _, own in territories { own.ends_by(from) and own.has_whole_lines(page) }
    invariant every name: Text, id: LineId, start: Size, position: Size {
      if page.has_line(id, start, position) and position <= from {
        (territories.get(name) is some(own) and own.holds(position)) == (@of(id) == name)
      }
    }

    if not page.is_line_end(to) { continue }
    if page.marks[from] is :new_line(line) and @names.get(line) is some(name) {
      territories.get_or_insert(name, Territory()).add_line(Zone { from, to })
    }

    from = to
  }

  territories
}

// With no `owner`, the lines are freed.
pub fn Owners.give(edit self, lines: [LineId], owner: Str?) {
  claim every line: LineId {
    @of(line) == if lines.has(line) { owner } else { (old self).of(line) }
  }

  for line in lines {
    if owner is some(name) { @names[line] = name } else { @names.swap_remove(line) }
  }
}

pub fn Owners.allow(self, page: Page, name: Str, cursor: Size, stroke: Stroke) -> Bool {
  owner = @of(page.line_at(cursor))
  may_write = owner is none or owner == name
  match stroke {
    :cells(_) => may_write
    :enter => may_write or page.is_line_end(cursor)
    :backspace => may_write and (cursor <= 1 or @of(page.line_at(cursor - 1)) == owner)
  }
}

// The line that `enter` is about to begin is its typist's, unless the cursor's line is free.
pub fn Owners.begin_line(edit self, page: Page, name: Str, cursor: Size) {
  require @of(page.next_line_id()) is none

  if @of(page.line_at(cursor)) is not none { @names[page.next_line_id()] = name }
}

// A run's line may have been given away since. Then only line breaks at its very end leave its
// owner's cells as they are.
pub fn Owners.allow_restoring(self, page: Page, name: Str, splice: Splice) -> Bool {
  owner = @of(page.line_at(splice.from))
  owner is none
    or owner == name
    or (page.is_line_end(splice.from) and splice.marks.all(mark => mark is :new_line(_)))
}

// The lines that `restore` is about to begin have the owner of the one that they're split from.
pub fn Owners.split_line(edit self, page: Page, splice: Splice) {
  require @have_lines_of(splice, none)

  claim every line: LineId {
    source = if splice.marks.has(:new_line(line)) { page.line_at(splice.from) } else { line }
    @of(line) == (old self).of(source)
  }

  owner: Text = @of(page.line_at(splice.from)) else return
  for mark in splice.marks {
    if mark is :new_line(line) { @names[line] = owner }
  }
}

// The splice only inserts, and each line that it begins has the owner of the one that it splits.
pub fn Owners.have_split_line(self, page: Page, splice: Splice) -> Bool {
  0 < splice.from == splice.to and @have_lines_of(splice, @of(page.line_at(splice.from)))
}

// Such a splice is wholly on a reader's own lines, or wholly on others.
pub proof fn split_line_is_unmixed(owners: Owners, before: Page, page: Page, splice: Splice) {
  require page.results_from(before, splice) and owners.have_split_line(before, splice)

  claim every _, own in owners.territories(page) { Notice.of(splice).is_unmixed(own) }

  prove every position in splice.from + 1..splice.end() + 1 {
    page.has_line(page.line_at(position), page.line_start(position), position)
      and owners.of(page.line_at(position)) == owners.of(before.line_at(splice.from))
  }
}

// Whether each line that the splice begins is `owner`'s, or with none is free.
fn Owners.have_lines_of(self, splice: Splice, owner: Str?) -> Bool {
  not splice.marks.any(mark => mark is :new_line(line) and @of(line) != owner)
}

// Forgets the lines that the splice removes. `page` doesn't have it yet.
pub fn Owners.follow(edit self, page: Page, splice: Splice) {
  claim every line: LineId {
    @of(line) == (old self).of(line) or page.marks[splice.from..splice.to].has(:new_line(line))
  }

  for mark in page.marks[splice.from..splice.to] {
    if mark is :new_line(line) { @names.swap_remove(line) }
  }
}
