// Whose each line is. Owners guard against slips, since anyone with a token can sign in for print.
import bytes { Bytes }
import ./page { LineId, Page, Splice }

// A line that isn't listed is free.
pub type Owners { names: Map<LineId, Text> = Map() }

pub Owners is Bytes

pub fn Owners.new() -> Owners { Owners {} }

pub fn Owners.of(self, line: LineId) -> Str? { try @names.get(line) }

// With no `owner`, the lines are freed.
pub fn Owners.give(edit self, lines: [LineId], owner: Str?) {
  for line in lines {
    if owner is some(name) { @names[line] = name } else { @names.swap_remove(line) }
  }
}

// Forgets the lines that the splice removes. `page` doesn't have it yet.
pub fn Owners.follow(edit self, page: Page, splice: Splice) {
  for mark in page.marks[splice.from..splice.to] {
    if mark is :new_line(line) { @names.swap_remove(line) }
  }
}
