// Where one reader's own lines are on the page, as it is now.
import ./page { Page }

// Lines that follow one another. Their marks are `from..to`, so position `from` is the end of the
// line above them.
pub data Zone { from: Size, to: Size }

pub fn Zone.has(self, position: Size) -> Bool { @from < position <= @to }

pub type Territory { zones: List<Zone> = [] }
  claim every zone in @zones { zone.from < zone.to }
  claim every later in 0..@zones.size {
    every earlier in 0..later { @zones[earlier].to < @zones[later].from }
  }

pub fn Territory.new() -> Territory { Territory {} }

pub spec fn Territory.holds(self, position: Int) -> Bool {
  any zone in @zones { zone.from < position <= zone.to }
}

pub spec fn Territory.ends_by(self, position: Size) -> Bool {
  every zone in @zones { zone.to <= position }
}

pub spec fn Territory.has_whole_lines(self, page: Page) -> Bool {
  every zone in @zones { page.is_line_end(zone.from) and page.is_line_end(zone.to) }
}

// Lines are added in the order of the page.
pub fn Territory.add_line(edit self, line: Zone) {
  proved require @ends_by(line.from) and line.from < line.to

  claim @ends_by(line.to)
  claim every position: Int {
    @holds(position) == ((old self).holds(position) or line.from < position <= line.to)
  }

  if edit @zones.last() is some(last) and last.to == line.from {
    last.to = line.to
  } else {
    @zones.push(line)
  }
}

pub fn Territory.has(self, position: Size) -> Bool {
  claim result == @holds(position)

  next = @zones.partition_point(zone => zone.to < position)
  @zones.get(next) is some(zone) and zone.has(position)
}

pub fn Territory.is_empty(self) -> Bool { @zones.is_empty() }

// The lines around `position` that are all the reader's, or else none of them.
pub fn Territory.zone_at(self, position: Size) -> Zone {
  claim (position == 0 or result.from < position) and position <= result.to
  claim every other: Int {
    if result.from < other <= result.to { @holds(other) == @holds(position) }
  }

  next = @zones.partition_point(zone => zone.to < position)
  if @zones.get(next) is some(zone) and zone.has(position) { return zone }
  Zone { from: @zones.get(next - 1)?.to else 0, to: @zones.get(next)?.from else Size.largest() }
}

// The end of the reader's next line below the cursor's, or else of their first.
pub fn Territory.next_line_end(self, page: Page, cursor: Size) -> Size? {
  var first: Size? = none
  for end in 1..page.marks.size + 1 {
    if not page.is_line_end(end) or not @has(end) { continue }
    if page.line_start(end) > cursor { return end }
    if first is none { first = end }
  }

  first
}
