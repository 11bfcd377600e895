// What each pupil's latest run of `backspace` keys erased, and where it would go back.
import bytes { Bytes }
import ./cells { Cell }
import ./page { Mark, Page, Splice }

pub data Run {
  spot: Size,
  // In the order of the page. A line break is none, since its line's id doesn't come back.
  erased: List<Cell?>,
  // Whether the pupil has pressed no other key since, so that another `backspace` adds to it.
  is_open: Bool,
}

// Puts it all back at its spot.
pub fn Run.splice(self, page: Page) -> Splice {
  var marks = List<Mark>(), id = page.next_line_id()
  for erased in @erased {
    if erased is some(cell) {
      marks.push(:cell(cell))
    } else {
      marks.push(:new_line(id))
      id += 1
    }
  }

  Splice { from: @spot, to: @spot, marks, kind: :restoring }
}

pub type Runs { latest: Map<Text, Run> = Map() }

pub Runs is Bytes

pub fn Runs.new() -> Runs { Runs {} }

pub fn Runs.of(self, name: Str) -> read Run? { @latest.get(name) }

// The pupil's `backspace` has removed `mark`, which was at `spot`.
pub fn Runs.record(edit self, name: Str, spot: Size, mark: Mark) {
  var erased: List<Cell?> = [if mark is :cell(cell) { cell } else { none }]
  if @of(name) is some(run) and run.is_open { erased.extend(run.erased) }
  @latest[name] = Run { spot, erased, is_open: true }
}

pub fn Runs.close(edit self, name: Str) {
  if edit @latest.get(name) is some(run) { run.is_open = false }
}

pub fn Runs.forget(edit self, name: Str) { @latest.swap_remove(name) }

// Moves each spot, and forgets a run whose line print removes. `page` doesn't have the splice yet.
pub fn Runs.follow(edit self, page: Page, splice: Splice) {
  // The page's only line is just emptied, so that splice begins at a cell.
  if splice.kind is :line and page.is_line_end(splice.from) {
    @latest.retain((_, run) => not (splice.from < run.spot <= splice.to))
  }

  for _, edit run in @latest { run.spot = splice.carry(run.spot) }
}
