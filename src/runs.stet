// What each pupil's latest run of `backspace` keys erased, and where it would go back.
import bytes { Bytes }
import ./cells { Cell }
import ./page { Mark, Page, Splice }

pub data Run {
  spot: Size,
  // In the order of the page. A line break is none, since its line's id doesn't come back.
  erased: List<Cell?>,
  // Whether the pupil has pressed no other key since, so that another `backspace` adds to it.
  is_open: Bool,
}

// `marks` are just these cells and line breaks, in this order.
pub spec fn Run.is_of(self, marks: [Mark]) -> Bool {
  marks.size == @erased.size and every index, mark in marks { stands_for(@erased[index], mark) }
}

pub spec fn stands_for(erased: Cell?, mark: Mark) -> Bool {
  if erased is some(cell) { mark == :cell(cell) } else { mark is :new_line(_) }
}

// Puts it all back at its spot.
pub fn Run.splice(self, page: Page) -> Splice {
  claim result.from == result.to == @spot and result.kind is :restoring and @is_of(result.marks)

  var marks = List<Mark>(), id = page.next_line_id()
  for erased in @erased {
    if erased is some(cell) {
      marks.push(:cell(cell))
    } else {
      marks.push(:new_line(id))
      id += 1
    }
  }

  Splice { from: @spot, to: @spot, marks, kind: :restoring }
}

pub type Runs { latest: Map<Text, Run> = Map() }

pub Runs is Bytes

pub fn Runs.new() -> Runs { Runs {} }

pub fn Runs.of(self, name: Str) -> read Run? { @latest.get(name) }

pub fn Runs.spots(self) -> List<Size> { @latest.map((_, run) => run.spot) }

// The pupil has the run that they had, wherever its spot now is, or else still has none.
pub spec fn Runs.keep(self, before: Runs, name: Str) -> Bool {
  was = before.of(name) else return @of(name) is none
  @of(name) is some(run) and run.erased == was.erased and run.is_open == was.is_open
}

pub spec fn Runs.keep_others(self, before: Runs, name: Str) -> Bool {
  every other: Text { other == name or @keep(before, other) }
}

// As for `keep`, but no `backspace` will add to it.
pub spec fn Runs.have_closed(self, before: Runs, name: Str) -> Bool {
  was = before.of(name) else return @of(name) is none
  @of(name) is some(run) and run.erased == was.erased and not run.is_open
}

// The pupil's run is forgotten if its spot was in `start..=end`, and is otherwise kept.
pub spec fn Runs.have_lost_between(self, before: Runs, start: Int, end: Int, name: Str) -> Bool {
  if before.of(name) is some(was) and start <= was.spot <= end { return @of(name) is none }
  @keep(before, name)
}

// The pupil's run is kept. Its spot stays by the marks that are kept, and ahead of an insertion.
// This mustn't call `Splice.carry`, which it checks.
pub spec fn Runs.have_followed(self, before: Runs, splice: Splice, name: Str) -> Bool {
  was = before.of(name) else return @of(name) is none
  @keep(before, name)
    and @of(name) is some(run)
    and if splice.from < was.spot <= splice.to {
      run.spot == splice.from + splice.marks.size
    } else if was.spot <= splice.from {
      run.spot == was.spot
    } else {
      splice.moves(was.spot, run.spot)
    }
}

// The pupil's `backspace` has removed `mark`, which was at `spot`.
pub fn Runs.record(edit self, name: Str, spot: Size, mark: Mark) {
  var erased: List<Cell?> = [if mark is :cell(cell) { cell } else { none }]
  if @of(name) is some(run) and run.is_open { erased.extend(run.erased) }
  @latest[name] = Run { spot, erased, is_open: true }
}

pub fn Runs.close(edit self, name: Str) {
  if edit @latest.get(name) is some(run) { run.is_open = false }
}

pub fn Runs.forget(edit self, name: Str) { @latest.swap_remove(name) }

pub fn Runs.forget_between(edit self, start: Size, end: Size) {
  claim every name: Text { @have_lost_between(old self, start, end, name) }

  @latest.retain((_, run) => not (start <= run.spot <= end))
}

pub fn Runs.follow(edit self, splice: Splice) {
  claim every name: Text { @have_followed(old self, splice, name) }

  for _, edit run in @latest { run.spot = splice.carry(run.spot) }
}
