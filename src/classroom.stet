// The page and its braille readers. Every edit goes through `apply`, which keeps each one's place.
// promises.stet spells out the promises that the claims here name.
part promises

import bytes { Bytes }
import ./lines { Line }
import ./notices { Notice }
import ./owners { Owners }
import ./page { LineId, Page, Splice }
import ./place { Place, Width }
import ./reader { Author, Move, Reader, Stroke }
import ./refusal { Refusal }
import ./runs { Run, Runs }
import ./sent_row { Redraws }
import ./territory { Territory }

// A reader is kept while they're away, so that they come back to the same words.
pub type Classroom {
  pub readonly page: Page = Page.new(),
  readers: Map<Text, Reader> = Map(),
  pub readonly owners: Owners = Owners.new(),
  pub readonly runs: Runs = Runs.new(),
}
  claim every _, reader in @readers { reader.is_within(@page) }

pub Classroom is Bytes

pub fn Classroom.new() -> Classroom { Classroom {} }

pub fn Classroom.join(edit self, name: Str, width: Width) {
  claim if (old self).has_unmixed_notices() { @has_unmixed_notices() }

  // Signing in again keeps a reader's cursor and notices. On the same display it changes nothing.
  claim identical(@page, old @page) and identical(@owners, old @owners)
  claim identical(@runs, old @runs)
  claim every other, was in old @readers {
    @readers.get(other) is some(reader)
      and identical(reader.notices, was.notices)
      and reader.place.cursor == was.place.cursor
      and reader.bookmark?.cursor == was.bookmark?.cursor
      and ((other == name and width != was.width) or identical(reader, was))
  }

  claim @readers.get(name)?.width == width

  @readers.get_or_insert(name, Reader(@page, width)).set_width(@page, width)
}

pub fn Classroom.reader(self, name: Str) -> read Reader { joined(@readers, name) }

fn joined(readers: Map<Text, Reader>, name: Str) -> edit Reader {
  readers.get(name) else panic("the reader has joined")
}

pub fn Classroom.territory(self, name: Str) -> Territory {
  claim every id: LineId, start: Size, position: Size {
    if @page.has_line(id, start, position) { result.holds(position) == (@owners.of(id) == name) }
  }

  @owners.territories(@page).get(name) else Territory()
}

// The row on each reader's display, and each one that a reader can go back to.
pub fn Classroom.rows(self) -> List<Place> {
  @readers.map((_, reader) => reader.place) + @readers.filter_map((_, reader) => reader.bookmark)
}

// `missed` is how many redraws of the reader's row hadn't been sent when their key was taken up.
pub fn Classroom.move(edit self, name: Str, move: Move, missed: Redraws) {
  // Reading changes neither the page, nor an owner, nor anyone else's display.
  claim identical(@page, old @page) and identical(@owners, old @owners)
  claim every other: Text {
    other == name or @readers.get(other) == (old @readers).get(other)
  }

  claim if (old @readers).get(name) is some(was) {
    @readers.get(name) is some(reader)
      and reader.still_waits_after_move(@page, move, was)
      and reader.keeps_unsent(@page, move, was, missed)
      and (fails or reader.has_made(@page, move, was))
  }

  claim if (old @readers).get(name) is some(was) {
    (move is not :next or succeeds == (was.place.end < @page.marks.size))
      and (move is not :back or succeeds == (was.bookmark is not none))
  }

  // While a change on the reader's own lines is waiting, a visit goes to one of those lines.
  claim if (old self).has_unmixed_notices() { @has_unmixed_notices() }
  claim if move is :visit
      and (old self).has_unmixed_notices()
      and (old @readers).get(name) is some(was) {
    if was.notices.have_own_news(@page, @territory(name), was.place) {
      succeeds
        and @readers.get(name) is some(reader)
        and @owners.of(@page.line_at(reader.place.cursor)) == name
    }
  }

  // A move ends the reader's run, unless it's refused.
  claim if fails { identical(@runs, old @runs) } else { @runs.have_closed(old @runs, name) }
  claim @runs.keep_others(old @runs, name)
  claim every pupil: Text { @runs.of(pupil)?.spot == (old @runs).of(pupil)?.spot }

  own = @territory(name)
  joined(edit @readers, name).move(@page, own, move, missed)
  @runs.close(name)
}

// It takes no `missed`, since a stroke reads only the row that it ends on, which is sent with its
// reply.
pub fn Classroom.strike(edit self, name: Str, stroke: Stroke) {
  claim if fails { identical(self, old self) } else { @has_unmixed_notices() }
  claim if (old self).cursor_of(name) is some(cursor) {
    succeeds == (old self).can_strike(name, cursor, stroke)
  }

  claim if succeeds { @has_made_stroke(old self, name, stroke) }
  claim @keeps_others_lines(old self, name, (old self).cursor_of(name))
  claim if succeeds and stroke is :enter { @gives_typist_new_line(old self, name) }
  claim if succeeds and stroke is :backspace { @has_added_to_run(old self, name) }
  claim if succeeds and stroke is not :backspace { @runs.have_closed(old @runs, name) }
  claim @runs.keep_others(old @runs, name)

  at = @reader(name).place.cursor
  if not @owners.allow(@page, name, at, stroke) { fail Refusal.not_yours }
  splice = @reader(name).splice_for(@page, stroke)
  @page.check_room([splice])

  if stroke is :enter { @owners.begin_line(@page, name, at) }
  before_cursor = @page.marks[at - 1]
  @apply(splice, name)
  if stroke is :backspace { @runs.record(name, at - 1, before_cursor) } else { @runs.close(name) }
}

// Puts back what the pupil's latest run of `backspace` keys erased. `missed` is as for `move`.
pub fn Classroom.restore(edit self, name: Str, missed: Redraws) {
  claim if fails { identical(self, old self) }
  claim if (old self).has_unmixed_notices() { @has_unmixed_notices() }
  claim succeeds == ((old @runs).of(name) is some(run) and (old self).can_restore(name, run))
  claim if succeeds and (old @runs).of(name) is some(run) { @has_put_back(old self, name, run) }
  claim if succeeds and (old @runs).of(name) is some(run) { @keeps_split_line_owner(old self, run) }
  claim @keeps_others_lines(old self, name, (old @runs).of(name)?.spot)

  // It comes back only once, and everyone else can still restore theirs.
  claim if succeeds { @runs.of(name) is none }
  claim @runs.keep_others(old @runs, name)

  run = @runs.of(name) else fail Refusal.nothing_erased
  splice = run.splice(@page)
  if not @owners.allow_restoring(@page, name, splice) { fail Refusal.not_yours }
  @page.check_room([splice])

  @runs.forget(name)
  @owners.split_line(@page, splice)
  joined(edit @readers, name).go_to_spot(@page, splice.from, missed)
  @apply_as_typed(splice, name)
  own = @territory(name)
  joined(edit @readers, name).finish_writing(@page, own)
}

// Cuts an insertion on both sides of its first line break, so that rows follow it as they would the
// strokes that type it. The rest is off every row, so it goes in whole, however many lines it has.
fn Classroom.apply_as_typed(edit self, splice: Splice, typist: Str) {
  proved require splice.from == splice.to

  claim @page.results_from(old @page, splice) and @has_unmixed_notices()
  claim every line: LineId { @owners.of(line) == (old @owners).of(line) }
  claim every name: Text { @runs.keep(old @runs, name) }
  claim if (old @readers).has(typist) { @readers.get(typist)?.place.cursor == splice.end() }

  size = splice.marks.size
  first_break = splice.marks.find_where(mark => mark is :new_line(_)) else {
    @apply(splice, typist)
    return
  }

  if first_break > 0 { @apply(splice.part(0, first_break), typist) }
  @apply(splice.part(first_break, first_break + 1), typist)
  if first_break + 1 < size { @apply(splice.part(first_break + 1, size), typist) }
}

// Gives the lines to `owner`, who has to be one of `people`, or with none frees them.
pub fn Classroom.give(edit self, lines: [LineId], owner: Str?, people: [Text]) {
  claim succeeds
    == ((every line in lines { @page.marks.has(:new_line(line)) })
      and if owner is some(name) { people.has(name) })
  claim if fails { identical(self, old self) } else { @has_unmixed_notices() }
  claim every line: LineId {
    @owners.of(line) == if succeeds and lines.has(line) { owner } else { (old @owners).of(line) }
  }

  // No cell changes, nobody is moved, and just the same changes are waiting.
  claim identical(@page, old @page) and identical(@runs, old @runs)
  claim every name, was in old @readers {
    @readers.get(name) is some(reader)
      and reader.place == was.place
      and reader.bookmark == was.bookmark
      and reader.notices.have_same_changes(was.notices)
  }

  on_page = @page.line_ids()
  if not lines.all(line => on_page.has(line)) { fail Refusal.no_line }
  if owner is some(name) and not people.has(name) { fail Refusal.no_person }

  @owners.give(lines, owner)
  territories = @owners.territories(@page)
  for name, edit reader in @readers {
    invariant every done, followed in @readers {
      if not _rest.has(done) and territories.get(done) is some(own) {
        followed.notices.are_unmixed(own)
      }
    }

    reader.separate_notices(territories.get(name) else Territory())
  }
}

// The splices are those of one print edit. They're in the order of the page, and don't overlap.
// Only `remove_line` takes a line away.
pub fn Classroom.rewrite(edit self, splices: [Splice]) {
  // It's refused only if the page would end up too large, and then nothing has changed.
  spec new_size = (old @page).marks.size + splices.sum(splice => splice.growth())
  claim succeeds == (new_size <= 20_000)
  claim if succeeds { @page.marks.size == new_size } else { identical(self, old self) }

  claim if (old self).has_unmixed_notices() { @has_unmixed_notices() }

  // No change of words fills an empty row, and nor does a new line.
  spec only_changes_words_or_adds_lines = every splice in splices {
    splice.kind is :words or (splice.kind is :line and splice.from == splice.to)
  }

  claim if only_changes_words_or_adds_lines { @keeps_empty_rows(old self) }

  // It makes no run, changes none and forgets none.
  claim every name: Text { @runs.keep(old @runs, name) }

  @page.check_room(splices)

  // Going backward leaves the positions in the earlier splices valid.
  for splice in reverse splices { @apply(splice, none) }
}

// The page always has a line, so its only one is just emptied. The line's runs go either way.
pub fn Classroom.remove_line(edit self, line: Line) {
  claim @page.has_lost_line(old @page, line.start, line.end())
  claim every name: Text {
    @runs.have_lost_between(old @runs, line.start, line.end(), name)
  }

  claim if (old self).has_unmixed_notices() { @has_unmixed_notices() }

  @runs.forget_between(line.start, line.end())

  is_only_line = line.start == 1 and line.end() == @page.marks.size
  from = if is_only_line { line.start } else { line.start - 1 }
  if from < line.end() {
    @apply(Splice { from, to: line.end(), marks: [], kind: :line }, none)
  }
}

// `typist` is the reader who made the edit, or none if it was made in print.
fn Classroom.apply(edit self, splice: Splice, typist: Str?) {
  // All that it writes has one owner.
  require splice.is_of_one_line() or @owners.have_split_line(@page, splice)

  claim @page.results_from(old @page, splice) and @has_unmixed_notices()
  claim every line: LineId {
    @owners.of(line) == (old @owners).of(line)
      or (old @page).marks[splice.from..splice.to].has(:new_line(line))
  }

  claim every name: Text { @runs.have_followed(old @runs, splice, name) }

  // Everyone else keeps the words under their fingers, and is told of the change. The typist too
  // can get back to their place.
  claim every name, was in old @readers {
    @readers.get(name) is some(reader)
      and reader.keeps_bookmark(@page, was, old @page, splice)
      and if name == typist {
        reader.place.cursor == splice.from + splice.marks.size
      } else {
        reader.keeps_place(@page, was, old @page, splice) and reader.is_told_of_all(@page, splice)
      }
  }

  // Nobody loses an earlier notice, and that includes the typist.
  claim every name, was in old @readers {
    @readers.get(name) is some(reader)
      and reader.still_waits_after_edit(@page, splice, author(name, typist), was)
  }

  claim @keeps_removals_at_line_end(old self, splice, typist)
  claim if typist is none { @keeps_removals_at_line_start(old self, splice) }

  @owners.follow(@page, splice)
  @runs.follow(splice)
  @page.apply(splice)
  territories = @owners.territories(@page)
  prove if not splice.is_of_one_line() {
    every _, own in territories { Notice.of(splice).is_unmixed(own) }
  } by {
    owners.split_line_is_unmixed(@owners, old @page, @page, splice)
  }

  for name, edit reader in @readers {
    invariant every done, followed in @readers {
      if not _rest.has(done) and territories.get(done) is some(own) {
        followed.notices.are_unmixed(own)
      }
    }

    reader.follow(@page, territories.get(name) else Territory(), splice, author(name, typist))
  }
}

fn author(name: Str, typist: Str?) -> Author {
  if typist is none { :print } else if name == typist { :this_reader } else { :other_reader }
}
