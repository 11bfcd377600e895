// What the classroom promises, in the words that its claims use. `before` is the classroom as it
// was before the call. These are written apart from the code that they check, so that one slip
// can't change both.
part of classroom

// No notice is shared by a change on its reader's own lines and a change on another.
spec fn Classroom.has_unmixed_notices(self) -> Bool {
  territories = @owners.territories(@page)
  every name, reader in @readers {
    if territories.get(name) is some(own) { reader.notices.are_unmixed(own) }
  }
}

spec fn Classroom.cursor_of(self, name: Str) -> Size? { @readers.get(name)?.place.cursor }

// Each line of someone else's is still theirs, and has just the cells that it had. The pupil wrote
// or erased at `at`, so the lines after that have moved.
spec fn Classroom.keeps_others_lines(self, before: Classroom, name: Str, at: Size?) -> Bool {
  every id: LineId, start: Size, end: Size {
    is_whole_line = before.page.has_line(id, start, end) and before.page.is_line_end(end)
    if is_whole_line and before.owners.of(id) is some(owner) and owner != name {
      growth = @page.marks.size - before.page.marks.size
      shift = if at is some(position) and position < start { growth } else { 0 }
      @owners.of(id) == owner
        and @page.marks.slice(start - 1 + shift, end + shift) == before.page.marks[start - 1..end]
        and @page.is_line_end(end + shift)
    }
  }
}

// ## Strokes

// It's refused only because of an owner, or if the page is full, or there's nothing to remove.
spec fn Classroom.can_strike(self, name: Str, cursor: Size, stroke: Stroke) -> Bool {
  size = @page.marks.size
  can_be_made = match stroke {
    :cells(typed) => size + typed.size <= 20_000
    :enter => size + 1 <= 20_000
    :backspace => cursor > 1 and size - 1 <= 20_000
  }

  can_be_made and @lets_strike(name, cursor, stroke)
}

// The stroke is on a free line or the pupil's own, and joins only two of a kind. Or else it's
// `enter` at the very end of a line. This mustn't call `Owners.allow`, which it checks.
spec fn Classroom.lets_strike(self, name: Str, cursor: Size, stroke: Stroke) -> Bool {
  here = @owners.of(@page.line_at(cursor))
  if stroke is :backspace and cursor > 1 {
    before = @owners.of(@page.line_at(cursor - 1))
    return (here is none and before is none) or (here == name and before == name)
  }

  here is none
    or here == name
    or (stroke is :enter and @page.marks.get(cursor) is none | some(:new_line(_)))
}

// The stroke changed the page at the cursor and nowhere else, and the cursor is just after it.
spec fn Classroom.has_made_stroke(self, before: Classroom, name: Str, stroke: Stroke) -> Bool {
  cursor = before.cursor_of(name) else return true
  marks = before.page.marks
  match stroke {
    :cells(typed) => {
      @page.marks == marks[..cursor] + typed.map(cell => page.Mark.cell(cell)) + marks[cursor..]
        and @cursor_of(name) == cursor + typed.size
    }
    :enter => {
      @page.marks.get(cursor) is some(:new_line(id))
        and @page.marks == marks[..cursor] + [page.Mark.new_line(id)] + marks[cursor..]
        and @cursor_of(name) == cursor + 1
    }
    :backspace => {
      cursor >= 1
        and @page.marks == marks[..cursor - 1] + marks[cursor..]
        and @cursor_of(name) == cursor - 1
    }
  }
}

// The line that `enter` began is the typist's, unless it was begun from a free one.
spec fn Classroom.gives_typist_new_line(self, before: Classroom, name: Str) -> Bool {
  cursor = before.cursor_of(name) else return true
  was_free = before.owners.of(before.page.line_at(cursor)) is none
  @page.marks.get(cursor) is some(:new_line(id))
    and if was_free { @owners.of(id) is none } else { @owners.of(id) == name }
}

// What `backspace` removed is at the front of the pupil's run, which is new if the last had ended.
spec fn Classroom.has_added_to_run(self, before: Classroom, name: Str) -> Bool {
  cursor = before.cursor_of(name) else return true
  @runs.of(name) is some(run)
    and run.is_open
    and run.spot == cursor - 1
    and run.erased.size >= 1
    and runs.stands_for(run.erased[0], before.page.marks[run.spot])
    and if before.runs.of(name) is some(earlier) and earlier.is_open {
      run.erased[1..] == earlier.erased
    } else {
      run.erased.size == 1
    }
}

// ## Restoring

// A run is refused only on a full page, or to keep cells off someone else's line.
spec fn Classroom.can_restore(self, name: Str, run: Run) -> Bool {
  @page.marks.size + run.erased.size <= 20_000 and @lets_restore(name, run)
}

// The run is on a free line or the pupil's own, or else is only line breaks at the very end of one.
// This mustn't call `Owners.allow_restoring`, which it checks.
spec fn Classroom.lets_restore(self, name: Str, run: Run) -> Bool {
  here = @owners.of(@page.line_at(run.spot))
  is_at_end = @page.marks.get(run.spot) is none | some(:new_line(_))
  here is none or here == name or (is_at_end and every erased in run.erased { erased is none })
}

// Just what was erased went in at the spot, with the cursor after it, and nothing was removed.
spec fn Classroom.has_put_back(self, before: Classroom, name: Str, run: Run) -> Bool {
  end = run.spot + run.erased.size
  end <= @page.marks.size
    and run.is_of(@page.marks[run.spot..end])
    and @page.marks[..run.spot] + @page.marks[end..] == before.page.marks
    and @cursor_of(name) == end
}

// Each line that the run began has the owner of the one that it was split from.
spec fn Classroom.keeps_split_line_owner(self, before: Classroom, run: Run) -> Bool {
  every position in run.spot..run.spot + run.erased.size {
    if @page.marks.get(position) is some(:new_line(id)) {
      @owners.of(id) == before.owners.of(before.page.line_at(run.spot))
    }
  }
}

// ## Print edits

// Each display that was empty still is, and so is each such place to go back to.
pub spec fn Classroom.keeps_empty_rows(self, before: Classroom) -> Bool {
  every name, was in before.readers {
    @readers.get(name) is some(reader)
      and (was.place.start < was.place.end or reader.place.start == reader.place.end)
      and if was.bookmark is some(row) and row.start == row.end {
        reader.bookmark is some(kept) and kept.start == kept.end
      }
  }
}

// ## Writing at a removal

// A removal at the end of a line, as of the line below, is still at its end when the pupil types
// there or words are added in print. No row has cells on both sides of that spot.
spec fn Classroom.keeps_removals_at_line_end(
  self,
  before: Classroom,
  splice: Splice,
  typist: Str?,
) -> Bool {
  is_at_line_end = 0 < splice.from == splice.to and before.page.is_line_end(splice.from)
  every name, was in before.readers {
    is_writing_on = name == typist or (typist is none and splice.marks.first() is some(:cell(_)))
    if is_writing_on and is_at_line_end and was.notices.have_removal(splice.from) {
      @readers.get(name) is some(reader)
        and reader.notices.lead_to_removal(@page, splice.from + splice.marks.size)
    }
  }
}

// Likewise, one ahead of a line's first cell is still at the line's start when words are written
// there.
spec fn Classroom.keeps_removals_at_line_start(self, before: Classroom, splice: Splice) -> Bool {
  is_at_line_start = 0 < splice.from == splice.to
    and before.page.is_line_end(splice.from - 1)
    and not before.page.is_line_end(splice.from)
  every name, was in before.readers {
    if is_at_line_start and was.notices.have_removal(splice.from) {
      @readers.get(name) is some(reader) and reader.notices.lead_to_removal(@page, splice.from)
    }
  }
}
