// The page and its braille readers. Every edit goes through `apply`, which keeps each one's place.
import bytes { Bytes }
import ./page { Page, Splice }
import ./place { Place, Width }
import ./reader { Move, Reader, Stroke }

// A reader is kept while they're away, so that they come back to the same words.
pub type Classroom { pub readonly page: Page = Page.new(), readers: Map<Text, Reader> = Map() }
  claim every _, reader in @readers { reader.is_within(@page) }

pub Classroom is Bytes

pub fn Classroom.new() -> Classroom { Classroom {} }

pub fn Classroom.join(edit self, name: Str, width: Width) {
  // Signing in again keeps a reader's cursor and notices. On the same display it changes nothing.
  claim identical(@page, old @page)
  claim every other, was in old @readers {
    @readers.get(other) is some(reader)
      and identical(reader.notices, was.notices)
      and reader.place.cursor == was.place.cursor
      and reader.bookmark?.cursor == was.bookmark?.cursor
      and ((other == name and width != was.width) or identical(reader, was))
  }

  claim @readers.get(name)?.width == width

  @readers.get_or_insert(name, Reader(@page, width)).set_width(@page, width)
}

pub fn Classroom.reader(self, name: Str) -> read Reader {
  @readers.get(name) else panic("the reader has joined")
}

// The row on each reader's display, and each one that a reader can go back to.
pub fn Classroom.rows(self) -> List<Place> {
  @readers.map((_, reader) => reader.place) + @readers.filter_map((_, reader) => reader.bookmark)
}

pub fn Classroom.move(edit self, name: Str, move: Move) {
  // Reading changes neither the page nor anyone else's display.
  claim identical(@page, old @page)
  claim every other: Text {
    other == name or @readers.get(other) == (old @readers).get(other)
  }

  claim if (old @readers).get(name) is some(was) {
    @readers.get(name) is some(reader)
      and reader.still_waits_after_move(@page, move, was)
      and (fails or reader.has_made(@page, move, was))
  }

  claim if (old @readers).get(name) is some(was) {
    (move is not :next or succeeds == (was.place.end < @page.marks.size))
      and (move is not :back or succeeds == (was.bookmark is not none))
  }

  edit reader = @readers.get(name) else panic("the reader has joined")
  reader.move(@page, move)
}

pub fn Classroom.strike(edit self, name: Str, stroke: Stroke) {
  // Whatever a pupil types goes in at their cursor, cell for cell, and displaces nothing.
  claim if succeeds and stroke is :cells(typed) and (old @readers).get(name) is some(typist) {
    before = old @page.marks
    cursor = typist.place.cursor
    @page.marks == before[..cursor] + typed.map(cell => page.Mark.cell(cell)) + before[cursor..]
  }

  @apply(@reader(name).splice_for(@page, stroke), name)
}

// `typist` is the reader who made the edit, or none if it was made in print.
pub fn Classroom.apply(edit self, splice: Splice, typist: Str?) {
  claim if succeeds { @page.results_from(old @page, splice) } else { identical(self, old self) }

  // Everyone else keeps the words under their fingers, and is told of the change.
  claim every name, was in old @readers {
    if succeeds and name != typist {
      @readers.get(name) is some(reader)
        and reader.is_undisturbed(@page, was, old @page, splice)
        and reader.is_told_of_all(@page, splice)
    }
  }

  // Nobody loses an earlier notice, and that includes the typist.
  claim every name, was in old @readers {
    if succeeds {
      @readers.get(name) is some(reader) and reader.still_waits_after_edit(@page, splice, was)
    }
  }

  @page.apply(splice)
  for name, edit reader in @readers { reader.follow(@page, splice, name == typist) }
}
