// Turns an edit in print into splices, which touch only the words that it changes.
import ./alignment
import ./braille_table { BrailleTable }
import ./cells { blank, Cell }
import ./classroom { Classroom }
import ./lines { Line, lines_of }
import ./page { are_of_words, LineId, Mark, max_page_size, Page, Splice, to_marks }
import ./refusal { Refusal }
import ./spacing
import ./translate { to_cells, to_print }

// These bound how long everyone else waits for one edit.
const max_words = 1_000
const max_word_chars = 100

// An edit quotes the words that it replaces, so it can't remove any that its author hasn't seen.
pub type PrintEdit =
  | add(words: List<Text>)
  | insert(before: LineId, words: List<Text>)
  | change(line: LineId, old_words: List<Text>, new_words: List<Text>)
  | remove(line: LineId, words: List<Text>)

// How many cells the words that have been spelled so far came to.
spec fn cells_spelled() -> Int {
  to_cells.calls.sum(call => if call.result is some(some(cells)) { cells.size } else { 0 })
}

pub fn apply(edit room: Classroom, braille: BrailleTable, print_edit: PrintEdit) {
  claim if fails { identical(room, old room) }

  // Only a `remove`, or the `add` that fills an empty page, can put anything on an empty display.
  claim room.keeps_empty_rows(old room)
    or print_edit is :remove(_, _)
    or (print_edit is :add(words) and words.size > 0 and (old room).page.is_empty())

  // Everyone waits while words are spelled, so that stops after a page's worth.
  claim before to_cells(_, _) { cells_spelled() <= 20_000 }

  // No other edit forgets a run, and none changes one.
  claim every name: Text {
    room.runs.keep((old room).runs, name)
      or (room.runs.of(name) is none and print_edit is :remove(_, _))
  }

  var speller = Speller { braille }
  match print_edit {
    :add(words) if room.page.is_empty() and not words.is_empty() => {
      room.rewrite([Splice { from: 1, to: 1, marks: speller.spell(words), kind: :typing }])
    }
    :add(words) => {
      room.rewrite([line_insertion(room.page, room.page.marks.size, speller.spell(words))])
    }
    :insert(id, words) => {
      above = find_line(room.page, id).start - 1
      room.rewrite([line_insertion(room.page, above, speller.spell(words))])
    }
    :change(id, old_words, new_words) => {
      splices = change(find_line(room.page, id), edit speller, old_words, new_words)
      room.rewrite(spacing.make_way(room.page, room.rows(), room.runs.spots(), splices))
    }
    :remove(id, words) => {
      line = find_line(room.page, id)
      if line.print(braille) != words { fail Refusal.no_match }
      room.remove_line(line)
    }
  }
}

fn find_line(page: Page, id: LineId) -> Line {
  lines_of(page).first_where(line => line.id == id) else fail Refusal.no_line
}

fn line_insertion(page: Page, at: Size, marks: [Mark]) -> Splice {
  Splice { from: at, to: at, marks: [page.next_new_line()] + marks, kind: :line }
}

// Spells the words of one edit. They all end up on the page, so once they have more cells than it
// holds, the edit can't fit, whatever it removes.
type Speller { braille: read BrailleTable, cell_count: Size = 0 } where cell_count <= max_page_size

fn Speller.spell(edit self, words: [Text]) -> List<Mark> {
  claim before to_cells(_, _) { old @cell_count + cells_spelled() <= max_page_size }
  claim if succeeds { @cell_count == old @cell_count + cells_spelled() }

  if words.size > max_words or words.any(word => word.char_count() > max_word_chars) {
    fail Refusal.too_long
  }

  var spelled = List<List<Cell>>()
  for word in words {
    invariant @cell_count == old @cell_count + cells_spelled()

    cells = to_cells(@braille, word) else fail Refusal.no_braille(word)
    if @cell_count + cells.size > max_page_size { fail Refusal.page_full }
    @cell_count += cells.size
    spelled.push(cells)
  }

  to_marks(spelled.join([blank]))
}

// ## Changing words

// A word that's quoted and then repeated gets no splice, so it keeps the cells that it has.
fn change(line: Line, edit speller: Speller, old_words: [Text], new_words: [Text]) -> List<Splice> {
  claim if succeeds { are_of_words(result) }
  claim before to_cells(_, _) { old speller.cell_count + cells_spelled() <= max_page_size }

  if max(old_words.size, new_words.size) > max_words { fail Refusal.too_long }

  words = line.words()
  first = if old_words.is_empty() {
    words.size
  } else {
    find_once(line.print(speller.braille), old_words)
  }

  if words.is_empty() and not new_words.is_empty() {
    return [insertion(line.end(), speller.spell(new_words))]
  }

  space = to_marks([blank])
  var splices = List<Splice>()
  for word_change in alignment.changes(old_words, new_words) {
    invariant speller.cell_count == old speller.cell_count + cells_spelled()

    splices.push(match word_change {
      :replaced(index, replacement) => {
        word = words[first + index]
        marks = speller.spell([replacement])
        Splice { from: word.start, to: word.end(), marks, kind: :words }
      }
      :removed(index) => {
        // It takes the blank after it, if there is one.
        word = words[first + index]
        Splice { from: word.start, to: min(word.end() + 1, line.end()), marks: [], kind: :words }
      }
      :added(0, word) if first == 0 => insertion(words[0].start, speller.spell([word]) + space)
      :added(index, word) => {
        insertion(words[first + index - 1].end(), space + speller.spell([word]))
      }
    })
  }

  splices
}

fn insertion(at: Size, take marks: List<Mark>) -> Splice {
  Splice { from: at, to: at, marks, kind: :words }
}

fn find_once(words: [Text], wanted: [Text]) -> Size {
  var found: Size? = none
  for index in 0..words.size {
    if not words[index..].starts_with(wanted) { continue }
    if found is not none { fail Refusal.ambiguous }
    found = index
  }

  found else fail Refusal.no_match
}
