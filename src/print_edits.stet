// Turns an edit in print into splices, which touch only the words that it changes.
import ./alignment
import ./braille_table { BrailleTable }
import ./cells { blank }
import ./classroom { Classroom }
import ./lines { Line, lines_of }
import ./page { are_of_words, LineId, Mark, Page, Splice, to_marks }
import ./refusal { Refusal }
import ./spacing
import ./translate { to_cells, to_print }

// These bound how long everyone else waits for one edit.
const max_words = 1_000
const max_word_chars = 100

// An edit quotes the words that it replaces, so it can't remove any that its author hasn't seen.
pub type PrintEdit =
  | add(words: List<Text>)
  | insert(before: LineId, words: List<Text>)
  | change(line: LineId, old_words: List<Text>, new_words: List<Text>)
  | remove(line: LineId, words: List<Text>)

// How many cells the words that have been spelled so far came to.
spec fn cells_spelled() -> Int {
  to_cells.calls.sum(call => if call.result is some(some(cells)) { cells.size } else { 0 })
}

pub fn apply(edit room: Classroom, braille: BrailleTable, print_edit: PrintEdit) {
  claim if fails { identical(room, old room) }

  // Only a `remove`, or the `add` that fills an empty page, can put anything on an empty display.
  claim room.keeps_empty_rows(old room)
    or print_edit is :remove(_, _)
    or (print_edit is :add(words) and words.size > 0 and (old room).page.marks.size == 1)

  // Everyone waits while words are spelled, so that stops after a page's worth.
  claim before to_cells(_, _) { cells_spelled() <= 20_000 }

  room.rewrite(splices_for(room, braille, print_edit))
}

// The splices are in the order of the page, and don't overlap.
fn splices_for(room: Classroom, braille: BrailleTable, print_edit: PrintEdit) -> List<Splice> {
  page = room.page
  match print_edit {
    :add(words) => {
      marks = spell(braille, words)
      fills_first_line = page.marks.size == 1 and not words.is_empty()
      if fills_first_line { return [Splice { from: 1, to: 1, marks, kind: :typing }] }
      [line_insertion(page, page.marks.size, marks)]
    }
    :insert(id, words) => {
      [line_insertion(page, find_line(page, id).start - 1, spell(braille, words))]
    }
    :change(id, old_words, new_words) => {
      splices = change(find_line(page, id), braille, old_words, new_words)
      spacing.make_way(page, room.rows(), splices)
    }
    :remove(id, words) => {
      line = find_line(page, id)
      if line.print(braille) != words { fail Refusal.no_match }

      // The page always has a line, so its only one is just emptied.
      if page.marks.size == 1 { return [] }
      is_only_line = line.start == 1 and line.end() == page.marks.size
      from = if is_only_line { 1 } else { line.start - 1 }
      [Splice { from, to: line.end(), marks: [], kind: :line }]
    }
  }
}

fn find_line(page: Page, id: LineId) -> Line {
  lines_of(page).first_where(line => line.id == id) else fail Refusal.no_line
}

fn line_insertion(page: Page, at: Size, marks: [Mark]) -> Splice {
  Splice { from: at, to: at, marks: [page.next_new_line()] + marks, kind: :line }
}

fn spell(braille: BrailleTable, words: [Text]) -> List<Mark> {
  if words.size > max_words or words.any(word => word.char_count() > max_word_chars) {
    fail Refusal.too_long
  }

  spelled = words.map(word => to_cells(braille, word) else fail Refusal.no_braille(word))
  to_marks(spelled.join([blank]))
}

// ## Changing words

// A word that's quoted and then repeated gets no splice, so it keeps the cells that it has.
fn change(line: Line, braille: BrailleTable, old_words: [Text], new_words: [Text]) -> List<Splice> {
  claim if succeeds { are_of_words(result) }

  if max(old_words.size, new_words.size) > max_words { fail Refusal.too_long }

  words = line.words()
  first = if old_words.is_empty() { words.size } else { find_once(line.print(braille), old_words) }
  if words.is_empty() and not new_words.is_empty() {
    return [insertion(line.start, spell(braille, new_words))]
  }

  space = to_marks([blank])
  alignment.changes(old_words, new_words).map(word_change => match word_change {
    :replaced(index, replacement) => {
      word = words[first + index]
      Splice {
        from: word.start,
        to: word.end(),
        marks: spell(braille, [replacement]),
        kind: :words,
      }
    }
    :removed(index) => {
      // It takes the blank after it, if there is one.
      word = words[first + index]
      Splice { from: word.start, to: min(word.end() + 1, line.end()), marks: [], kind: :words }
    }
    :added(0, word) if first == 0 => insertion(words[0].start, spell(braille, [word]) + space)
    :added(index, word) => insertion(words[first + index - 1].end(), space + spell(braille, [word]))
  })
}

fn insertion(at: Size, take marks: List<Mark>) -> Splice {
  Splice { from: at, to: at, marks, kind: :words }
}

fn find_once(words: [Text], wanted: [Text]) -> Size {
  var found: Size? = none
  for index in 0..words.size {
    if not words[index..].starts_with(wanted) { continue }
    if found is not none { fail Refusal.ambiguous }
    found = index
  }

  found else fail Refusal.no_match
}
