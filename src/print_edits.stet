// Turns an edit in print into splices, which touch only the words that it changes.
import diff
import ./braille_table { BrailleTable }
import ./cells { blank }
import ./classroom { Classroom }
import ./lines { Line, lines_of, Word }
import ./page { LineId, Mark, Page, Splice, to_marks }
import ./refusal { Refusal }
import ./translate { to_cells, to_print }

// These bound how long everyone else waits for one edit.
const max_words = 1_000
const max_word_chars = 100

// An edit quotes the words that it replaces, so it can't remove any that its author hasn't seen.
pub type PrintEdit =
  | add(words: List<Text>)
  | insert(before: LineId, words: List<Text>)
  | change(line: LineId, old_words: List<Text>, new_words: List<Text>)
  | remove(line: LineId, words: List<Text>)

// If this fails, discard the classroom, since some of the splices may have been applied.
pub fn apply(edit room: Classroom, braille: BrailleTable, print_edit: PrintEdit) {
  // Going backward leaves the positions in the earlier splices valid.
  for splice in reverse splices_for(room.page, braille, print_edit) { room.apply(splice, none) }
}

// The splices are in the order of the page, and don't overlap.
fn splices_for(page: Page, braille: BrailleTable, print_edit: PrintEdit) -> List<Splice> {
  match print_edit {
    :add(words) => {
      marks = spell(braille, words)
      fills_first_line = page.marks.size == 1 and not words.is_empty()
      [insertion(page.marks.size, if fills_first_line { marks } else { as_line(page, marks) })]
    }
    :insert(id, words) => {
      [insertion(find_line(page, id).start - 1, as_line(page, spell(braille, words)))]
    }
    :change(id, old_words, new_words) => change(find_line(page, id), braille, old_words, new_words)
    :remove(id, words) => {
      line = find_line(page, id)
      if line.print(braille) != words { fail Refusal.no_match }

      // The page always has a line, so its only one is just emptied.
      is_only_line = line.start == 1 and line.end() == page.marks.size
      [Splice { from: if is_only_line { 1 } else { line.start - 1 }, to: line.end(), marks: [] }]
    }
  }
}

fn find_line(page: Page, id: LineId) -> Line {
  lines_of(page).first_where(line => line.id == id) else fail Refusal.no_line
}

fn insertion(at: Size, take marks: List<Mark>) -> Splice { Splice { from: at, to: at, marks } }

fn as_line(page: Page, marks: [Mark]) -> List<Mark> { [page.next_new_line()] + marks }

fn spell(braille: BrailleTable, words: [Text]) -> List<Mark> {
  if words.size > max_words or words.any(word => word.char_count() > max_word_chars) {
    fail Refusal.too_long
  }

  spelled = words.map(word => to_cells(braille, word) else fail Refusal.no_braille(word))
  to_marks(spelled.join([blank]))
}

// ## Changing words

// The line's words in `from..to` give way to `words`.
data Hunk { from: Size, to: Size, words: List<Text> = [] }

fn change(line: Line, braille: BrailleTable, old_words: [Text], new_words: [Text]) -> List<Splice> {
  if max(old_words.size, new_words.size) > max_words { fail Refusal.too_long }

  words = line.words()
  first = if old_words.is_empty() { words.size } else { find_once(line.print(braille), old_words) }
  hunks(first, old_words, new_words).flat_map(hunk => hunk.splices(line, words, braille))
}

fn find_once(words: [Text], wanted: [Text]) -> Size {
  var found: Size? = none
  for index in 0..words.size {
    if not words[index..].starts_with(wanted) { continue }
    if found is not none { fail Refusal.ambiguous }
    found = index
  }

  found else fail Refusal.no_match
}

// A word that's quoted and then repeated is in no hunk, so it keeps the cells that it has. `first`
// is the index in the line of the first quoted word.
fn hunks(first: Size, old_words: [Text], new_words: [Text]) -> List<Hunk> {
  var found: List<Hunk> = [Hunk { from: first, to: first }]
  for step in diff.items(old_words, new_words) {
    last = found.size - 1
    match step {
      :same(index, _) => found.push(Hunk { from: first + index + 1, to: first + index + 1 })
      :removed(_) => found[last].to += 1
      :added(index) => found[last].words.push(new_words[index])
    }
  }

  found
}

// Words are replaced one for one, so a reader who was on one finds its replacement there.
fn Hunk.splices(self, line: Line, line_words: [Word], braille: BrailleTable) -> List<Splice> {
  var splices = List<Splice>()
  for index, word in line_words[@from..@to] {
    splices.push(
      if @words.get(index) is some(replacement) {
        Splice { from: word.start, to: word.end(), marks: spell(braille, [replacement]) }
      } else {
        // A removed word takes the blank after it, if there is one.
        Splice { from: word.start, to: min(word.end() + 1, line.end()), marks: [] }
      }
    )
  }

  if @words.size > @to - @from {
    marks = spell(braille, @words[@to - @from..])
    splices.push(
      if @to > 0 {
        insertion(line_words[@to - 1].end(), [Mark.cell(blank)] + marks)
      } else if line_words.first() is some(next) {
        insertion(next.start, marks + [Mark.cell(blank)])
      } else {
        insertion(line.start, marks)
      }
    )
  }

  splices
}
