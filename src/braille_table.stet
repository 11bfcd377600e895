// The school's table, as the rules that translation follows.
import ./cells { Cell, to_dots }

// What came just before, within a word. A symbol or closing punctuation is a `mark`, unless a
// letter has come since the last digit or joiner. Then it counts as a `letter`.
pub type Context = start | letter | consonant | digit | mark

pub type After =
  | anything
  | start
  | letter
  | consonant
  | digit
  | no_digit
  | start_or_digit
  | start_or_mark

pub table allows(after: After, context: Context) -> Bool {
  :anything       | _                              => true
  :start          | :start                         => true
  :letter         | :letter or :consonant or :mark => true
  :consonant      | :consonant                     => true
  :digit          | :digit                         => true
  :no_digit       | :digit                         => false
  :no_digit       | _                              => true
  :start_or_digit | :start or :digit               => true
  :start_or_mark  | :start or :mark                => true
  _               | _                              => false
}

pub type Ending = either | ends_word | continues

// Where each kind of entry applies. If two match the same cells, the earlier kind is the one read.
pub table Kind | after: After | ending: Ending | leaves: Context {
  digit        | :digit       | :either        | :digit
  separator    | :digit       | :continues     | :digit
  word         | :start       | :ends_word     | :letter
  closing      | :anything    | :ends_word     | :mark
  opening      | :start       | :continues     | :start
  prefix       | :start       | :continues     | :letter
  middle       | :letter      | :continues     | :letter
  suffix       | :letter      | :either        | :letter
  contraction  | :no_digit    | :either        | :letter
  vowel_sign   | :consonant   | :either        | :letter
  vowel        | :anything    | :either        | :letter
  consonant    | :anything    | :either        | :consonant
  letter       | :anything    | :either        | :letter
  joiner       | :anything    | :either        | :start
  symbol       | :anything    | :either        | :mark
}

// The context after an entry of this kind, if it was read in `context`.
pub fn Kind.leads_to(self, context: Context) -> Context {
  if @leaves is :mark and context is :letter | :consonant { :letter } else { @leaves }
}

// `print` is in Unicode's decomposed form. `after` is the kind's, unless a sign has been added.
pub data Rule { kind: Kind, after: After, print: Text, cells: List<Cell> }
  where print.size > 0 and cells.size > 0

pub fn Rule.applies(self, context: Context, ends_word: Bool) -> Bool {
  allows(@after, context) and match @kind.ending {
    :either => true
    :ends_word => ends_word
    :continues => not ends_word
  }
}

pub type BrailleTable {
  by_first_cell: Map<Cell, List<Rule>>,
  by_first_byte: Map<u8, List<Rule>>,
  pub readonly closings: List<Rule>,
}

pub fn BrailleTable.new(entries: [Rule]) -> BrailleTable {
  // A cell's dot numbers apply anywhere and sort last, so they're read when nothing else fits.
  dot_numbers = List.filled_by(255, index => {
    cell = u8(index + 1)
    Rule { kind: :symbol, after: :anything, print: "[{to_dots(cell)}]", cells: [cell] }
  })

  rules = entries + dot_numbers

  BrailleTable {
    by_first_cell: rules
      .sorted_by(rule => (-rule.cells.size, Int(rule.kind)))
      .group_by(rule => rule.cells[0]),
    by_first_byte: rules
      .sorted_by(rule => (-rule.print.size, rule.cells.size))
      .group_by(rule => rule.print[0]),
    closings: rules.filter(rule => rule.kind is :closing).sorted_by(rule => -rule.cells.size),
  }
}

// The rules that begin with a cell, in the order that they're tried.
pub fn BrailleTable.readings(self, first: Cell) -> [Rule] {
  @by_first_cell.get(first) else panic("a word has no blanks")
}

// The rules whose print begins `rest`. The longest print comes first, and then the fewest cells.
pub fn BrailleTable.spellings(self, rest: [u8]) -> List<Rule> {
  rules = @by_first_byte.get(rest[0]) else return []
  rules.filter(rule => rest.starts_with(rule.print))
}
