// Translates one word. Nothing carries over from word to word, so an edit can't affect another.
import unicode
import ./braille_table { allows, BrailleTable, Context, Rule }
import ./cells { blank, Cell }

// ## Braille to print

pub fn to_print(braille: BrailleTable, word: [Cell]) -> Text {
  require not word.has(blank)

  unicode.nfc(split_into_rules(braille, word).map(rule => rule.print).join(""))
}

fn split_into_rules(braille: BrailleTable, word: [Cell]) -> List<Rule> {
  // Every cell is read once, in order. None is hidden, since a Rule's print is never empty.
  claim result.flat_map(rule => rule.cells) == word

  closing = closing_size(braille, word)
  var rules = List<Rule>(), context = Context.start, done = 0
  while done < word.size {
    rule = first_rule(braille, word[done..], context, closing)
    done += rule.cells.size
    context = rule.kind.leads_to(context)
    rules.push(rule)
  }

  rules
}

// How the start of `rest` is read. That's the rest of a word, which ends in `closing` cells of
// punctuation.
fn first_rule(braille: BrailleTable, rest: [Cell], context: Context, closing: Size) -> Rule {
  claim rest.starts_with(result.cells)

  braille.readings(rest[0]).first_where(rule => {
    rest.starts_with(rule.cells)
      and rule.applies(context, ends_word(braille, rest[rule.cells.size..], closing))
  }) else panic("a cell's dot numbers apply anywhere")
}

// Whether a word's letters are over when `rest` is what's left of it.
fn ends_word(braille: BrailleTable, rest: [Cell], closing: Size) -> Bool {
  rest.size <= closing
    or braille.readings(rest[0]).any(rule => rule.kind is :joiner and rest.starts_with(rule.cells))
}

// How many of a word's last cells are closing punctuation.
fn closing_size(braille: BrailleTable, word: [Cell]) -> Size {
  var end = word.size
  while braille.closings.first_where(rule => word[..end].ends_with(rule.cells)) is some(mark) {
    end -= mark.cells.size
  }

  word.size - end
}

// ## Print to braille

// `word` has to be in Unicode's composed form. Returns none if no cells were found for it.
pub fn to_cells(braille: BrailleTable, word: Str) -> List<Cell>? {
  // A pupil reads just what was written.
  claim if result is some(cells) { to_print(braille, cells) == word }

  cells = try spell(braille, unicode.nfd(word).bytes)
  if to_print(braille, cells) == word { cells } else { none }
}

// How a cell is read depends on those after it, so this works back from the end of the word.
fn spell(braille: BrailleTable, word: [u8]) -> List<Cell>? {
  // Ways to write the print from some byte on, in some context. There's one for each rule that can
  // come first, since the best may cause the cells before it to be misread.
  var endings = Map<(Int, Context), List<List<Cell>>>()
  for context in Context.all { endings[(word.size, context)] = [[]] }

  for at in reverse 0..word.size {
    for rule in braille.spellings(word[at..]) {
      for context in Context.all {
        if not allows(rule.after, context) { continue }
        rests = endings.get((at + rule.print.size, rule.kind.leads_to(context))) else continue
        ending = rests.map(rest => rule.cells + rest).first_where(cells => {
          first_rule(braille, cells, context, closing_size(braille, cells)) == rule
        }) else continue

        endings.get_or_insert((at, context), []).push(ending)
      }
    }
  }

  (try endings.get((0, Context.start))).first()
}
