// Translates one word. Nothing carries over from word to word, so an edit can't affect another.
import unicode
import ./braille_table { BrailleTable, Context, Rule }
import ./cells { Cell }

pub fn to_print(braille: BrailleTable, word: [Cell]) -> Text {
  unicode.nfc(split_into_rules(braille, word).map(rule => rule.print).join(""))
}

fn split_into_rules(braille: BrailleTable, word: [Cell]) -> List<Rule> {
  // Every cell is read once, in order, as part of something that shows in print.
  claim result.flat_map(rule => rule.cells) == word
  claim every rule in result { rule.print.size > 0 }

  closing = closing_size(braille, word)
  var rules = List<Rule>(), context = Context.start, done = 0
  while done < word.size {
    invariant 0 <= done <= word.size and rules.flat_map(rule => rule.cells) == word[..done]

    rule = first_rule(braille, word[done..], context, closing)
    done += rule.cells.size
    context = rule.kind.leaves
    rules.push(rule)
  }

  rules
}

// How the start of `rest` is read. That's the rest of a word, which ends in `closing` cells of
// punctuation.
fn first_rule(braille: BrailleTable, rest: [Cell], context: Context, closing: Size) -> Rule {
  claim rest.starts_with(result.cells)

  braille.readings(rest[0]).first_where(rule => {
    rest.starts_with(rule.cells)
      and rule.applies(context, ends_word(braille, rest[rule.cells.size..], closing))
  }) else panic("a cell's dot numbers apply anywhere")
}

// Whether a word's letters are over when `rest` is what's left of it.
fn ends_word(braille: BrailleTable, rest: [Cell], closing: Size) -> Bool {
  rest.size <= closing
    or braille.readings(rest[0]).any(rule => rule.kind is :joiner and rest.starts_with(rule.cells))
}

// How many of a word's last cells are closing punctuation.
fn closing_size(braille: BrailleTable, word: [Cell]) -> Size {
  var end = word.size
  while braille.closings.first_where(rule => word[..end].ends_with(rule.cells)) is some(mark) {
    end -= mark.cells.size
  }

  word.size - end
}
