import ./helpers { display, english, in_print, press, text_of, type_text, typed_by, waiting }
import ./reader

fn words(text: Str) -> List<Text> { text.words().map(word => "{word}") }

// Nobody else has a row for an edit to make way for.
fn ann_alone_at_top(text: Str, width: Int) -> Classroom {
  var room = typed_by("ann", text, width)
  press(edit room, "ann", :top)
  room
}

// What's on Ann's display, wherever her cursor is.
fn row(room: Classroom) -> Text { display(room, "ann").replace("|", "") }

fn first_line(room: Classroom) -> Text { lines_of(room.page)[0].print(english()).join(" ") }

test "only the changed words lose the cells that a pupil typed" {
  // "the" is spelled out, there are two blanks after it, and "cat" has a stray cell.
  (new_words, cells) = each(
    ("the ca[456]t sat", "⠞⠓⠑  ⠉⠁⠸⠞ ⠎⠁⠞"),
    ("the cat sat", "⠞⠓⠑  ⠉⠁⠞ ⠎⠁⠞"),
    ("The ca[456]t ran", "⠠⠮  ⠉⠁⠸⠞ ⠗⠁⠝"),
    ("so the big ca[456]t sat up", "⠎ ⠞⠓⠑ ⠃⠊⠛  ⠉⠁⠸⠞ ⠎⠁⠞ ⠥⠏"),
    ("the sat", "⠞⠓⠑  ⠎⠁⠞"),
  )
  var room = ann_alone_at_top("⠞⠓⠑  ⠉⠁⠸⠞ ⠎⠁⠞", 40)
  in_print(edit room, :change(1, words("the ca[456]t sat"), words(new_words)))
  expect text_of(lines_of(room.page)[0].cells) == cells
}

test "editing the words on both sides of a row leaves it alone" {
  var room = ann_alone_at_top("⠁⠁⠁⠁ ⠉⠁⠞ ⠎⠁⠞", 6)
  press(edit room, "ann", :next)
  new_words = each("cat", "a cat a", "aaaa a cat a sat", "a a a a a cat")
  in_print(edit room, :change(1, words("aaaa cat sat"), words(new_words)))
  expect row(room) == "⠉⠁⠞"
  expect waiting(room, "ann") > 0
}

test "a reader whose line is removed lands on the one above, or else on the new first line" {
  var room = ann_alone_at_top("⠁\n⠃\n⠉", 6)
  press(edit room, "ann", :next)
  in_print(edit room, :remove(2, words("but")))
  expect row(room) == "⠁"
  in_print(edit room, :remove(1, words("a")))
  expect row(room) == "⠉"
  in_print(edit room, :remove(3, words("can")))
  expect row(room) == ""
}

test "the removal of the first line can be visited" {
  var room = ann_alone_at_top("⠁\n⠃\n⠉", 6)
  press(edit room, "ann", :bottom)
  in_print(edit room, :remove(1, words("a")))
  press(edit room, "ann", :visit)
  expect row(room) == "⠃" and room.reader("ann").notices.waiting.is_empty()
}

test "removals that end up at the top of the page are one notice" {
  var room = ann_alone_at_top("⠁\n⠃\n⠉", 6)
  press(edit room, "ann", :next)
  in_print(edit room, :remove(1, words("a")))
  press(edit room, "ann", :bottom)
  in_print(edit room, :remove(2, words("but")))
  press(edit room, "ann", :visit)
  expect row(room) == "⠉" and room.reader("ann").notices.waiting.is_empty()
}

test "removals that meet beside a change on the display are one notice" {
  var room = ann_alone_at_top("⠁\n⠃\n⠉", 6)
  in_print(edit room, :remove(3, words("can")))
  in_print(edit room, :change(1, words("a"), words("the")))
  in_print(edit room, :remove(2, words("but")))
  expect row(room) == "⠮" and waiting(room, "ann") == 1
}

test "a removal that the reader has passed is joined by the next one at that spot" {
  var room = ann_alone_at_top("⠁\n⠃", 4)
  in_print(edit room, :remove(1, words("a")))
  in_print(edit room, :change(2, words("but"), words("big")))
  in_print(edit room, :change(2, [], words("cat")))
  room.strike("ann", :enter)
  expect row(room) == "⠃⠊⠛" and waiting(room, "ann") == 2
  in_print(edit room, :remove(2, []))
  expect waiting(room, "ann") == 2
}

test "a change that's pushed off the display before it's read gets a notice" {
  var room = ann_alone_at_top("⠁ ⠃", 5)
  in_print(edit room, :change(1, words("but"), words("cat")))
  expect waiting(room, "ann") == 0
  in_print(edit room, :change(1, words("a"), words("big")))
  expect row(room) == "⠃⠊⠛" and waiting(room, "ann") == 1
  press(edit room, "ann", :visit)
  expect row(room) == "⠉⠁⠞"
}

test "the removal of the next line waits while the reader stays on their row" {
  var room = ann_alone_at_top("⠁\n⠃", 5)
  in_print(edit room, :remove(2, words("but")))
  press(edit room, "ann", :right)
  expect waiting(room, "ann") == 1
}

test "a removal elsewhere waits even if it touches a change that's on the display" {
  var room = ann_alone_at_top("⠉⠁⠞ ⠎⠁⠞", 5)
  press(edit room, "ann", :next)
  in_print(edit room, :change(1, words("sat"), words("ran")))
  in_print(edit room, :change(1, words("cat"), []))
  expect row(room) == "⠗⠁⠝" and waiting(room, "ann") == 1
  press(edit room, "ann", :right)
  expect waiting(room, "ann") == 1
  press(edit room, "ann", :visit)
  expect room.reader("ann").notices.waiting.is_empty()
}

test "a pupil who backspaces over a correction isn't told of their own removal" {
  var room = ann_alone_at_top("⠍⠽ ⠃", 12)
  press(edit room, "ann", :bottom)
  in_print(edit room, :change(1, words("but"), words("a")))
  room.strike("ann", :backspace)
  expect row(room) == "⠍⠽ " and waiting(room, "ann") == 0
}

test "emptying a page that's already empty gives no notice" {
  var room = ann_alone_at_top("", 12)
  in_print(edit room, :remove(1, []))
  expect waiting(room, "ann") == 0
}

test "an edit that can't be placed or translated is refused" {
  var room = ann_alone_at_top("⠁ ⠉⠁⠞ ⠁", 40)
  braille = english()
  expect apply(edit room, braille, :insert(2, [])) fails :no_line
  expect apply(edit room, braille, :change(1, words("ca"), [])) fails :no_match
  expect apply(edit room, braille, :remove(1, words("a cat"))) fails :no_match
  expect apply(edit room, braille, :change(1, words("a"), [])) fails :ambiguous
  expect apply(edit room, braille, :add(words("a café"))) fails :no_braille("café")
  expect apply(edit room, braille, :add(["a".repeat(101)])) fails :too_long
  expect apply(edit room, braille, :add(words("a ".repeat(1_001)))) fails :too_long
  expect apply(edit room, braille, :change(1, [], words("a ".repeat(1_001)))) fails :too_long
}

test "a full page takes an edit that shortens one word by more than it lengthens a later one" {
  var room = ann_alone_at_top("⠑⠇⠑⠏⠓⠁⠝⠞ ⠁\n" + "⠭".repeat(19_988), 12)
  expect room.strike("ann", :cells([1])) fails :page_full
  in_print(edit room, :change(1, words("elephant a"), words("ox an")))
  expect row(room) == "⠕⠭ ⠁⠝"
}

test "one edit can fill the page to its last cell, and another can replace all of it" {
  var room = Classroom.new()
  first = List.filled(250, "x".repeat(79))
  second = List.filled(250, "y".repeat(79))
  in_print(edit room, :add(first))
  in_print(edit room, :change(1, first, second))
  expect room.page.marks.size == 20_000 and first_line(room) == second.join(" ")
}

// ## Blanks at the edges of a display

test "a remark follows the sentence of a pupil whose space has left their display empty" {
  var room = typed_by("ann", "⠍⠽ ⠉⠁⠞ ", 6)
  in_print(edit room, :change(1, [], words("go on")))
  expect display(room, "ann") == "|" and waiting(room, "ann") == 1
  type_text(edit room, "ann", "⠎⠁⠞")
  expect first_line(room) == "my cat sat go on"
}

test "when a word on a display is turned into two, both go ahead of the cursor" {
  var room = typed_by("ann", "⠍⠽ ⠅⠁⠞ ", 12)
  in_print(edit room, :change(1, words("kat"), words("fat cat")))
  expect display(room, "ann") == "⠍⠽ ⠋⠁⠞ ⠉⠁⠞ |"
}

test "a pupil carries on after both of the words that their last word was split into" {
  var room = typed_by("ann", "⠍⠽⠉⠁⠞", 12)
  in_print(edit room, :change(1, words("mycat"), words("my cat")))
  expect display(room, "ann") == "⠍⠽ ⠉⠁⠞|"
  type_text(edit room, "ann", " ⠎⠁⠞")
  expect first_line(room) == "my cat sat"
}

test "an added word stays off two displays that share the blanks where it goes" {
  var room = typed_by("bo", "  ⠎⠁⠞", 5)
  room.join("ann", 4)
  type_text(edit room, "ann", "⠉⠁⠞")
  press(edit room, "ann", :right)
  in_print(edit room, :change(1, words("sat"), words("also sat")))
  expect display(room, "ann") == "⠉⠁⠞ |" and display(room, "bo") == "  ⠎⠁⠞|"
}

test "a display that begins with a blank keeps it when the word before is removed" {
  var room = typed_by("ann", " ⠎⠁⠞", 12)
  room.join("bo", 12)
  type_text(edit room, "bo", "⠉⠁⠞")
  in_print(edit room, :change(1, words("cat"), []))
  expect display(room, "ann") == " ⠎⠁⠞|"
}

test "a pupil's cells don't run into a word that replaced the one just beyond their display" {
  var room = typed_by("ann", "⠉⠁⠞ ", 12)
  room.join("bo", 12)
  press(edit room, "bo", :bottom)
  type_text(edit room, "bo", "⠥⠃")
  in_print(edit room, :change(1, words("ub"), words("up")))
  type_text(edit room, "ann", "⠎⠁⠞")
  expect first_line(room) == "cat sat up"
}

// ## Empty displays

// Ann has backspaced over the "s" of "cats", so her empty display stands right after "cat".
fn after_a_split_word() -> Classroom {
  var room = typed_by("ann", "⠉⠁⠞⠎", 3)
  room.strike("ann", :backspace)
  expect display(room, "ann") == "|"
  room
}

test "typing on an empty display doesn't run into a word that replaced the one just before it" {
  var room = after_a_split_word()
  in_print(edit room, :change(1, words("cat"), words("dog")))
  expect display(room, "ann") == "|"
  type_text(edit room, "ann", "⠎⠁⠞")
  expect first_line(room) == "dog sat"
}

test "an empty display stays apart from the next word when those around it are removed" {
  var room = after_a_split_word()
  in_print(edit room, :change(1, [], words("go on")))
  in_print(edit room, :change(1, words("cat go"), []))
  expect display(room, "ann") == "|"
  type_text(edit room, "ann", "⠎⠁⠞")
  expect first_line(room) == "sat on"
}

test "a remark on a line of blanks goes after what's typed on an empty display there" {
  var room = typed_by("ann", "    ", 3)
  in_print(edit room, :change(1, [], words("Good")))
  expect display(room, "ann") == "|"
  type_text(edit room, "ann", "⠉⠁⠞")
  expect first_line(room) == "cat Good"
}

test "a removal at an empty display waits while the pupil types ahead of a remark" {
  var room = typed_by("ann", "⠍⠽ ⠉⠁⠞ ", 6)
  edits = [PrintEdit.change(1, [], words("Good")), :change(1, words("cat"), [])]
  for index in each([0, 1], [1, 0]) { in_print(edit room, edits[index]) }
  type_text(edit room, "ann", "⠎")
  expect display(room, "ann") == "⠎| ⠠⠛⠙" and waiting(room, "ann") == 1
}

test "another pupil's typing is shown on an empty display that has a remark waiting" {
  var room = Classroom.new()
  for name in ["ann", "bo"] { room.join(name, 12) }
  in_print(edit room, :change(1, [], words("Good")))
  type_text(edit room, "bo", "⠉⠁⠞")
  expect display(room, "ann") == "|⠉⠁⠞ ⠠⠛⠙"
}

// ## Notices at the end of a line

// Ann has typed "my cat" and is still there. The line below hers has "hen".
fn above_a_line(width: Int) -> Classroom {
  var room = ann_alone_at_top("⠍⠽ ⠉⠁⠞\n⠓⠢", width)
  press(edit room, "ann", :route(6))
  room
}

test "a line that's removed or added below a pupil waits while they carry on typing" {
  var room = above_a_line(12)
  in_print(edit room, each(PrintEdit.remove(2, words("hen")), PrintEdit.insert(2, [])))
  for pattern in ["⠎", " ", "⠎"] {
    type_text(edit room, "ann", pattern)
    expect waiting(room, "ann") == 1
  }

  press(edit room, "ann", :visit)
  expect room.reader("ann").notices.waiting.is_empty()
}

test "a removed line waits when the line above it is corrected and lengthened in print" {
  var room = above_a_line(12)
  in_print(edit room, :remove(2, words("hen")))
  in_print(edit room, :change(1, words("my cat"), words("a cat sat")))
  expect display(room, "ann") == "⠁ ⠉⠁⠞| ⠎⠁⠞" and waiting(room, "ann") == 1
}

test "a visit leads to a remark, and not to what the pupil has typed ahead of it since" {
  var room = above_a_line(6)
  in_print(edit room, :change(1, [], words("well done")))
  type_text(edit room, "ann", " ⠎⠁⠞ ⠕⠝ ⠍⠽ ⠍⠁⠞")
  press(edit room, "ann", :visit)
  expect display(room, "ann") == "|⠺⠑⠇⠇"
}

// ## Whole lessons

type Few = Int where 0 <= it <= 4

// "the" and "but" can each be typed in a way that the translator wouldn't choose.
table Typing | patterns: Str {
  the        | "⠞⠓⠑ "
  but        | "⠃⠥⠞ "
  letter     | "⠁"
  stray      | "⠸"
  space      | " "
}

type Vocabulary = the | but | a | elephant

// A line or a word is chosen by its index, modulo how many there are.
type Step =
  | types(Typing)
  | enter
  | backspace
  | moves(reader.Move)
  | resizes(Few)
  | adds(List<Vocabulary>)
  | inserts(line: Few, List<Vocabulary>)
  | removes(line: Few)
  | rewrites(line: Few, List<Vocabulary>)
  | corrects(line: Few, word: Few, Vocabulary)
  | adds_word(line: Few, before: Few, Vocabulary)
  | appends(line: Few, List<Vocabulary>)
  | removes_word(line: Few, word: Few)

fn names(vocabulary: [Vocabulary]) -> List<Text> { vocabulary.map(word => "{word}") }

// The cells of every word on the page, in order.
fn spellings(room: Classroom) -> List<List<u8>> {
  lines_of(room.page).flat_map(line => line.words().map(word => word.cells))
}

// Whether `longer` is `shorter` with some words put in.
fn has_in_order(longer: [List<u8>], shorter: [List<u8>]) -> Bool {
  var found = 0
  for word in longer {
    if shorter.get(found) == word { found += 1 }
  }

  found == shorter.size
}

// Takes a step. If it's in print, the page then has to read as that edit to plain text would, and
// adding or removing words has to leave the others spelled as they were.
fn take_step(edit room: Classroom, braille: BrailleTable, name: Str, step: Step) {
  lines = lines_of(room.page)
  spelled = spellings(room)
  var text = lines.map(line => line.print(braille))
  match step {
    :types(typing) => return type_text(edit room, name, typing.patterns)
    :enter => return room.strike(name, :enter)
    :backspace => return room.strike(name, :backspace) catch :edge {}
    :moves(move) => return press(edit room, name, move) catch _ {}
    :resizes(size) => return room.join(name, 1 + 3 * size)
    :adds(new) => {
      if room.page.marks.size == 1 and not new.is_empty() { text.clear() }
      apply(edit room, braille, :add(names(new)))
      text.push(names(new))
    }
    :inserts(line, new) => {
      apply(edit room, braille, :insert(lines[line % lines.size].id, names(new)))
      text.insert(line % lines.size, names(new))
    }
    :removes(line) => {
      at = line % lines.size
      apply(edit room, braille, :remove(lines[at].id, text.remove(at)))
      if text.is_empty() { text.push([]) }
    }
    :rewrites(line, new) => {
      at = line % lines.size
      apply(edit room, braille, :change(lines[at].id, text[at], names(new)))
      text[at] = names(new)
    }
    :corrects(line, word, new) => {
      at = line % lines.size
      quoted = text[at]
      if quoted.is_empty() { return }
      text[at][word % quoted.size] = new.name
      apply(edit room, braille, :change(lines[at].id, quoted, text[at]))

      after = lines_of(room.page)[at].words()
      for index, before in lines[at].words() {
        if quoted[index] == text[at][index] { expect after[index].cells == before.cells }
      }
    }
    :adds_word(line, before, new) => {
      at = line % lines.size
      quoted = text[at]
      text[at].insert(before % (quoted.size + 1), new.name)
      apply(edit room, braille, :change(lines[at].id, quoted, text[at]))
    }
    :appends(line, new) => {
      at = line % lines.size
      apply(edit room, braille, :change(lines[at].id, [], names(new)))
      text[at].append(names(new))
    }
    :removes_word(line, word) => {
      at = line % lines.size
      quoted = text[at]
      if quoted.is_empty() { return }
      _ = text[at].remove(word % quoted.size)
      apply(edit room, braille, :change(lines[at].id, quoted, text[at]))
    }
  }

  expect lines_of(room.page).map(line => line.print(braille)) == text
  if step is :adds(_) | :inserts(_, _) | :adds_word(_, _, _) | :appends(_, _) {
    expect has_in_order(spellings(room), spelled)
  } else if step is :removes(_) | :removes_word(_, _) {
    expect has_in_order(spelled, spellings(room))
  }
}

test "in any lesson, print edits do what they say, and every notice can be read" (
  steps: List<(Bool, Step)>,
) {
  braille = english()
  var room = ann_alone_at_top("⠞⠓⠑ ⠃⠥⠞ ⠞⠓⠑ ⠞⠓⠑ ⠃⠥⠞\n⠁ ⠞⠓⠑", 7)
  room.join("bo", 4)
  for (is_ann, step) in steps {
    take_step(edit room, braille, if is_ann { "ann" } else { "bo" }, step)
    for name in ["ann", "bo"] {
      expect room.reader(name).place.cells(room.page).size <= room.reader(name).width
    }
  }

  ids = lines_of(room.page).map(line => line.id)
  expect Set.of(ids).size == ids.size

  for name in ["ann", "bo"] {
    for _ in 0..room.page.marks.size {
      press(edit room, name, :visit) catch :no_notices { break }
    }

    expect room.reader(name).notices.waiting.is_empty()
  }
}
