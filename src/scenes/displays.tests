// What a pupil feels, and is told of, when words and lines near their display change.
import server/scenarios
import ./clients {
  begin_answer, begin_lesson, erase, join_braille, join_print, print_of, receive, send, with_answer,
  with_server,
}

with scenarios

// ## Added and replaced words

test "a word that's added at two spaces stays off a display that ends between them" {
  with_server(() => {
    begin_lesson(7, "134-13456-0-14-1-2345-0-0-234-1-2345")
    _ = send("asha", "top")
    expect send("asha", "route 7") == "row 7 ⠍⠽␣⠉⠁⠞␣\nok"
    expect send("teacher", "change 1 | sat | also sat") == "line 1 after 0 | my cat also sat\nok"
    expect receive("asha") == "notices 1"
  })
}

test "a print edit among the words on a display is shown at once" {
  with_server(() => {
    begin_lesson(12, "134-13456-0-13-1-2345-0")
    _ = send("teacher", "change 1 | kat | cat")
    expect receive("asha") == "row 7 ⠍⠽␣⠉⠁⠞␣"
    _ = send("teacher", "change 1 | cat | fat cat")
    expect receive("asha") == "row 11 ⠍⠽␣⠋⠁⠞␣⠉⠁⠞␣"
  })
}

test "a word that's added after an indent on a display is shown at once" {
  with_server(() => {
    begin_lesson(12, "0-0-134-13456-0-14-1-2345")
    _ = send("teacher", "change 1 | my | 1. my")
    expect receive("asha") == "row 12 ␣␣⠼⠁⠲␣⠍⠽␣⠉⠁⠞"
  })
}

// ## Removed words and lines

test "an empty display stays empty when the word before it is removed" {
  with_server(() => {
    begin_lesson(6, "134-13456-0-14-1-2345-0")
    _ = send("teacher", "change 1 | cat |")
    expect receive("asha") == "notices 1"
    expect send("asha", "type 234-1-2345") == "row 3 ⠎⠁⠞\nok"
    expect receive("teacher") == "line 1 after 0 | my sat"
  })
}

test "an empty display stays empty when the line below it is removed" {
  with_server(() => {
    begin_lesson(6, "134-13456-0-14-1-2345-0")
    _ = send("teacher", "add Pets")
    expect receive("asha") == "notices 1"
    _ = send("teacher", "change 1 | my |")
    expect receive("asha") == "notices 2"
    expect send("teacher", "remove 2 | Pets") == "gone 2\nok"
    expect receive("asha") == ""
  })
}

test "a pupil whose empty line is removed lands at the end of the line above" {
  with_server(() => {
    begin_answer()
    _ = send("teacher", "remove 2 |")
    expect receive("asha") == "row 10 ⠠⠐⠝␣⠁␣⠏⠑⠞⠲\nnotices 1"
  })
}

test "an add with no words puts a line below an empty page's, which can then be removed" {
  with_server(() => {
    _ = join_print("teacher")
    _ = join_braille("pupil1", 12)
    expect send("teacher", "add") == "line 2 after 1 |\nok"
    expect receive("pupil1") == "notices 1"
    expect send("teacher", "remove 1 |") == "gone 1\nok"
    _ = send("pupil1", "type 14-1-2345")
    expect receive("teacher") == "line 2 after 0 | cat"
  })
}

test "a removed word takes its blank along, if the cursor was at its start" {
  with_answer(() => {
    _ = send("pupil1", "route 4")
    _ = send("teacher", "change 2 | the |")
    expect receive("pupil1") == "row 4 ⠼⠁⠲␣⠅⠁⠞"
  })
}

test "a removed word leaves its blank, if the cursor was inside it" {
  with_answer(() => {
    _ = send("pupil1", "route 5")
    _ = send("teacher", "change 2 | the |")
    expect receive("pupil1") == "row 4 ⠼⠁⠲␣␣⠅⠁⠞"
    _ = send("pupil1", "type 134-13456")
    expect print_of(2) == "1. my kat"
  })
}

test "what's restored or typed after a word that print took away stays apart from the next" {
  with_answer(() => {
    erase(8)
    _ = send("pupil1", "type 0-1-0-12-24-1245-0-13-1-2345-0-234-1-2345\nleft\nleft\nleft\nleft")
    erase(4)
    expect print_of(2) == "1. a big sat"

    (before, after) = each(("", "restore"), ("top", "restore"), ("", "type 0-13-1-2345"))
    (words, line) = each(("a big | my", "1. my kat sat"), ("big |", "1. a kat sat"))
    if not before.is_empty() { _ = send("pupil1", before) }
    _ = send("teacher", "change 2 | {words}")
    _ = send("pupil1", after)
    expect print_of(2) == line
  })
}

// ## Notices of removals

// Asha's display of 6 cells has "my kat", and she has read the line below it too.
fn read_two_lines() {
  _ = join_print("teacher")
  _ = send("teacher", "add my kat\nadd second line")
  expect join_braille("asha", 6) == "row 0 ⠍⠽␣⠅⠁⠞\nnotices 0\nok"
  _ = send("asha", "next\nnext\ntop")
}

test "a removal goes on waiting when a word beside it is corrected on the display" {
  with_server(() => {
    read_two_lines()
    _ = send("teacher", "remove 2 | second line")
    expect receive("asha") == "notices 1"
    _ = send("teacher", "change 1 | kat | cat")
    expect receive("asha") == "row 0 ⠍⠽␣⠉⠁⠞"
    expect send("asha", "right") == "row 1 ⠍⠽␣⠉⠁⠞\nok"
    expect send("asha", "visit") == "row 6 ⠍⠽␣⠉⠁⠞\nnotices 0\nok"
  })
}

test "a removal in braille waits beside an unread change on the display" {
  with_server(() => {
    read_two_lines()
    _ = send("teacher", "change 1 | kat | cat")
    expect receive("asha") == "row 0 ⠍⠽␣⠉⠁⠞"
    _ = join_braille("ravi", 6)
    _ = send("ravi", "next\nbackspace")
    expect receive("asha") == "notices 1"
    expect send("asha", "right") == "row 1 ⠍⠽␣⠉⠁⠞\nok"
  })
}

test "a removal goes on waiting when a word is written in print where it was" {
  with_server(() => {
    _ = join_print("teacher")
    _ = join_braille("asha", 12)
    _ = send("teacher", "add Pets\nadd big cat")
    _ = send("asha", "visit\nback")
    _ = send("teacher", "change 2 | big |\nchange 2 | cat | my cat")
    expect receive("asha") == "notices 1"
    expect send("asha", "next") == "row 0 ⠍⠽␣⠉⠁⠞\nok"
    expect send("asha", "visit") == "notices 0\nok"
  })
}
