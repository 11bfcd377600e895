// Words that a teacher adds at the end of a line where a pupil is writing.
import server/scenarios
import ./clients {
  begin_answer, begin_lesson, erase, full_row, join_braille, join_print, print_of, receive, rejoin,
  send, with_answer, with_question, with_server,
}

with scenarios

test "a remark waits for a pupil who has paused after a space, and follows their sentence" {
  with_server(() => {
    begin_lesson(12, "134-13456-0-14-1-2345-0")
    expect send("teacher", "change 1 | | Please add a verb")
      == "line 1 after 0 | my cat Please add a verb\nok"
    expect receive("asha") == "notices 1"
    expect send("asha", "type 234-1-2345") == "row 10 ⠍⠽␣⠉⠁⠞␣⠎⠁⠞\nok"
    expect receive("teacher") == "line 1 after 0 | my cat sat Please add a verb"
    expect send("asha", "visit") == "row 0 ⠠⠏⠇⠂⠎⠑␣⠁⠙⠙␣⠁\nok"
    expect send("asha", "back") == "row 10 ⠍⠽␣⠉⠁⠞␣⠎⠁⠞\nok"
  })
}

test "a remark leaves alone the place after a space that a pupil goes back to" {
  with_server(() => {
    begin_lesson(12, "134-13456-0-14-1-2345-0")
    _ = send("teacher", "insert 1 | Pets")
    _ = send("asha", "visit")
    _ = send("teacher", "change 1 | | Please add a verb")
    expect receive("asha") == "notices 1"
    expect send("asha", "back") == "row 7 ⠍⠽␣⠉⠁⠞␣\nok"
  })
}

test "a remark on a pupil's empty line waits, and goes after what they type" {
  with_server(() => {
    begin_answer()
    expect send("teacher", "change 2 | | Good") == "line 2 after 1 | Good\nok"
    expect receive("asha") == "notices 1"
    _ = send("asha", "type 14-1-2345")
    expect receive("teacher") == "line 2 after 1 | cat Good"
  })
}

test "a remark leaves alone the empty line that a pupil goes back to" {
  with_server(() => {
    begin_lesson(12, "134-13456")
    _ = send("asha", "enter")
    _ = send("teacher", "insert 1 | Pets")
    _ = send("asha", "visit")
    _ = send("teacher", "change 2 | | Good")
    expect receive("asha") == "notices 1"
    expect send("asha", "back") == "row 0\nok"
    _ = send("asha", "type 14-1-2345")
    expect receive("teacher") == "line 2 after 1 | cat Good"
  })
}

test "a change to an empty page waits, though an add would be shown" {
  with_server(() => {
    _ = join_print("teacher")
    _ = join_braille("asha", 12)
    _ = send("teacher", "change 1 | | Good")
    expect receive("asha") == "notices 1"
    _ = send("asha", "type 14-1-2345")
    expect receive("teacher") == "line 1 after 0 | cat Good"
  })
}

test "a remark goes after what's restored at the end of its line, wherever anyone is reading" {
  with_answer(() => {
    (count, remark) = each((3, "Finish this"), (11, "Good"))
    erase(count)
    _ = send("pupil1", "top")
    if each(false, true) { _ = send("pupil2", "next") }
    _ = send("teacher", "change 2 | | {remark}")
    _ = send("pupil1", "restore")
    expect print_of(2) == "1. the kat {remark}"
  })
}

test "a change that quotes a word and only adds to it is a remark" {
  with_answer(() => {
    erase(3)
    _ = send("pupil1", "top")
    _ = send("teacher", "change 2 | the | the Good")
    _ = receive("pupil1")
    expect send("pupil1", "restore").starts_with("{full_row}\n")
    expect print_of(2) == "1. the kat Good"
  })
}

test "a change that also corrects a word isn't a remark, and can go ahead of a run" {
  with_answer(() => {
    erase(3)
    _ = send("pupil1", "top")
    _ = send("teacher", "change 2 | the | The Good")
    _ = send("pupil1", "restore")
    expect print_of(2) == "1. The Good kat"
  })
}

test "a remark goes after the runs of two pupils" {
  with_question(() => {
    _ = send("pupil1", "bottom\ntype 0-134-13456-0-14-1-2345")
    erase(4)
    _ = send("pupil1", "top")
    _ = send("pupil2", "bottom\nbackspace\nbackspace\nbackspace\ntop")
    _ = send("teacher", "change 3 | | Good")
    _ = send("pupil1", "restore")
    expect print_of(3) == "2. cat Good"
    _ = send("pupil2", "restore")
    expect print_of(3) == "2. my cat Good"
  })
}

test "a remark that has been visited stays on the display when the pupil signs in with fewer cells" {
  with_answer(() => {
    _ = send("teacher", "change 3 | | Good")
    expect receive("pupil1") == "notices 1"
    expect send("pupil1", "visit") == "row 4 ⠼⠃⠲␣⠠⠛⠙\nnotices 0\nok"
    expect rejoin("pupil1", 5) == "row 0 ⠠⠛⠙\nnotices 0\nok"
    expect send("pupil1", "back") == "row 3 ⠅⠁⠞\nok"
  })
}

// ## After an indent

const indented_cat = "␣␣⠉⠁⠞"

test "a remark goes after an indent, and after what the pupil types there" {
  with_answer(() => {
    _ = send("pupil1", "enter\ntype 0-0")
    _ = send("teacher", "change 4 | | Good")
    expect receive("pupil1") == "notices 1\nyours 1"
    expect send("pupil1", "type 14-1-2345").starts_with("row 5 {indented_cat}␣")
    expect print_of(4) == "cat Good"
  })
}

test "a remark goes after an indent, and after what the pupil restores there" {
  with_answer(() => {
    _ = send("pupil1", "enter\ntype 0-0-14-1-2345")
    erase(3)
    if each(false, true) { _ = send("pupil1", "top") }
    _ = send("teacher", "change 4 | | Good")
    expect send("pupil1", "restore").contains("row 5 {indented_cat}␣")
    expect print_of(4) == "cat Good"
  })
}

test "a remark goes after an indent and one more blank, though nobody is on that line" {
  with_question(() => {
    _ = send("pupil1", "mine\nenter\ntype 0-0\ntop")
    _ = send("teacher", "change 4 | | Good")
    _ = receive("pupil1")
    expect send("pupil1", "visit") == "row 3 ␣␣␣⠠⠛⠙\nnotices 0\nyours 0\nok"
  })
}
