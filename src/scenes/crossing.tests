// Changes that land on a row while a key that leaves it is on its way (rule 13).
import server/scenarios { close, set_disk_fault }
import ./clients {
  erase, full_row, join_braille, join_print, question, receive, send, send_overlapping,
  send_together, with_answer,
}

with scenarios

const corrected = "⠼⠁⠲␣⠞⠓⠑␣⠉⠁⠞"

// What pupil1 is sent for a key that arrives while the teacher's edit is being saved.
fn cross(print_edit: Text, key: Text) -> Text {
  send_overlapping([(0ms, "teacher", print_edit), (5ms, "pupil1", key)])[1]
}

test "a correction that crosses the key that leaves its row waits as a notice" {
  with_answer(() => {
    (key, row) = each(("next", "⠼⠃⠲"), ("top", question))
    expect cross("change 2 | kat | cat", key) == "row 0 {row}\nnotices 1\nyours 1\nok"
    expect send("pupil1", "visit") == "row 8 {corrected}\nnotices 0\nyours 0\nok"
  })
}

test "a correction that was sent before the key is read" {
  with_answer(() => {
    _ = send("teacher", "change 2 | kat | cat")
    expect receive("pupil1") == "row 11 {corrected}"
    expect send("pupil1", "next") == "row 0 ⠼⠃⠲\nok"
  })
}

test "a classmate's typing that crosses a key waits too" {
  with_answer(() => {
    _ = send("pupil2", "bottom\nleft")
    _ = send("pupil1", "bottom")
    expect send_overlapping([(0ms, "pupil2", "type 1"), (5ms, "pupil1", "top")])[1]
      == "row 0 {question}\nnotices 1\nok"
  })
}

test "a correction that crosses a restore on another row waits" {
  with_answer(() => {
    erase(4)
    _ = send("pupil1", "top")
    expect cross("change 1 | pet. | cat.", "restore") == "{full_row}\nnotices 1\nok"
  })
}

test "a correction that was sent is read, though the key crosses another change" {
  with_answer(() => {
    _ = send("teacher", "change 2 | kat | cat")
    _ = receive("pupil1")
    (print_edit, shown) =
      each(("change 2 | 1. | 7.", "row 0 ⠼⠛⠲"), ("insert 1 | Pets", "row 0 ⠠⠏⠑⠞⠎"))
    expect cross(print_edit, "next").starts_with("row 0 ⠼⠃⠲\nnotices 1\n")
    expect send("pupil1", "visit").starts_with(shown)
    expect send("pupil1", "visit") == "error no_notices"
  })
}

test "an older change waits if it's drawn onto the row by an edit that crosses the key" {
  with_answer(() => {
    _ = send("teacher", "change 2 | | Good")
    expect receive("pupil1") == "notices 1\nyours 1"
    expect cross("change 2 | the |", "next") == "row 0 ⠼⠃⠲\nnotices 2\nyours 2\nok"
  })
}

test "a correction that crosses a key that stays on its row is sent with the reply, and is read" {
  with_answer(() => {
    expect cross("change 2 | kat | cat", "left") == "row 10 {corrected}\nok"
    expect send("pupil1", "next") == "row 0 ⠼⠃⠲\nok"
  })
}

test "a correction on the row that a key reaches is sent or waits, though an edit pushes it off" {
  with_answer(() => {
    _ = send("pupil1", "top")
    _ = send("teacher", "change 2 | kat | cat")
    _ = join_print("parent")
    replies = send_together([
      ("pupil1", "next"),
      ("teacher", "change 2 | the | elephant"),
      ("parent", "give 3 | pupil2"),
    ])
    expect replies[0].contains(corrected) or send("pupil1", "visit").contains("row 0 ⠉⠁⠞\n")
  })
}

test "a row is sent before the next key is taken up, though that has already arrived" {
  with_answer(() => {
    set_disk_fault(:slow(1s))
    expect send("pupil1", "next\ntop") == "row 0 ⠼⠃⠲\nok"
  })
}

test "a correction is read once its row has been sent at sign-in" {
  with_answer(() => {
    close("pupil1")
    _ = send("teacher", "change 2 | kat | cat")
    expect join_braille("pupil1", 12) == "row 11 {corrected}\nnotices 0\nok"
    expect send("pupil1", "next") == "row 0 ⠼⠃⠲\nok"
  })
}
