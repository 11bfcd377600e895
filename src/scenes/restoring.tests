// Getting back what `backspace` erased.
import server/scenarios { wait }
import ./clients {
  erase, full_row, join_braille, join_print, print_of, receive, rejoin, restart, send,
  send_together, Stop, with_answer, with_server,
}

with scenarios

test "a pupil who held backspace down gets their own cells back, once" {
  with_answer(() => {
    expect send("pupil1", "restore") == "error nothing_erased"
    expect send("pupil1", "restore 1") == "error bad_arguments"
    erase(11)
    expect send("pupil1", "backspace") == "error not_yours"
    expect send("pupil2", "restore").ends_with("error nothing_erased")
    expect send("teacher", "restore") == "error unknown_command"
    expect send("pupil1", "restore") == "{full_row}\nok"
    expect receive("teacher") == "line 2 after 1 | 1. the kat"
    expect send("pupil1", "restore") == "error nothing_erased"
  })
}

test "a run survives a restart, and is restored from wherever the pupil has gone" {
  with_answer(() => {
    erase(4)
    _ = send("pupil1", "top")
    restart(each(Stop.all))
    _ = rejoin("pupil1", 12)
    expect send("pupil1", "restore") == "{full_row}\nok"
  })
}

test "a run carries on after a restart" {
  with_answer(() => {
    erase(4)
    restart(each(Stop.all))
    _ = rejoin("pupil1", 12)
    _ = send("pupil1", "backspace")
    expect send("pupil1", "restore") == "{full_row}\nok"
  })
}

test "only the latest run is restored" {
  with_answer(() => {
    erase(3)
    _ = send("pupil1", "left")
    erase(1)
    expect send("pupil1", "restore") == "row 7 ⠼⠁⠲␣⠞⠓⠑␣\nok"
    expect send("pupil1", "restore") == "error nothing_erased"
  })
}

test "a run comes back ahead of what was typed in its place" {
  with_answer(() => {
    erase(4)
    _ = send("pupil1", "type 0-234-1-2345")
    _ = receive("teacher")
    expect send("pupil1", "restore") == "{full_row}\nok"
    expect receive("teacher") == "line 2 after 1 | 1. the kat sat"
  })
}

test "a run follows print edits, until its line is removed" {
  with_answer(() => {
    erase(4)
    _ = send("teacher", "insert 1 | Animals\nchange 2 | the | my")
    _ = receive("pupil1")
    expect send("pupil1", "restore") == "row 10 ⠼⠁⠲␣⠍⠽␣⠅⠁⠞\nok"
    erase(4)
    expect send("teacher", "remove 2 | 1. my") == "gone 2\nok"
    _ = receive("pupil1")
    expect send("pupil1", "restore") == "error nothing_erased"
  })
}

test "a run doesn't outlive a page that's cleared" {
  with_answer(() => {
    erase(4)
    _ = send("teacher", "remove 1 | Name a pet.\nremove 3 | 2.\nremove 2 | 1. the")
    expect send("teacher", "add Do you like it?") == "line 2 after 0 | Do you like it?\nok"
    expect send("pupil1", "restore").ends_with("error nothing_erased")
    expect print_of(2) == "Do you like it?"
  })
}

test "every run on the page's only line is forgotten when that's removed" {
  with_server(() => {
    _ = join_print("teacher")
    for name in ["pupil1", "pupil2"] { _ = join_braille(name, 12) }
    _ = send("pupil1", "type 14-1-2345-0-125-1-2345\nbackspace")
    _ = send("pupil2", "right\nbackspace")
    expect send("teacher", "remove 1 | at ha").ends_with("line 1 after 0 |\nok")
    for name in ["pupil1", "pupil2"] {
      _ = receive(name)
      expect send(name, "restore") == "error nothing_erased"
    }
  })
}

test "a run outlives all of the other lines" {
  with_answer(() => {
    erase(4)
    _ = send("teacher", "remove 1 | Name a pet.\nremove 3 | 2.")
    _ = send("pupil1", "restore")
    expect receive("teacher") == "line 2 after 0 | 1. the kat"
  })
}

test "a run touches the word of an add that has filled the page since" {
  with_server(() => {
    _ = join_print("teacher")
    _ = join_braille("pupil1", 12)
    _ = send("pupil1", "type 14-1-2345")
    erase(3)
    _ = send("teacher", "add Good")
    _ = send("pupil1", "restore")
    expect print_of(1) == "catGd"
  })
}

test "a line break comes back with a new id, and the owner of the line that it splits" {
  with_answer(() => {
    _ = send("pupil1", "enter\ntype 234-1-2345")
    erase(7)
    expect join_print("parent").contains("| 1. the\nowner 2 pupil1\nline 3 after 2")
    expect send("pupil1", "restore") == "row 3 ⠎⠁⠞\nok"
    expect receive("teacher") == "line 2 after 1 | 1. the kat\nline 5 after 2 | sat\nowner 5 pupil1"
  })
}

test "another pupil gets a notice of what was restored" {
  with_answer(() => {
    erase(4)
    expect send("pupil2", "visit").ends_with("notices 0\nok")
    _ = send("pupil2", "back")
    _ = send("pupil1", "restore")
    expect receive("pupil2") == "notices 1"
    expect send("pupil2", "visit") == "row 8 ⠼⠁⠲␣⠞⠓⠑␣⠅⠁⠞\nnotices 0\nok"
  })
}

test "a run that doesn't fit is kept until it does" {
  with_answer(() => {
    erase(4)
    expect send("pupil2", "bottom\ntype {"⠁".repeat(19_974)}").ends_with("\nok")
    for name in ["pupil1", "teacher"] { _ = receive(name) }
    expect send("pupil1", "restore") == "error page_full"
    expect receive("teacher") == ""
    _ = send("pupil2", "backspace")
    expect send("pupil1", "restore") == "{full_row}\nok"
  })
}

test "a run on a line that has been given away is kept until the pupil may write there" {
  with_answer(() => {
    erase(4)
    _ = send("teacher", "give 2 | pupil2")
    expect send("pupil1", "restore") == "error not_yours"
    expect receive("teacher") == ""
    _ = send("teacher", "give 2 | {each("pupil1", "")}")
    expect send("pupil1", "restore") == "{full_row}\nok"
  })
}

test "a restore that races a correction and another pupil's restore loses nothing" {
  with_answer(() => {
    erase(4)
    _ = send("pupil2", "route 10\nbackspace\nbackspace")
    _ = send_together([
      ("pupil1", "restore"),
      ("pupil2", "restore"),
      ("teacher", "change 2 | the | my"),
    ])
    expect join_print("parent")
      .starts_with("line 1 after 0 | Name a pet.\nline 2 after 1 | 1. my kat\n")
  })
}

test "whatever fails, a run comes back just once" {
  with_answer(() => {
    erase(4)
    is_confirmed = simulate(() => send("pupil1", "restore")).ends_with("ok")
    if not is_confirmed { wait(10s) }  // It may still be on its way to the disk.

    restart(:power_cut)
    was_saved = rejoin("pupil1", 12).starts_with(full_row)
    expect was_saved or not is_confirmed
    expect send("pupil1", "restore")
      == if was_saved { "error nothing_erased" } else { "{full_row}\nok" }
    expect join_print("parent").contains("\nline 2 after 1 | 1. the kat\n")
  })
}
