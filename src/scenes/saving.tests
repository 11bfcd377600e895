// What survives restarts, power cuts and a failing disk.
import server/scenarios { set_disk_fault, wait }
import ./clients {
  begin_lesson, join_braille, join_print, receive, rejoin, restart, send, Stop, with_server,
}

with scenarios

test "a pupil's cells and place survive a power failure" {
  with_server(() => {
    expect join_braille("asha", 3) == "row 0\nnotices 0\nok"
    expect send("asha", "type ⠓⠊") == "row 2 ⠓⠊\nok"
    expect send("asha", "type 0-134-1") == "row 2 ⠍⠁\nok"
    expect send("asha", "left") == "row 1 ⠍⠁\nok"

    restart(:power_cut)
    expect rejoin("asha", 3) == "row 1 ⠍⠁\nnotices 0\nok"
    expect send("asha", "previous") == "row 0 ⠓⠊\nok"
  })
}

fn check_edit_under_faults(replay: Str) {
  with_server(() => {
    _ = join_print("teacher")
    _ = send("teacher", "add one and two")
    reply = simulate(replay: replay, () => send("teacher", "change 1 | one and two | 1 and 2"))
    if not reply.ends_with("ok") { wait(10s) }  // It may still be on its way to the disk.

    page = join_print("parent")
    was_saved = page == "line 1 after 0 | 1 and 2\nok"
    was_dropped = page == "line 1 after 0 | one and two\nok"
    expect was_saved or (was_dropped and not reply.ends_with("ok"))
  })
}

test "whatever fails, an edit is saved whole or not at all, and a confirmed one is kept" {
  check_edit_under_faults("")
}

test "an edit is saved whole when its connection is reset during a slow save" {
  faults = "random_fault(step, 1), random_fault(step, 2), random_fault(step, 4)"
  check_edit_under_faults("{faults}, order(3368435552), dice(100517035479)")
}

test "whatever fails, a pupil's confirmed cells are kept, in order and with their cursor" {
  with_server(() => {
    _ = join_braille("asha", 20)
    reply = simulate(() => send("asha", "type ⠓\ntype ⠊"))
    confirmed = reply.lines().count(line => line == "ok")
    if confirmed < 2 { wait(10s) }  // A cell may still be on its way to the disk.

    restart(:power_cut)
    greetings = ["row 0", "row 1 ⠓", "row 2 ⠓⠊"].map(row => "{row}\nnotices 0\nok")
    expect greetings[confirmed..].has(rejoin("asha", 20))
  })
}

test "waiting notices and the place to go back to survive a restart" {
  with_server(() => {
    _ = join_print("teacher")
    _ = send("teacher", "add my kat\nadd hen\nadd pig\nadd cub")
    _ = join_braille("asha", 6)
    _ = send("asha", "right")
    _ = send("teacher", "change 2 | hen | bat\nchange 3 | pig | mug\nremove 4 | cub")
    expect receive("asha").ends_with("notices 2")
    expect send("asha", "visit") == "row 0 ⠃⠁⠞\nnotices 1\nok"

    restart(each(Stop.all))
    expect rejoin("asha", 6) == "row 0 ⠃⠁⠞\nnotices 1\nok"

    // The removal was joined to the change before it, and still waits once that has been read.
    expect send("asha", "next") == "row 0 ⠍⠥⠛\nok"
    expect send("asha", "visit") == "row 3 ⠍⠥⠛\nnotices 0\nok"
    expect send("asha", "back") == "row 1 ⠍⠽␣⠅⠁⠞\nok"
  })
}

test "a change that's made after a restart waits for a pupil who hasn't come back yet" {
  with_server(() => {
    begin_lesson(6, "134-13456-0-14-1-2345")
    restart(each(Stop.all))
    _ = join_print("parent")
    expect send("parent", "insert 1 | Pets") == "line 2 after 0 | Pets\nok"
    expect rejoin("asha", 6) == "row 6 ⠍⠽␣⠉⠁⠞\nnotices 1\nok"
  })
}

test "a cell that can't be saved ends the connection, and nobody sees it" {
  with_server(() => {
    _ = join_braille("asha", 20)
    set_disk_fault(:full)
    expect send("asha", "type ⠓\ntype ⠊") == "bye save_failed"
    expect join_print("teacher") == "line 1 after 0 |\nok"

    set_disk_fault(:ok)
    expect rejoin("asha", 20) == "row 0\nnotices 0\nok"
  })
}
