// Signing in, and the requests of each side. Like the scenes in scenes/, which have the other
// subjects, these run the real main on a simulated network, disk and clock.
import server/scenarios { checkpoint, send_sigterm, write_bytes }
import ./scenes/clients {
  join_braille, join_print, question, receive, send, send_together, token, with_server,
}

with scenarios

test "the lesson in README.md runs as shown" {
  with_server(() => {
    expect join_print("teacher") == "line 1 after 0 |\nok"
    expect send("teacher", "add Name a pet.") == "line 1 after 0 | Name a pet.\nok"
    expect send("teacher", "add 1.") == "line 2 after 1 | 1.\nok"
    expect send("teacher", "give 2 | asha") == "owner 2 asha\nok"

    expect join_braille("asha", 12) == "row 0 {question}\nnotices 0\nok"
    expect send("asha", "mine") == "row 3 ⠼⠁⠲\nok"
    expect send("asha", "type 0-13-1-2345") == "row 7 ⠼⠁⠲␣⠅⠁⠞\nok"
    expect send("asha", "top") == "row 0 {question}\nok"

    expect receive("teacher") == "line 2 after 1 | 1. kat"
    expect send("teacher", "change 2 | kat | cat") == "line 2 after 1 | 1. cat\nok"

    expect receive("asha") == "notices 1\nyours 1"
    expect send("asha", "visit") == "row 4 ⠼⠁⠲␣⠉⠁⠞\nnotices 0\nyours 0\nok"
    expect send("asha", "back") == "row 0 {question}\nok"
  })
}

test "a display is sent a change to its own row, and a notice of any other" {
  with_server(() => {
    _ = join_braille("asha", 10)
    _ = join_braille("ravi", 10)
    _ = send("ravi", "type ⠓⠊")
    expect receive("asha") == "row 0 ⠓⠊"
    _ = send("ravi", "enter\ntype ⠁")
    expect receive("asha") == "notices 1"
    expect send("asha", "visit") == "row 0 ⠁\nnotices 0\nok"
    expect send("asha", "back") == "row 0 ⠓⠊\nok"
    expect send("asha", "stay") == "error not_visiting"
  })
}

test "nothing is shown or run without a token" {
  with_server(() => {
    (request, reason) = each(
      ("type 1", "bad_sign_in"),
      ("braille {token("asha")} 0", "bad_sign_in"),
      ("braille {token("asha")} 256", "bad_sign_in"),
      ("braille {token("stranger")} 20", "bad_token"),
      ("print {token("stranger")}", "bad_token"),
      ("x".repeat(2_000), "request_too_long"),
    )
    reply = write_bytes("stranger", "{request}\ntype 1\n", 10s)
    expect reply.bytes() == "bye {reason}\n"
    expect reply.is_closed()
    expect join_braille("asha", 20) == "row 0\nnotices 0\nok"
  })
}

test "a bad request is refused, and the connection carries on" {
  with_server(() => {
    _ = join_braille("asha", 20)
    for request in ["type", "type abc", "type 19", "next 2", "mine 2", "route -1", "route 21"] {
      expect send("asha", request) == "error bad_arguments"
    }

    expect send("asha", "route {"9".repeat(30)}") == "error bad_arguments"
    expect send("asha", "jump") == "error unknown_command"
    expect send("asha", "next") == "error edge"
    expect send("asha", "type 1") == "row 1 ⠁\nok"
  })
}

test "signing in again ends a pupil's older connection" {
  with_server(() => {
    _ = join_braille("asha", 10)
    expect send("home", "braille {token("asha")} 40") == "row 0\nnotices 0\nok"
    expect receive("asha") == "bye replaced"
  })
}

test "print shows what pupils type, as lines are split and joined" {
  with_server(() => {
    expect join_print("teacher") == "line 1 after 0 |\nok"
    _ = join_braille("asha", 20)
    _ = send("asha", "type 6-2346-0-0-14-1-456")
    expect receive("teacher") == "line 1 after 0 | The ca[456]"
    _ = send("asha", "route 3")
    expect receive("teacher") == ""

    _ = send("asha", "enter")
    expect receive("teacher") == "line 1 after 0 | The\nline 2 after 1 | ca[456]"
    expect join_print("parent") == "line 1 after 0 | The\nline 2 after 1 | ca[456]\nok"
    _ = send("asha", "backspace")
    expect receive("teacher") == "gone 2\nline 1 after 0 | The ca[456]"
  })
}

test "a teacher sets a question, and corrects the answer while the pupil reads elsewhere" {
  with_server(() => {
    _ = join_print("teacher")
    _ = join_braille("asha", 12)
    expect send("teacher", "add Name 2 pets.") == "line 1 after 0 | Name 2 pets.\nok"
    expect receive("asha") == "row 0 ⠠⠐⠝␣⠼⠃␣⠏⠑⠞⠎⠲"

    _ = send("asha", "bottom\nenter")
    expect receive("teacher") == "line 2 after 1 |"
    _ = send("asha", "type 14-1-456-0-125-15-1345\ntop")
    expect receive("teacher") == "line 2 after 1 | ca[456] hen"

    expect send("teacher", "change 2 | ca[456] | cat") == "line 2 after 1 | cat hen\nok"
    expect receive("asha") == "notices 1"
    expect send("asha", "visit") == "row 0 ⠉⠁⠞␣⠓⠑⠝\nnotices 0\nok"
  })
}

test "lines keep their ids as others come and go" {
  with_server(() => {
    _ = join_print("teacher")
    _ = send("teacher", "add one")
    expect send("teacher", "insert 1 | title") == "line 2 after 0 | title\nok"
    expect send("teacher", "remove 2 | title") == "gone 2\nok"
    expect send("teacher", "add") == "line 3 after 1 |\nok"
    expect send("teacher", "change 1 | | two") == "line 1 after 0 | one two\nok"
  })
}

test "a refused print edit changes nothing" {
  with_server(() => {
    _ = join_print("teacher")
    _ = send("teacher", "add one two")
    expect send("teacher", "change 1 | one two | 1 café") == "error no_braille café"
    expect send("teacher", "type 1") == "error unknown_command"
    for request in ["add a | b", "change 1 | one", "remove 1", "insert x | y"] {
      expect send("teacher", request) == "error bad_arguments"
    }

    expect join_print("parent") == "line 1 after 0 | one two\nok"
  })
}

test "pupils and a teacher who edit at once lose nothing" {
  with_server(() => {
    _ = join_print("teacher")
    _ = send("teacher", "add one\nadd two")
    for name in ["asha", "ravi"] { _ = join_braille(name, 20) }
    _ = send("ravi", "bottom")

    _ = send_together([
      ("asha", "type ⠓\ntype ⠊\ntype 0"),
      ("ravi", "type 0\ntype ⠥\ntype ⠏"),
      ("teacher", "insert 1 | title\nchange 2 | two | three"),
    ])
    expect join_print("parent")
      == "line 3 after 0 | title\nline 1 after 3 | hi one\nline 2 after 1 | three up\nok"
  })
}

test "when two people change the same word at once, one is refused" {
  with_server(() => {
    names: List<Text> = ["teacher", "parent"]
    for name in names { _ = join_print(name) }
    _ = send("teacher", "add one")

    replies = send_together(names.map(name => (name, "change 1 | one | {name}")))
    outcomes = replies.map(reply => "{reply.lines().last() else ""}")
    expect outcomes.sorted() == ["error no_match", "ok"]
  })
}

test "a shutdown doesn't wait for idle clients" {
  with_server(() => {
    _ = join_braille("asha", 20)
    _ = join_print("teacher")
    since = checkpoint()
    send_sigterm()
    expect since.exit_codes() == [0]
    expect checkpoint().at - since.at < 1000
  })
}
