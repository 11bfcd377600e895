// Lines that have owners.
import server/scenarios { start }
import ./clients {
  join_braille, join_print, question, receive, rejoin, restart, send, send_together, Stop,
  tokens_for, with_server,
}

with scenarios

// The teacher has line 1, which is the question, and each pupil has a line below it.
fn with_worksheet(scenario: fn()) {
  with_server(() => {
    _ = join_print("teacher")
    _ = send("teacher", "add Name a pet.\nadd 1.\nadd 2.")
    for index, name in ["teacher", "pupil1", "pupil2"] {
      expect send("teacher", "give {index + 1} | {name}") == "owner {index + 1} {name}\nok"
    }

    for name in ["pupil1", "pupil2"] {
      expect join_braille(name, 12) == "row 0 {question}\nnotices 0\nok"
    }

    scenario()
  })
}

// What a print client gets when it signs in to that worksheet.
const worksheet = """
  line 1 after 0 | Name a pet.
  owner 1 teacher
  line 2 after 1 | 1.
  owner 2 pupil1
  line 3 after 2 | 2.
  owner 3 pupil2
  ok
  """

// ## Giving lines

test "owners survive a restart" {
  with_worksheet(() => {
    restart(each(Stop.all))
    expect join_print("parent") == worksheet
  })
}

test "a line keeps its owner when their token is withdrawn" {
  with_worksheet(() => {
    start(["TOKENS={tokens_for(["parent"])}"])
    expect join_print("parent") == worksheet
    expect send("parent", "give 3 | pupil1") == "error no_person"
  })
}

test "a refused give changes no owner, and nor does a print edit" {
  with_worksheet(() => {
    for request in ["give 2 9 | pupil2", "give 9 | nobody", "give 2 0 |"] {
      expect send("teacher", request) == "error no_line"
    }

    expect send("teacher", "give 2 | nobody") == "error no_person"
    for request in ["give 2", "give | pupil1", "give", "give 9 x | nobody", "give 2 | pupil2 |"] {
      expect send("teacher", request) == "error bad_arguments"
    }

    expect send("pupil2", "give 2 | pupil2") == "error unknown_command"
    expect join_print("parent") == worksheet
    expect send("teacher", "give 2 | pupil1") == "ok"
    expect send("teacher", "change 2 | | Good") == "line 2 after 1 | 1. Good\nok"
  })
}

test "every print client is told of new owners in page order" {
  with_worksheet(() => {
    _ = join_print("parent")
    expect send("teacher", "insert 2 | Pets") == "line 4 after 1 | Pets\nok"
    _ = receive("parent")
    expect send("teacher", "give 3  2 4 3 | asha") == "owner 4 asha\nowner 2 asha\nowner 3 asha\nok"
    expect receive("parent") == "owner 4 asha\nowner 2 asha\nowner 3 asha"
    expect send("teacher", "give 3 2 |") == "owner 2\nowner 3\nok"
    expect send("teacher", "remove 4 | Pets") == "gone 4\nok"
  })
}

test "the page's only line keeps its owner when it's emptied and filled" {
  with_server(() => {
    _ = join_print("teacher")
    _ = send("teacher", "give 1 | asha\nadd one\nremove 1 | one\nadd two")
    expect join_print("parent") == "line 1 after 0 | two\nowner 1 asha\nok"
  })
}

// ## Writing on them

test "a pupil who holds backspace down empties their own line, and no other" {
  with_worksheet(() => {
    for key in ["type 1", "enter", "backspace"] { expect send("pupil1", key) == "error not_yours" }
    expect send("pupil1", "mine") == "row 3 ⠼⠁⠲\nok"
    _ = send("pupil1", "type 0-13-1-2345")
    expect receive("teacher") == "line 2 after 1 | 1. kat"

    for _ in 0..7 { expect send("pupil1", "backspace").ends_with("\nok") }
    expect send("pupil1", "backspace") == "error not_yours"
    expect join_print("parent") == worksheet.replace("| 1.", "|")
  })
}

test "a pupil begins a line of their own under a question, and can split it and join it" {
  with_worksheet(() => {
    _ = send("pupil1", "route 9")
    expect send("pupil1", "enter") == "error not_yours"
    _ = send("pupil1", "route 10")
    expect send("pupil1", "enter") == "row 0\nok"
    expect receive("teacher") == "line 4 after 1 |\nowner 4 pupil1"
    expect send("pupil1", "backspace") == "error not_yours"

    _ = send("pupil1", "type 14-1-2345")
    expect send("pupil1", "mine") == "row 3 ⠼⠁⠲\nok"
    expect send("pupil1", "mine") == "row 3 ⠉⠁⠞\nok"
    _ = send("pupil1", "left")
    _ = receive("teacher")
    _ = send("pupil1", "enter")
    expect receive("teacher") == "line 4 after 1 | ca\nline 5 after 4 | that\nowner 5 pupil1"
    _ = send("pupil1", "backspace")
    expect receive("teacher") == "gone 5\nline 4 after 1 | cat"
  })
}

test "free lines are split and joined, but not joined to one that has an owner" {
  with_worksheet(() => {
    expect send("teacher", "give 3 2 |") == "owner 2\nowner 3\nok"
    expect send("pupil1", "mine") == "error none_yours"
    _ = send("pupil1", "bottom\nenter")
    expect receive("teacher") == "line 4 after 3 |"
    expect send("pupil1", "backspace") == "row 3 ⠼⠃⠲\nok"
    expect send("pupil1", "previous") == "row 0 ⠼⠁⠲\nok"
    expect send("pupil1", "backspace") == "error not_yours"

    // Nor is a free line joined to the pupil's own, whichever is above.
    _ = send("teacher", "give {each(2, 3)} | pupil1")
    _ = send("pupil1", "next")
    expect send("pupil1", "backspace") == "error not_yours"
  })
}

test "two pupils who answer under one question at once each get a line" {
  with_worksheet(() => {
    _ = send_together([
      ("pupil1", "route 10\nenter\ntype 14-1-2345"),
      ("pupil2", "route 10\nenter\ntype 125-15-1345"),
    ])

    page = join_print("parent")
    expect page.starts_with("line 1 after 0 | Name a pet.\nowner 1 teacher\n")
    expect [(4, 5), (5, 4)].any(((first, second)) => {
      page.contains("| cat\nowner {first} pupil1") and page.contains("| hen\nowner {second} pupil2")
    })
  })
}

test "a stroke that races a give is either saved or refused" {
  with_worksheet(() => {
    _ = send("pupil2", "bottom")
    replies = send_together([("pupil2", "type 0-14-1-2345"), ("teacher", "give 3 | pupil1")])
    words = if replies[0] == "error not_yours" { "2." } else { "2. cat" }
    expect join_print("parent").ends_with("line 3 after 2 | {words}\nowner 3 pupil1\nok")
  })
}

// ## Notices on a pupil's own lines

test "a pupil's own correction is visited before an older change elsewhere" {
  with_worksheet(() => {
    _ = send("pupil1", "mine\ntype 0-13-1-2345\ntop")
    _ = send("pupil2", "mine\ntype 0-14-1-2345")
    expect receive("pupil1") == "notices 1"
    _ = send("teacher", "change 2 | kat | cat")
    expect receive("pupil1") == "notices 2\nyours 1"
    expect send("pupil1", "visit") == "row 4 ⠼⠁⠲␣⠉⠁⠞\nnotices 1\nyours 0\nok"
    expect send("pupil1", "visit") == "row 4 ⠼⠃⠲␣⠉⠁⠞\nnotices 0\nok"
    expect send("pupil1", "back") == "row 0 {question}\nok"
  })
}

test "a line that's given out of a longer change is visited first, and then the rest in order" {
  with_worksheet(() => {
    _ = send("teacher", "add 3.\nadd 4.\nadd 5.")
    for name in ["pupil1", "pupil2"] { expect receive(name) == "notices 1" }
    _ = send("teacher", "give 5 | pupil1")
    expect receive("pupil1") == "notices 3\nyours 1"
    expect receive("pupil2") == ""
    expect send("pupil1", "visit") == "row 0 ⠼⠙⠲\nnotices 2\nyours 0\nok"
    expect send("pupil1", "visit") == "row 0 ⠼⠉⠲\nnotices 1\nok"
    expect send("pupil1", "visit") == "row 0 ⠼⠑⠲\nnotices 0\nok"
  })
}

test "a change on a pupil's line has its own notice when a hundred others are waiting" {
  with_worksheet(() => {
    for _ in 0..110 { _ = send("teacher", "add a cat") }
    for _ in 0..110 { _ = send("pupil1", "visit") }
    expect send("pupil1", "visit") == "error no_notices"
    _ = send("pupil1", "back")
    for id in 4..114 { _ = send("teacher", "change {id} | cat | dog") }
    expect receive("pupil1").ends_with("notices 100")

    _ = send("teacher", "change 2 | | Good")
    expect receive("pupil1") == "notices 101\nyours 1"
    expect send("pupil1", "visit") == "row 4 ⠼⠁⠲␣⠠⠛⠙\nnotices 100\nyours 0\nok"
  })
}

test "yours is sent at sign-in, and follows a line from one owner to the next" {
  with_worksheet(() => {
    _ = send("teacher", "change 2 | | Good")
    restart(each(Stop.all))
    greeting = "row 0 {question}\nnotices 1"
    expect rejoin("pupil1", 12) == "{greeting}\nyours 1\nok"
    expect rejoin("pupil2", 12) == "{greeting}\nok"

    _ = join_print("parent")
    _ = send("parent", "give 2 | pupil2")
    expect receive("pupil1") == "yours 0" and receive("pupil2") == "yours 1"
  })
}

test "a removed line counts for the line above it, and a new one for itself" {
  with_worksheet(() => {
    _ = send("teacher", "remove 3 | 2.")
    expect receive("pupil1") == "notices 1\nyours 1"
    expect receive("pupil2") == "notices 1"
    _ = send("teacher", "add")
    expect receive("pupil1") == "notices 2"
    _ = send("teacher", "give 4 | pupil2")
    expect receive("pupil2") == "notices 2\nyours 1"
    expect send("pupil1", "visit") == "row 3 ⠼⠁⠲\nnotices 1\nyours 0\nok"
    expect send("pupil2", "visit") == "row 0\nnotices 1\nyours 0\nok"
  })
}
