// These tests run the real main on a simulated network, disk and clock.
import random
import server/scenarios { checkpoint, close, send_sigterm, set_disk_fault, write_bytes }
import ./cells { Cell, from_dots, to_dots, to_patterns }
import ./scenes/clients {
  erase, full_row, join_braille, join_print, question, receive, send, send_overlapping,
  send_together, token, with_answer, with_server,
}

with scenarios

test "a display is sent a change to its own row, and a notice of any other" {
  with_server(() => {
    _ = join_braille("asha", 10)
    _ = join_braille("ravi", 10)
    _ = send("ravi", "type ⠓⠊")
    expect receive("asha") == "row 0 ⠓⠊"
    _ = send("ravi", "enter\ntype ⠁")
    expect receive("asha") == "notices 1"
    expect send("asha", "visit") == "row 0 ⠁\nnotices 0\nok"
    expect send("asha", "back") == "row 0 ⠓⠊\nok"
    expect send("asha", "stay") == "error not_visiting"
  })
}

test "nothing is shown or run without a token" {
  with_server(() => {
    (request, reason) = each(
      ("type 1", "bad_sign_in"),
      ("braille {token("asha")} 0", "bad_sign_in"),
      ("braille {token("asha")} 256", "bad_sign_in"),
      ("braille {token("stranger")} 20", "bad_token"),
      ("print {token("stranger")}", "bad_token"),
      ("x".repeat(2_000), "request_too_long"),
    )
    reply = write_bytes("stranger", "{request}\ntype 1\n", 10s)
    expect reply.bytes() == "bye {reason}\n"
    expect reply.is_closed()
    expect join_braille("asha", 20) == "row 0\nnotices 0\nok"
  })
}

test "a bad request is refused, and the connection carries on" {
  with_server(() => {
    _ = join_braille("asha", 20)
    for request in ["type", "type abc", "type 19", "next 2", "mine 2", "route -1", "route 21"] {
      expect send("asha", request) == "error bad_arguments"
    }

    expect send("asha", "route {"9".repeat(30)}") == "error bad_arguments"
    expect send("asha", "jump") == "error unknown_command"
    expect send("asha", "next") == "error edge"
    expect send("asha", "type 1") == "row 1 ⠁\nok"
  })
}

test "signing in again ends a pupil's older connection" {
  with_server(() => {
    _ = join_braille("asha", 10)
    expect send("home", "braille {token("asha")} 40") == "row 0\nnotices 0\nok"
    expect receive("asha") == "bye replaced"
  })
}

test "print shows what pupils type, as lines are split and joined" {
  with_server(() => {
    expect join_print("teacher") == "line 1 after 0 |\nok"
    _ = join_braille("asha", 20)
    _ = send("asha", "type 6-2346-0-0-14-1-456")
    expect receive("teacher") == "line 1 after 0 | The ca[456]"
    _ = send("asha", "route 3")
    expect receive("teacher") == ""

    _ = send("asha", "enter")
    expect receive("teacher") == "line 1 after 0 | The\nline 2 after 1 | ca[456]"
    expect join_print("parent") == "line 1 after 0 | The\nline 2 after 1 | ca[456]\nok"
    _ = send("asha", "backspace")
    expect receive("teacher") == "gone 2\nline 1 after 0 | The ca[456]"
  })
}

test "a teacher sets a question, and corrects the answer while the pupil reads elsewhere" {
  with_server(() => {
    _ = join_print("teacher")
    _ = join_braille("asha", 12)
    expect send("teacher", "add Name 2 pets.") == "line 1 after 0 | Name 2 pets.\nok"
    expect receive("asha") == "row 0 ⠠⠐⠝␣⠼⠃␣⠏⠑⠞⠎⠲"

    _ = send("asha", "bottom\nenter")
    expect receive("teacher") == "line 2 after 1 |"
    _ = send("asha", "type 14-1-456-0-125-15-1345\ntop")
    expect receive("teacher") == "line 2 after 1 | ca[456] hen"

    expect send("teacher", "change 2 | ca[456] | cat") == "line 2 after 1 | cat hen\nok"
    expect receive("asha") == "notices 1"
    expect send("asha", "visit") == "row 0 ⠉⠁⠞␣⠓⠑⠝\nnotices 0\nok"
  })
}

test "lines keep their ids as others come and go" {
  with_server(() => {
    _ = join_print("teacher")
    _ = send("teacher", "add one")
    expect send("teacher", "insert 1 | title") == "line 2 after 0 | title\nok"
    expect send("teacher", "remove 2 | title") == "gone 2\nok"
    expect send("teacher", "add") == "line 3 after 1 |\nok"
    expect send("teacher", "change 1 | | two") == "line 1 after 0 | one two\nok"
  })
}

test "a refused print edit changes nothing" {
  with_server(() => {
    _ = join_print("teacher")
    _ = send("teacher", "add one two")
    expect send("teacher", "change 1 | one two | 1 café") == "error no_braille café"
    expect send("teacher", "type 1") == "error unknown_command"
    for request in ["add a | b", "change 1 | one", "remove 1", "insert x | y"] {
      expect send("teacher", request) == "error bad_arguments"
    }

    expect join_print("parent") == "line 1 after 0 | one two\nok"
  })
}

test "pupils and a teacher who edit at once lose nothing" {
  with_server(() => {
    _ = join_print("teacher")
    _ = send("teacher", "add one\nadd two")
    for name in ["asha", "ravi"] { _ = join_braille(name, 20) }
    _ = send("ravi", "bottom")

    _ = send_together([
      ("asha", "type ⠓\ntype ⠊\ntype 0"),
      ("ravi", "type 0\ntype ⠥\ntype ⠏"),
      ("teacher", "insert 1 | title\nchange 2 | two | three"),
    ])
    expect join_print("parent")
      == "line 3 after 0 | title\nline 1 after 3 | hi one\nline 2 after 1 | three up\nok"
  })
}

test "when two people change the same word at once, one is refused" {
  with_server(() => {
    names: List<Text> = ["teacher", "parent"]
    for name in names { _ = join_print(name) }
    _ = send("teacher", "add one")

    replies = send_together(names.map(name => (name, "change 1 | one | {name}")))
    outcomes = replies.map(reply => "{reply.lines().last() else ""}")
    expect outcomes.sorted() == ["error no_match", "ok"]
  })
}

test "a shutdown doesn't wait for idle clients" {
  with_server(() => {
    _ = join_braille("asha", 20)
    _ = join_print("teacher")
    since = checkpoint()
    send_sigterm()
    expect since.exit_codes() == [0]
    expect checkpoint().at - since.at < 1000
  })
}

const corrected = "⠼⠁⠲␣⠞⠓⠑␣⠉⠁⠞"

// What pupil1 is sent for a key that arrives while the teacher's edit is being saved.
fn cross(print_edit: Text, key: Text) -> Text {
  send_overlapping([(0ms, "teacher", print_edit), (5ms, "pupil1", key)])[1]
}

test "a correction that crosses the key that leaves its row waits as a notice" {
  with_answer(() => {
    (key, row) = each(("next", "⠼⠃⠲"), ("top", question))
    expect cross("change 2 | kat | cat", key) == "row 0 {row}\nnotices 1\nyours 1\nok"
    expect send("pupil1", "visit") == "row 8 {corrected}\nnotices 0\nyours 0\nok"
  })
}

test "a correction that was sent before the key is read" {
  with_answer(() => {
    _ = send("teacher", "change 2 | kat | cat")
    expect receive("pupil1") == "row 11 {corrected}"
    expect send("pupil1", "next") == "row 0 ⠼⠃⠲\nok"
  })
}

test "a classmate's typing that crosses a key waits too" {
  with_answer(() => {
    _ = send("pupil2", "bottom\nleft")
    _ = send("pupil1", "bottom")
    expect send_overlapping([(0ms, "pupil2", "type 1"), (5ms, "pupil1", "top")])[1]
      == "row 0 {question}\nnotices 1\nok"
  })
}

test "a correction that crosses a restore on another row waits" {
  with_answer(() => {
    erase(4)
    _ = send("pupil1", "top")
    expect cross("change 1 | pet. | cat.", "restore") == "{full_row}\nnotices 1\nok"
  })
}

test "a correction that was sent is read, though the key crosses another change" {
  with_answer(() => {
    _ = send("teacher", "change 2 | kat | cat")
    _ = receive("pupil1")
    (print_edit, shown) =
      each(("change 2 | 1. | 7.", "row 0 ⠼⠛⠲"), ("insert 1 | Pets", "row 0 ⠠⠏⠑⠞⠎"))
    expect cross(print_edit, "next").starts_with("row 0 ⠼⠃⠲\nnotices 1\n")
    expect send("pupil1", "visit").starts_with(shown)
    expect send("pupil1", "visit") == "error no_notices"
  })
}

test "an older change waits if it's drawn onto the row by an edit that crosses the key" {
  with_answer(() => {
    _ = send("teacher", "change 2 | | Good")
    expect receive("pupil1") == "notices 1\nyours 1"
    expect cross("change 2 | the |", "next") == "row 0 ⠼⠃⠲\nnotices 2\nyours 2\nok"
  })
}

test "a correction that crosses a key that stays on its row is sent with the reply, and is read" {
  with_answer(() => {
    expect cross("change 2 | kat | cat", "left") == "row 10 {corrected}\nok"
    expect send("pupil1", "next") == "row 0 ⠼⠃⠲\nok"
  })
}

test "a correction on the row that a key reaches is sent or waits, though an edit pushes it off" {
  with_answer(() => {
    _ = send("pupil1", "top")
    _ = send("teacher", "change 2 | kat | cat")
    _ = join_print("parent")
    replies = send_together([
      ("pupil1", "next"),
      ("teacher", "change 2 | the | elephant"),
      ("parent", "give 3 | pupil2"),
    ])
    expect replies[0].contains(corrected) or send("pupil1", "visit").contains("row 0 ⠉⠁⠞\n")
  })
}

test "a row is sent before the next key is taken up, though that has already arrived" {
  with_answer(() => {
    set_disk_fault(:slow(1s))
    expect send("pupil1", "next\ntop") == "row 0 ⠼⠃⠲\nok"
  })
}

test "a correction is read once its row has been sent at sign-in" {
  with_answer(() => {
    close("pupil1")
    _ = send("teacher", "change 2 | kat | cat")
    expect join_braille("pupil1", 12) == "row 11 {corrected}\nnotices 0\nok"
    expect send("pupil1", "next") == "row 0 ⠼⠃⠲\nok"
  })
}

// In a drawn race every cell has dot 7 or 8, and none is written twice.
type Race {
  rng: random.Rng,
  last_cell: Cell = 63,
  // The words that are on the page, with their lines' ids.
  words: List<(Int, Text)> = [],
  // All that pupil1 has been sent.
  sent: Text = "",
}

const racing_keys: List<Text> = [
  "next",
  "previous",
  "top",
  "bottom",
  "mine",
  "left",
  "right",
  "route 1",
  "visit",
  "back",
  "stay",
  "type 0",
  "enter",
  "type 0\nbackspace\ntop",
  "restore",
]

// Each of a word's cells, as a row shows it.
fn patterns_of(word: Str) -> List<Text> {
  dots = word.replace("][", "-").trim_chars(ascii_set("[]"))
  (from_dots(dots) else panic("not dot numbers")).map(cell => to_patterns([cell]))
}

fn Race.new_words(edit self, count: Int) -> Text {
  var words = ""
  for _ in 0..count {
    @last_cell += 1
    words.add(" [{to_dots(@last_cell)}]")
  }

  words
}

fn Race.look_at_page(edit self) {
  @words.clear()
  for line in join_print("parent").lines() {
    ["line", id, "after", _, "|", ..] = line.words().list() else continue
    for word in line.words().list()[5..] { @words.push((id.to_int() else panic("no id"), word)) }
  }

  close("parent")
}

// Changes one of the words that pupil1 was sent last.
fn Race.draw_print_edit(edit self) -> Text {
  row = @sent.split_text("row").list().last() else ""
  shown = @words.filter(((_, word)) => patterns_of(word).any(cell => row.contains(cell)))
  (line, word) = @rng.choice(shown) else return "add {@new_words(2)}"
  match @rng.below(4) {
    0 => "change {line} | {word} |"
    1 => "change {line} | {word} | {@new_words(2)} {word}"
    else => "change {line} | {word} | {@new_words(1)}"
  }
}

fn Race.draw_delay(edit self) -> Duration { Duration.from_ms(5 * @rng.below(4)) }

// The teacher edits in print and pupil2 types, while pupil1 presses any key.
fn Race.run_round(edit self) {
  @look_at_page()
  key = racing_keys[@rng.below(racing_keys.size)]
  _ = send("pupil2", racing_keys[@rng.below(4)])
  @last_cell += 1
  typing = "type 0-{to_dots(@last_cell)}-0"
  replies = send_overlapping([
    (@draw_delay(), "pupil1", key),
    (@draw_delay(), "teacher", @draw_print_edit()),
    (@draw_delay(), "pupil2", typing),
  ])

  @sent += replies[0] + receive("pupil1")
}

// Once pupil1 has visited all of their notices, they've been sent every cell that's on the page.
fn Race.check_nothing_missed(edit self) {
  while not @sent.ends_with("error no_notices") { @sent += send("pupil1", "visit") }
  @sent += send("pupil1", "stay")
  @look_at_page()
  for (_, word) in @words { expect patterns_of(word).all(cell => @sent.contains(cell)) }
}

test "however keys and changes cross, each new word is sent to the pupil or waits for a visit" (
  seed: u32,
) {
  with_server(() => {
    var race = Race { rng: random.new(seed) }
    _ = join_print("teacher")
    for name in ["pupil1", "pupil2"] { _ = join_braille(name, 7) }
    for _ in 0..2 { _ = send("teacher", "add {race.new_words(2)}") }
    _ = send("teacher", "give 2 | pupil1")
    race.sent = receive("pupil1")
    for _ in 0..15 {
      for _ in 0..race.rng.between(1, 2) { race.run_round() }
      race.check_nothing_missed()
    }
  })
}
