// A scene runs the real main on a simulated network, disk and clock. These helpers start the server
// and play its clients.
import tasks
import server/scenarios {
  close, power_loss, kill, send_sigterm, set_disk_fault, start, write_bytes,
}
import ../helpers { english_file }
import ../main

// ## The server

pub fn token(name: Str) -> Text { "{name}-0123456789abcdef" }

pub fn tokens_for(names: [Str]) -> Text { names.map(name => "{name}:{token(name)}").join(",") }

pub fn with_server(scenario: fn()) {
  tokens = tokens_for(["asha", "ravi", "pupil1", "pupil2", "teacher", "parent"])
  scenarios.run(
    main.main,
    settings: ["--listen", "127.0.0.1:8090", "--table", "table.txt", "TOKENS={tokens}"],
    files: [("table.txt", english_file)],
    scenario,
  )
}

pub type Stop = power_cut | crash | shutdown

pub fn restart(stop: Stop) {
  match stop {
    :power_cut => power_loss()
    :crash => kill()
    :shutdown => send_sigterm()
  }

  start([])
}

// ## Connections

// Each person has a connection, which stays open. These return all that has arrived on it, with ␣
// for each blank cell, which would otherwise look like a space.
fn exchange(name: Str, text: Str) -> Text {
  arrived = write_bytes(name, text, 10s).bytes().utf8_lossy()
  expect not arrived.contains("␣")
  arrived.trim_end().replace("\u{2800}", "␣")
}

pub fn send(name: Str, request: Str) -> Text { exchange(name, "{request}\n") }
pub fn receive(name: Str) -> Text { exchange(name, "") }
pub fn join_braille(name: Str, width: Int) -> Text { send(name, "braille {token(name)} {width}") }
pub fn join_print(name: Str) -> Text { send(name, "print {token(name)}") }

// Signs in again, on a new connection that takes the place of the pupil's old one.
pub fn rejoin(name: Str, width: Int) -> Text {
  close(name)
  join_braille(name, width)
}

// Everyone sends their request at once, and the scene is run for many orders of arrival. Returns
// what each was sent.
pub fn send_together(requests: [(Text, Text)]) -> List<Text> {
  simulate(only: [], () => tasks.map(requests, ((name, request)) => send(name, request)))
}

// Each person sends their request after its delay, without waiting for anyone's reply. Returns what
// each was sent.
pub fn send_overlapping(requests: [(Duration, Text, Text)]) -> List<Text> {
  set_disk_fault(:slow(20ms))
  replies = tasks.map(requests, ((delay, name, request)) => {
    _ = tasks.sleep(delay)
    send(name, request)
  })

  set_disk_fault(:ok)
  replies
}

// The print of a line, as a new client gets it.
pub fn print_of(line: Int) -> Text {
  page = join_print("parent")
  close("parent")
  message = page.lines().first_where(message => message.starts_with("line {line} "))
  (message?.cut('|').1 else panic("no such line")).trim()
}

// ## Lessons to begin from

// Asha has typed these cells on an empty page, and the teacher has seen them.
pub fn begin_lesson(width: Int, dots: Str) {
  _ = join_print("teacher")
  _ = join_braille("asha", width)
  _ = send("asha", "type {dots}")
  _ = receive("teacher")
}

pub const question = "⠠⠐⠝␣⠁␣⠏⠑⠞⠲"
pub const full_row = "row 11 ⠼⠁⠲␣⠞⠓⠑␣⠅⠁⠞"

// The teacher has set a question, and Asha has begun an empty line below it.
pub fn begin_answer() {
  _ = join_print("teacher")
  _ = join_braille("asha", 12)
  _ = send("teacher", "add Name a pet.")
  expect receive("asha") == "row 0 {question}"
  _ = send("asha", "bottom\nenter")
  _ = receive("teacher")
}

// Line 1 is the question, and lines 2 and 3 are for answers. Only line 2 has an owner, who is
// pupil1.
pub fn with_question(scenario: fn()) {
  with_server(() => {
    _ = join_print("teacher")
    _ = send("teacher", "add Name a pet.\nadd 1.\nadd 2.\ngive 2 | pupil1")
    for name in ["pupil1", "pupil2"] { _ = join_braille(name, 12) }
    scenario()
  })
}

// Likewise, and pupil1 has answered "the kat" there.
pub fn with_answer(scenario: fn()) {
  with_question(() => {
    _ = send("pupil1", "mine")
    expect send("pupil1", "type 0-2345-125-15-0-13-1-2345") == "{full_row}\nok"
    expect receive("teacher") == "line 2 after 1 | 1. the kat"
    scenario()
  })
}

// Afterward, the teacher has seen what pupil1 erased.
pub fn erase(count: Int) {
  for _ in 0..count { expect send("pupil1", "backspace").ends_with("\nok") }
  _ = receive("teacher")
}
