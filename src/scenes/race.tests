// Draws keys and edits that cross, and checks that no new word gets past the pupil (rule 13).
import server/scenarios { close }
import ../cells { from_dots, to_dots, to_patterns }
import ../draws { Draws }
import ./clients { join_braille, join_print, receive, send, send_overlapping, with_server }

with scenarios

// In a drawn race every cell has dot 7 or 8, and none is written twice.
type Race {
  draws: Draws,
  // The words that are on the page, with their lines' ids.
  words: List<(Int, Text)> = [],
  // All that pupil1 has been sent.
  sent: Text = "",
}

const racing_keys: List<Text> = [
  "next",
  "previous",
  "top",
  "bottom",
  "mine",
  "left",
  "right",
  "route 1",
  "visit",
  "back",
  "stay",
  "type 0",
  "enter",
  "type 0\nbackspace\ntop",
  "restore",
]

// Each of a word's cells, as a row shows it.
fn patterns_of(word: Str) -> List<Text> {
  dots = word.replace("][", "-").trim_chars(ascii_set("[]"))
  (from_dots(dots) else panic("not dot numbers")).map(cell => to_patterns([cell]))
}

fn Race.new_words(edit self, count: Int) -> Text {
  var words = ""
  for _ in 0..count { words.add(" [{to_dots(@draws.new_cell())}]") }

  words
}

fn Race.look_at_page(edit self) {
  @words.clear()
  for line in join_print("parent").lines() {
    ["line", id, "after", _, "|", ..] = line.words().list() else continue
    for word in line.words().list()[5..] { @words.push((id.to_int() else panic("no id"), word)) }
  }

  close("parent")
}

// Changes one of the words that pupil1 was sent last.
fn Race.draw_print_edit(edit self) -> Text {
  row = @sent.split_text("row").list().last() else ""
  shown = @words.filter(((_, word)) => patterns_of(word).any(cell => row.contains(cell)))
  (line, word) = @draws.rng.choice(shown) else return "add {@new_words(2)}"
  match @draws.below(4) {
    0 => "change {line} | {word} |"
    1 => "change {line} | {word} | {@new_words(2)} {word}"
    else => "change {line} | {word} | {@new_words(1)}"
  }
}

fn Race.draw_delay(edit self) -> Duration { Duration.from_ms(5 * @draws.below(4)) }

// The teacher edits in print and pupil2 types, while pupil1 presses any key.
fn Race.run_round(edit self) {
  @look_at_page()
  key = racing_keys[@draws.below(racing_keys.size)]
  _ = send("pupil2", racing_keys[@draws.below(4)])
  typing = "type 0-{to_dots(@draws.new_cell())}-0"
  replies = send_overlapping([
    (@draw_delay(), "pupil1", key),
    (@draw_delay(), "teacher", @draw_print_edit()),
    (@draw_delay(), "pupil2", typing),
  ])

  @sent += replies[0] + receive("pupil1")
}

// Once pupil1 has visited all of their notices, they've been sent every cell that's on the page.
fn Race.check_nothing_missed(edit self) {
  while not @sent.ends_with("error no_notices") { @sent += send("pupil1", "visit") }
  @sent += send("pupil1", "stay")
  @look_at_page()
  for (_, word) in @words { expect patterns_of(word).all(cell => @sent.contains(cell)) }
}

test "however keys and changes cross, each new word is sent to the pupil or waits for a visit" (
  seed: u32,
) {
  with_server(() => {
    var race = Race { draws: Draws(seed, 0, last_cell: 63) }
    _ = join_print("teacher")
    for name in ["pupil1", "pupil2"] { _ = join_braille(name, 7) }
    for _ in 0..2 { _ = send("teacher", "add {race.new_words(2)}") }
    _ = send("teacher", "give 2 | pupil1")
    race.sent = receive("pupil1")
    for _ in 0..15 {
      for _ in 0..race.draws.between(1, 2) { race.run_round() }
      race.check_nothing_missed()
    }
  })
}
