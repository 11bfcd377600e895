// A connection to someone who works in print.
import ./braille_table { BrailleTable }
import ./cells { Cell }
import ./lines { lines_of }
import ./page { LineId, Page }
import ./print_edits
import ./protocol
import ./state { change }

// `sent` has each line's cells as they were when it was last sent.
pub type PrintSession { sent: Map<LineId, List<Cell>> = Map() }

pub fn PrintSession.new() -> PrintSession { PrintSession {} }

pub fn perform(braille: BrailleTable, request: Str) {
  print_edit = protocol.parse_print_edit(request)
  change(state => print_edits.apply(edit state.classroom, braille, print_edit))
}

// The messages that bring the client's copy of the page up to date.
pub fn PrintSession.updates(edit self, braille: BrailleTable, page: Page) -> Text {
  lines = lines_of(page)
  earlier = replace(edit @sent, Map.of(lines, line => (line.id, line.cells)))

  var messages = "", previous_id = 0
  for id, _ in earlier {
    if not @sent.has(id) { messages.add("gone {id}\n") }
  }

  for line in lines {
    if earlier.get(line.id) != line.cells {
      messages.add("line {line.id} after {previous_id} |")
      for word in line.print(braille) { messages.add(" {word}") }
      messages.push('\n')
    }

    previous_id = line.id
  }

  messages
}
