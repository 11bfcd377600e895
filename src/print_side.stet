// A connection to someone who works in print.
import ./braille_table { BrailleTable }
import ./cells { Cell }
import ./classroom { Classroom }
import ./lines { lines_of }
import ./owners { Owners }
import ./page { LineId }
import ./print_edits
import ./protocol
import ./state { change }

// `sent` has each line's cells as they were when it was last sent, and likewise `owners`.
pub type PrintSession { sent: Map<LineId, List<Cell>> = Map(), owners: Owners = Owners.new() }

pub fn PrintSession.new() -> PrintSession { PrintSession {} }

// `people` are those who have a token.
pub fn perform(braille: BrailleTable, people: [Text], request: Str) {
  match protocol.parse_print_request(request) {
    :edits(print_edit) =>
      change(state => print_edits.apply(edit state.classroom, braille, print_edit))
    :give(lines, owner) => change(state => state.classroom.give(lines, owner, people))
  }
}

// The messages that bring the client's copy of the page up to date.
pub fn PrintSession.updates(edit self, braille: BrailleTable, room: Classroom) -> Text {
  lines = lines_of(room.page)
  earlier_owners = replace(edit @owners, room.owners)
  earlier = replace(edit @sent, Map.of(lines, line => (line.id, line.cells)))

  var messages = "", previous_id = 0
  for id, _ in earlier {
    if not @sent.has(id) { messages.add("gone {id}\n") }
  }

  for line in lines {
    if earlier.get(line.id) != line.cells {
      messages.add("line {line.id} after {previous_id} |")
      for word in line.print(braille) { messages.add(" {word}") }
      messages.push('\n')
    }

    owner = room.owners.of(line.id)
    if owner != earlier_owners.of(line.id) {
      messages.add(
        if owner is some(name) { "owner {line.id} {name}\n" } else { "owner {line.id}\n" }
      )
    }

    previous_id = line.id
  }

  messages
}
