// Plays a print client that falls behind, and checks that the updates rebuild the page for it.
import ./classroom { Classroom }
import ./helpers { english, press }

// A client's copy of the page, which it keeps as README.md says.
type Copied { lines: List<(Int, Text)> = [], owners: Map<Int, Text> = Map() }

fn Copied.position(self, id: Int) -> Size? { @lines.find_where(line => line.0 == id) }

fn number(text: Str) -> Int { text.to_int() else panic("not a number") }

fn Copied.receive(edit self, message: Str) {
  (head, words) = message.cut('|')
  match head.words().list() {
    ["gone", id] => {
      _ = @lines.remove(@position(number(id)) else panic("no such line"))
      @owners.swap_remove(number(id))
    }
    ["owner", id, name] if @position(number(id)) is not none => @owners[number(id)] = name
    ["owner", id] if @owners.has(number(id)) => @owners.swap_remove(number(id))
    ["line", id, "after", previous] => {
      if @position(number(id)) is some(at) { _ = @lines.remove(at) }
      above = if previous == "0" {
        -1
      } else {
        @position(number(previous)) else panic("no line above")
      }

      @lines.insert(above + 1, (number(id), (words else "").trim()))
    }
    else => panic("not an update")
  }
}

type Few = Int where 0 <= it <= 3

type Event =
  | types(Few)
  | enter
  | backspace
  | top
  | next
  | inserts(line: Few)
  | removes(line: Few)
  | gives(line: Few)
  | frees(line: Few)
  | catches_up

fn happen(edit room: Classroom, braille: BrailleTable, event: Event) {
  lines = lines_of(room.page)
  match event {
    :types(cell) => room.strike("ann", :cells([u8(cell)]))
    :enter => room.strike("ann", :enter)
    :backspace => room.strike("ann", :backspace) catch :edge | :not_yours {}
    :top => press(edit room, "ann", :top)
    :next => press(edit room, "ann", :next) catch :edge {}
    :inserts(at) => print_edits.apply(edit room, braille, :insert(lines[at % lines.size].id, ["a"]))
    :removes(at) => {
      line = lines[at % lines.size]
      print_edits.apply(edit room, braille, :remove(line.id, line.print(braille)))
    }
    :gives(at) => room.give([lines[at % lines.size].id], "ann", ["ann"])
    :frees(at) => room.give([lines[at % lines.size].id], none, [])
    :catches_up => {}
  }
}

test "a print client has the whole page, however many edits it skips" (events: List<Event>) {
  braille = english()
  var room = Classroom.new(), session = PrintSession.new(), copied = Copied {}
  room.join("ann", 4)
  for event in events + [Event.catches_up] {
    happen(edit room, braille, event)
    if event is not :catches_up { continue }

    for message in session.updates(braille, room).lines() { copied.receive(message) }
    expect copied.lines == lines_of(room.page).map(line => (line.id, line.print(braille).join(" ")))

    // A line that has gone keeps no owner.
    for id in 0..=events.size + 1 { expect copied.owners.get(id) == room.owners.of(id) }
  }
}
