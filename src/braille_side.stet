// A connection to a braille keyboard and its one-line display.
import ./cells
import ./classroom { Classroom }
import ./place { Width }
import ./protocol
import ./refusal { Refusal }
import ./state { change, State }

// `row`, `notices` and `yours` are the last messages of those kinds that were sent.
pub type BrailleSession {
  name: Text,
  sign_in: Int,
  row: Text = "",
  notices: Text = "",
  yours: Text = "yours 0",  // That isn't sent at sign-in.
  redraws: Size = 0,        // The reader's count, as of `row`.
}

pub fn BrailleSession.open(name: Str, width: Width) -> BrailleSession {
  change(state => {
    state.classroom.join(name, width)
    edit sign_ins = state.sign_ins.get_or_insert(name, 0)
    sign_ins += 1
    BrailleSession { name, sign_in: sign_ins }
  })
}

// A reader has one place, so only their latest connection may show it or move it.
pub fn BrailleSession.is_replaced(self, state: State) -> Bool {
  state.sign_ins.get(@name) != @sign_in
}

// Returns the message for the row that the key reached. That row has been marked as read, so it has
// to be sent even if a later edit has redrawn it by now.
pub fn BrailleSession.perform(edit self, request: Str) -> Text {
  key = protocol.parse_key(request)
  reached = change(state => {
    if @is_replaced(state) { fail Refusal.replaced }
    missed = state.classroom.reader(@name).redraws - @redraws
    match key {
      :move(move) => state.classroom.move(@name, move, missed)
      :stroke(stroke) => state.classroom.strike(@name, stroke)
      :restore => state.classroom.restore(@name, missed)
    }

    @row_message(state.classroom)
  })

  if_changed(edit @row, reached)
}

// The messages that bring the client up to date. A row that's the same isn't sent again, since a
// display may lower its pins to redraw.
pub fn BrailleSession.updates(edit self, state: State) -> Text {
  reader = state.classroom.reader(@name)
  yours = reader.own_notice_count(state.classroom.page, state.classroom.territory(@name))
  row = @row_message(state.classroom)
  @redraws = reader.redraws
  if_changed(edit @row, row)
    + if_changed(edit @notices, "notices {reader.notice_count(state.classroom.page)}")
    + if_changed(edit @yours, "yours {yours}")
}

fn BrailleSession.row_message(self, room: Classroom) -> Text {
  place = room.reader(@name).place
  "row {place.cursor - place.start} {cells.to_patterns(place.cells(room.page))}".trim_end()
}

fn if_changed(edit last_sent: Text, message: Str) -> Text {
  if last_sent == message { return "" }
  last_sent = message
  "{message}\n"
}
