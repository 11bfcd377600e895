// A connection to a braille keyboard and its one-line display.
import ./cells
import ./classroom { Classroom }
import ./place { Width }
import ./protocol
import ./refusal { Refusal }
import ./sent_row { Redraws, SentRow }
import ./state { change, State }

// `notices` and `yours` are the last messages of those kinds that were sent.
pub type BrailleSession {
  name: Text,
  sign_in: Int,
  row: SentRow = SentRow.new(),
  notices: Text = "",
  yours: Text = "yours 0",  // That isn't sent at sign-in.
}

pub fn BrailleSession.open(name: Str, width: Width) -> BrailleSession {
  change(state => {
    state.classroom.join(name, width)
    edit sign_ins = state.sign_ins.get_or_insert(name, 0)
    sign_ins += 1
    BrailleSession { name, sign_in: sign_ins }
  })
}

// A reader has one place, so only their latest connection may show it or move it.
pub fn BrailleSession.is_replaced(self, state: State) -> Bool {
  state.sign_ins.get(@name) != @sign_in
}

pub fn BrailleSession.perform(edit self, request: Str) {
  key = protocol.parse_key(request)
  (reached, redraws) = change(state => {
    if @is_replaced(state) { fail Refusal.replaced }
    missed = @row.missed(state.classroom.reader(@name).redraws)
    match key {
      :move(move) => state.classroom.move(@name, move, missed)
      :stroke(stroke) => state.classroom.strike(@name, stroke)
      :restore => state.classroom.restore(@name, missed)
    }

    @current_row(state.classroom)
  })

  // That row has been marked as read, so it has to be sent even if a later edit has redrawn it by
  // now.
  @row.send(reached, redraws)
}

// The messages that bring the client up to date.
pub fn BrailleSession.updates(edit self, state: State) -> Text {
  reader = state.classroom.reader(@name)
  yours = reader.own_notice_count(state.classroom.page, state.classroom.territory(@name))
  (row, redraws) = @current_row(state.classroom)
  @row.send(row, redraws)
  @row.take_outgoing()
    + if_changed(edit @notices, "notices {reader.notice_count(state.classroom.page)}")
    + if_changed(edit @yours, "yours {yours}")
}

// A connection that has been replaced is still owed the row that its last key reached.
pub fn BrailleSession.last_updates(edit self) -> Text { @row.take_outgoing() }

// The message for the reader's row, and how often that has been redrawn.
fn BrailleSession.current_row(self, room: Classroom) -> (Text, Redraws) {
  reader = room.reader(@name)
  patterns = cells.to_patterns(reader.place.cells(room.page))
  ("row {reader.place.cursor - reader.place.start} {patterns}".trim_end(), reader.redraws)
}

fn if_changed(edit last_sent: Text, message: Str) -> Text {
  if last_sent == message { return "" }
  last_sent = message
  "{message}\n"
}
