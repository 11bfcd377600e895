// A connection to a braille keyboard and its one-line display.
import ./cells
import ./place { Width }
import ./protocol
import ./refusal { Refusal }
import ./state { change, State }

// `row`, `notices` and `yours` are the last messages of those kinds that were sent.
pub type BrailleSession {
  name: Text,
  sign_in: Int,
  row: Text = "",
  notices: Text = "",
  yours: Text = "yours 0",  // That isn't sent at sign-in.
}

pub fn BrailleSession.open(name: Str, width: Width) -> BrailleSession {
  change(state => {
    state.classroom.join(name, width)
    edit sign_ins = state.sign_ins.get_or_insert(name, 0)
    sign_ins += 1
    BrailleSession { name, sign_in: sign_ins }
  })
}

// A reader has one place, so only their latest connection may show it or move it.
pub fn BrailleSession.is_replaced(self, state: State) -> Bool {
  state.sign_ins.get(@name) != @sign_in
}

pub fn BrailleSession.perform(self, request: Str) {
  key = protocol.parse_key(request)
  change(state => {
    if @is_replaced(state) { fail Refusal.replaced }
    match key {
      :move(move) => state.classroom.move(@name, move)
      :stroke(stroke) => state.classroom.strike(@name, stroke)
      :restore => state.classroom.restore(@name)
    }
  })
}

// The messages that bring the client up to date. A row that's the same isn't sent again, since a
// display may lower its pins to redraw.
pub fn BrailleSession.updates(edit self, state: State) -> Text {
  reader = state.classroom.reader(@name)
  place = reader.place
  patterns = cells.to_patterns(place.cells(state.classroom.page))
  yours = reader.own_notice_count(state.classroom.page, state.classroom.territory(@name))
  if_changed(edit @row, "row {place.cursor - place.start} {patterns}".trim_end())
    + if_changed(edit @notices, "notices {reader.notice_count(state.classroom.page)}")
    + if_changed(edit @yours, "yours {yours}")
}

fn if_changed(edit last_sent: Text, message: Str) -> Text {
  if last_sent == message { return "" }
  last_sent = message
  "{message}\n"
}
