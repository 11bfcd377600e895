// What a pupil has been sent of their row. No change may pass as read unless it was sent (rule 13).
//
// A move or a `restore` reads the row that it leaves. But someone else's splice may have redrawn
// that row while the key was on its way, unknown to the pupil. So redraws are counted:
// - `Reader.redraws` is how many there have been.
// - A connection's `SentRow` keeps that count as of the last row that it sent. When a key is taken
//   up, the difference is how many the pupil has `missed`.
// - `Notice.redraws_on_row` is how many of the latest ones found that change on the row already,
//   and left it alone. If that's all of those that were missed, the last row sent had it.
//
// The row that a key reaches is always sent with its reply, so none of that is missed. It's the
// only row that a stroke reads, which is why `Classroom.strike` takes no `missed`.

pub type Redraws = Size

pub const none_missed: Redraws = 0

// Whether the last row sent had a change that's on the row now.
pub fn was_sent(redraws_on_row: Redraws, missed: Redraws) -> Bool { redraws_on_row >= missed }

// The last row for one connection. Its message waits in `outgoing` until the connection writes,
// which is always before it takes up another key.
pub type SentRow { message: Text = "", redraws: Redraws = 0, outgoing: Text = "" }

pub fn SentRow.new() -> SentRow { SentRow {} }

// `redraws` is the reader's count now.
pub fn SentRow.missed(self, redraws: Redraws) -> Redraws { redraws - @redraws }

// A row that's the same isn't sent again, since a display may lower its pins to redraw.
pub fn SentRow.send(edit self, take message: Text, redraws: Redraws) {
  if message != @message { @outgoing.add("{message}\n") }
  @message = message
  @redraws = redraws
}

pub fn SentRow.take_outgoing(edit self) -> Text { replace(edit @outgoing, "") }
