// Handles one connection. An edit is confirmed only once it's on disk.
import error
import net
import server/auth_throttle
import server/config
import server/listener
import ./braille_side { BrailleSession }
import ./braille_table { BrailleTable }
import ./print_side { PrintSession }
import ./protocol
import ./refusal { Refusal }
import ./state { database }

const max_sign_in_size = 1_024
const max_request_size = 256 << 10  // One request can quote a whole page of dot numbers.

pub const options: listener.Options = listener.Options {
  request_read_timeout: 30s,
  shutdown_timeout: 4s,
  files_per_connection: 0,
  memory_per_connection: 2 << 20,
}

// Why the server ends a connection.
type Goodbye =
  | bad_sign_in
  | bad_token
  | try_later
  | replaced
  | save_failed
  | server_full
  | request_too_long

fn Goodbye.message(self) -> Text { "bye {@name}\n" }

// What the school supplies when it starts the server.
pub data School { tokens: config.Tokens, braille: BrailleTable }

type Session = braille(BrailleSession) | print(PrintSession)

pub fn handle_connection(edit connection: listener.Connection, school: School) {
  reason = serve(edit connection, school) catch error.Error(failure) {
    // Carrying on could save a pupil's later cells without this one.
    Log.line("can't save a change: {failure}")
    Goodbye.save_failed
  }

  connection.send(reason.message())
}

fn serve(edit connection: listener.Connection, school: School) -> Goodbye {
  connection.mark_idle()
  request = connection.read_line(max_sign_in_size).utf8_lossy()
  sign_in = protocol.parse_sign_in(request) else return :bad_sign_in
  name = match auth_throttle.verify_token_text(connection.socket, sign_in.token, school.tokens) {
    :valid(owner) => owner
    :invalid => return :bad_token
    :try_later => return :try_later
  }

  connection.idle_timeout = forever  // A reader may stay on one row. TCP keepalive drops the dead.
  converse(edit connection, school, match sign_in.side {
    :braille(width) => :braille(BrailleSession.open(name, width))
    :print => :print(PrintSession.new())
  })
}

// Updates are worked out from the saved state, so a slow client skips ahead and holds up nobody.
fn converse(
  edit connection: listener.Connection,
  school: School,
  take session: Session,
) -> Goodbye {
  var reply = "ok\n"
  loop {
    saved = database.state()
    revision = saved.revision
    updates = match edit session {
      :braille(display) if display.is_replaced(saved.value) => {
        connection.send(display.last_updates())
        return :replaced
      }
      :braille(display) => display.updates(saved.value)
      :print(mirror) => mirror.updates(school.braille, saved.classroom)
    }

    connection.send(updates + replace(edit reply, ""))

    request = next_request(edit connection, revision) else continue

    // A key reads the row that it leaves, so `send` mustn't still be holding that back.
    if session is :braille(_) { connection.flush() }
    session.perform(school, request) catch Refusal(reason) {
      reply = "error {reason.message()}\n"
      continue
    }

    reply = "ok\n"
  }
}

fn Session.perform(edit self, school: School, request: Str) {
  match edit self {
    :braille(display) => display.perform(request)
    :print(_) => print_side.perform(school.braille, school.tokens.names(), request)
  }
}

// Returns none if the state moves on from `revision` before a request arrives.
fn next_request(edit connection: listener.Connection, revision: Int) -> Text? {
  news = database.watch(state => state.revision != revision)
  connection.mark_idle()  // A shutdown doesn't wait for a connection that is between requests.
  connection.read_line_or(max_request_size, news.key, () => news.is_due())?.utf8_lossy()
}

pub fn send_goodbye(socket: net.Conn, reason: listener.EndReason) {
  match reason {
    :full => _ = Net.write(socket, Goodbye.server_full.message())
    :too_long => _ = Net.write(socket, Goodbye.request_too_long.message())
    :draining | :idle | :stopped(_) | :closed | :aborted => {}
  }
}
