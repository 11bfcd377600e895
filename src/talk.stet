// Handles one connection. An edit is confirmed only once it's on disk.
import error
import net
import server/listener
import server/rules
import ./cells
import ./page { Splice, to_marks }
import ./refusal { Refusal }
import ./state { database }

const max_request_size = 64 << 10  // A whole page of Unicode cells fits in one request.

pub const options: listener.Options = listener.Options {
  request_read_timeout: 30s,
  shutdown_timeout: 4s,
  files_per_connection: 0,
  memory_per_connection: 2 << 20,
}

pub fn handle_connection(edit connection: listener.Connection) {
  loop {
    connection.mark_idle()  // A shutdown doesn't wait for a connection that is between requests.
    request = connection.read_line(max_request_size).utf8_lossy()
    reply = respond(request) catch e {
      match e {
        // The client may be speaking another protocol, so its later lines mustn't run as commands.
        Refusal(:unknown_command) => return connection.send("error unknown_command\n")
        Refusal(reason) => "error {reason.message()}"
        error.Error(failure) => {
          Log.line("can't save a change: {failure}")
          return connection.send("bye save_failed\n")
        }
      }
    }

    connection.send("{reply}\n")
  }
}

fn respond(request: Str) -> Text {
  text = request.strip_prefix("type ") else fail Refusal.unknown_command
  typed = cells.from_patterns(text) else cells.from_dots(text) else fail Refusal.bad_arguments
  database.change(rules.no_caller(), (state, _) => {
    end = state.page.marks.size
    state.page.apply(Splice { from: end, to: end, marks: to_marks(typed) })
    cells.to_patterns(state.page.cells(1, state.page.marks.size))
  })
}

pub fn send_goodbye(socket: net.Conn, reason: listener.EndReason) {
  match reason {
    :full => _ = Net.write(socket, "bye server_full\n")
    :too_long => _ = Net.write(socket, "bye request_too_long\n")
    :draining | :idle | :stopped(_) | :closed | :aborted => {}
  }
}
