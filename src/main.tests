// These tests run the real main on a simulated network, disk and clock.
import server/scenarios { power_loss, start, write_bytes }

with scenarios

fn with_server(scenario: fn()) {
  scenarios.run(main, settings: ["--listen", "127.0.0.1:8090"], scenario)
}

// Sends a request on the named connection, which stays open, and returns all that has arrived.
fn send(connection: Str, request: Str) -> Text {
  write_bytes(connection, "{request}\n", 10s).bytes().utf8_lossy().trim_end()
}

test "typed cells survive a power failure" {
  with_server(() => {
    expect send("before", "type ⠓") == "⠓"
    power_loss()
    start([])
    expect send("after", "type 24") == "⠓⠊"
  })
}

test "a line that isn't a command closes the connection, and the lines after it aren't run" {
  with_server(() => {
    reply = write_bytes("stranger", "hello\ntype 1\n", 1s)
    expect reply.bytes() == "error unknown_command\n"
    expect reply.is_closed()
  })
}
