// A server that mirrors one classroom page as braille and as print. README.md has the protocol.
import cli
import io
import net
import system
import tasks
import server/config
import server/listener
import server/saved_state
import ./state { database }
import ./table_file
import ./talk { School }

data Options is cli.Cli {
  listen: net.Address,  // where clients connect
  table: cli.File,      // the school's table of letters, signs and contractions
}

fn run_listener(address: net.Address, school: School) {
  has_listened = listener.serve(
    address.host,
    address.port,
    talk.options,
    port => Console.line("listening on {address.line_with_port(port)}"),
    connection => talk.handle_connection(edit connection, school),
    talk.send_goodbye,
  )
  if not has_listened { tasks.quit(1) }
}

fn main() {
  system.private_file_modes()  // so that this machine's other users can't read what it saves
  options = cli.read<Options>("braille-and-print")
  school = School {
    tokens: config.tokens_from_env("TOKENS"),
    braille: table_file.parse(io.read_text(options.table.path())),
  }

  with saved_state.Store = database.open() {
    database.upkeep().run(() => run_listener(options.listen, school))
  }
}
