// CAPTAINS=name:token,… convoy --listen HOST:PORT [--data DIR]
//
// Takes a motorbike club through roll calls and departures. README.md describes the protocol.
must only panic explicitly

import cli
import net
import system
import tasks
import server/config
import server/listener
import server/saved_state
import ./state { database }
import ./talk

data Options is cli.Cli {
  listen: net.Address,  // where clients connect
  data: cli.File?,      // the folder that holds the tour (data by default)
}

fn run_listener(address: net.Address, captains: config.Tokens) {
  // Riders' whereabouts are private. Only `respond` reaches the saved tour, and only
  // `handle_connection` calls that, once a captain has signed in.
  claim never uses saved_state.Store except [talk.respond]
  claim never uses talk.respond except [talk.handle_connection]

  has_listened = listener.serve(
    address.host,
    address.port,
    talk.options,
    port => Console.line("listening on {address.line_with_port(port)}"),
    connection => talk.handle_connection(edit connection, captains),
    talk.send_goodbye,
  )
  if not has_listened { tasks.quit(1) }
}

// The exit code is 2 for a bad setting, 3 if the data is in use, 4 if it's damaged, and 1 for any
// other failure.
fn main() {
  system.private_file_modes()  // so that this machine's other users can't read what it saves
  options = cli.read<Options>("convoy")
  captains = config.tokens_from_env("CAPTAINS")
  folder: Path = options.data?.path() else "data"
  with saved_state.Store = database.open_in(folder) {
    database.upkeep().run(() => run_listener(options.listen, captains))
  }
}
