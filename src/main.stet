// Leases blocks of context numbers to an excavation's tablets. README.md describes the protocol.
import cli
import net
import system
import tasks
import server/config
import server/listener
import server/saved_state
import ./ledger { database }
import ./talk

data Options is cli.Cli {
  listen: net.Address,  // where tablets connect
  ledger: cli.File,     // the folder that holds the ledger
}

// The exit code is 2 for a bad setting, 3 if the ledger is in use, 4 if it's damaged, and 1 for any
// other failure.
fn main() {
  system.private_file_modes()  // so that this machine's other users can't read what it saves
  given = cli.read<Options>("contexts")
  tokens = config.tokens_from_env("TABLETS")
  with saved_state.Store = database.open_in(given.ledger.path()) {
    database.upkeep().run(() => run_listener(given.listen, tokens))
  }
}

fn run_listener(address: net.Address, tokens: config.Tokens) {
  has_listened = listener.serve(
    address.host,
    address.port,
    talk.options,
    port => Console.line("listening on {address.line_with_port(port)}"),
    connection => talk.handle_connection(edit connection, tokens),
    talk.send_goodbye,
  )
  if not has_listened { tasks.quit(1) }
}
