// Reads the command line, opens the ledger and starts the listener.
import cli
import net
import system
import tasks
import server/config
import server/listener
import server/rules
import server/saved_state
import ./ledger { AlreadyPassed, Ledger, database }
import ./numbers { Number }
import ./talk

// Leases blocks of context numbers to tablets, and never issues a number twice.
data Options {
  ledger: cli.File,  // the folder that holds the ledger
  action: Action,
}

Options is cli.Cli { action as "COMMAND" }

type Action =
  | start_at(number: Number)  // begin a ledger at this number, or skip ahead to it
  | serve(ServeOptions)       // answer tablets

data ServeOptions {
  listen: net.Address,  // where tablets connect
}

// The exit code is 2 for a bad setting, 3 if the ledger is in use, 4 if it's damaged, and 1 for any
// other failure.
fn main() {
  system.private_file_modes()  // so that this machine's other users can't read what it saves
  given = cli.read<Options>("contexts")
  with saved_state.Store = open_ledger(given.ledger.path()) {
    match given.action {
      :start_at(number) => start_at(number)
      :serve(options) => serve(options.listen)
    }
  }
}

// For a damaged ledger, the store suggests ways to go on that would each forget some leases.
fn open_ledger(folder: Path) -> saved_state.OpenStore<Ledger> {
  database.open_in(folder) catch e {
    if e.cause is not :damaged { fail e }
    risk: LogLine = "Careful: a restored or shortened ledger offers its lost numbers again"
    advice: LogLine = "before you serve, run start-at well above any that a tablet could hold"
    fail config.exit_error(4, "{e}. {risk}, so {advice}")
  }
}

fn start_at(first: Number) {
  // It reports success only once the ledger has skipped to this number, and the store has saved.
  claim before Console.line(_) {
    (any Ledger.start_at(_, number) returned _ { number == first })
      and saved_state.Database<Ledger>.change<()> returned _
  }

  database.change(
    rules.no_caller(),
    (state, _) => state.start_at(first),
  ) catch AlreadyPassed(passed) {
    fail config.exit_error(2, "the ledger is already at {passed.next_number}, and can't go back")
  }

  database.close()
  Console.line("the next block starts at {first}")
}

fn serve(address: net.Address) {
  // Otherwise a mistyped folder or a disk that isn't mounted would issue every number again.
  if not database.state().is_started {
    fail config.exit_error(
      2,
      "that folder has no ledger: check --ledger, or use start-at for a new dig",
    )
  }

  tokens = config.tokens_from_env("TABLETS")
  database.upkeep().run(() => run_listener(address, tokens))
}

fn run_listener(address: net.Address, tokens: config.Tokens) {
  has_listened = listener.serve(
    address.host,
    address.port,
    talk.options,
    port => Console.line("listening on {address.line_with_port(port)}"),
    connection => talk.handle_connection(edit connection, tokens),
    talk.send_goodbye,
  )
  if not has_listened { tasks.quit(1) }
}
