// Reads the command line, opens the ledger and starts the listener.
import cli
import error
import io
import net
import system
import tasks
import server/config
import server/listener
import server/rules
import server/saved_state
import ./ledger { AlreadyBegun, CannotSetAside, CannotSkip, Ledger, Skipped, database }
import ./numbers { NextNumber, Number, Range, Trench, max_number }
import ./protocol { range_text }
import ./tablets
import ./talk
import ./trenches { TrenchRange }

// Leases blocks of context numbers to tablets, and never issues a number twice.
data Options {
  ledger: cli.File,  // the folder that holds the ledger
  action: Action,
} where has_good_name(action), "NAME has to be 1 to 64 letters, digits, dashes, underscores or dots"

Options is cli.Cli { action as "COMMAND" }

type Action =
  | begin(number: Number)                            // begin a new dig's ledger at this number
  | start_at(number: NextNumber)                     // skip a ledger ahead to this number
  | trench(name: cli.AnyText, range: RangeArgument)  // set FIRST-LAST aside for a trench
  | serve(ServeOptions)                              // answer tablets

data ServeOptions {
  listen: net.Address,  // where tablets connect
}

// Like a key, a trench's name may begin with a dash, so it's read as any text and then checked.
fn has_good_name(action: Action) -> Bool {
  if action is :trench(name, _) { Trench.of(name.text()) is not none } else { true }
}

data RangeArgument { numbers: Range }

RangeArgument is Shown {
  fn text(self) -> Text { range_text(@numbers) }
}

RangeArgument is FromText {
  misfit = "has to be FIRST-LAST, from low to high and within 1-999999999"

  fn read(text: Str) -> RangeArgument? {
    RangeArgument { numbers: protocol.parse_range(text) catch _ { return none } }
  }
}

// The exit code is 2 for a bad setting, a refused command or no ledger, 3 if the ledger is in use,
// 4 if it's damaged or could offer a number that it has leased, and 1 for any other failure.
fn main() {
  // **Only the command `begin` begins a ledger,** and at the number that it was given.
  claim before Ledger.begin(_, first) {
    any cli.read<Options>(_, _, _, _, _) returned options { options.action == :begin(first) }
  }

  system.private_file_modes()  // so that this machine's other users can't read what it saves
  given = cli.read<Options>("contexts")
  folder = given.ledger.path()
  if given.action is not :begin(_) and has_no_store(folder) { fail no_ledger() }
  with saved_state.Store = open_ledger(folder) {
    match given.action {
      :begin(number) => begin(number)
      :start_at(number) => start_at(number)
      :trench(name, range) => set_aside(Trench(name.text()), range.numbers)
      :serve(options) => serve(options.listen)
    }
  }
}

// Opening such a folder would make an empty store in it. If the folder can't be read, this returns
// false, so that opening it says why.
fn has_no_store(folder: Path) -> Bool {
  (not io.exists("{folder}/state.0") and not io.exists("{folder}/state.1")) catch _ { false }
}

// For a damaged ledger, the store suggests ways to go on that would each forget some leases.
fn open_ledger(folder: Path) -> saved_state.OpenStore<Ledger> {
  database.open_in(folder) catch e {
    if e.cause is not :damaged { fail e }
    risk: LogLine = "Careful: a restored or shortened ledger offers its lost numbers again"
    advice: LogLine = "before you serve, run start-at well above any that a tablet could hold"
    if_lost: LogLine = "If you use a new folder instead, run begin there with such a number"
    fail config.exit_error(4, "{e}. {risk}, so {advice}. {if_lost}")
  }
}

// A folder can lack a ledger in two ways, which get the same advice:
// - It has no store, as when its path is mistyped or its disk isn't mounted. `has_no_store` finds
//   that before anything is opened.
// - It has a store in which nothing was begun, as when `begin` was interrupted or both files were
//   emptied. That shows only once it's open, by `is_started`. `serve` reads that itself, while
//   `start-at` and `trench` test it as part of their change, which fails with `:not_begun`.
fn no_ledger() -> error.Error {
  check: LogLine = "that folder has no ledger, so first check the path after --ledger"
  if_lost: LogLine =
    "if the ledger was lost, it needs a number well above any that a tablet could hold"
  config.exit_error(2, "{check}. The command begin is for a new dig, and {if_lost}")
}

fn begin(first: Number) {
  database.change(rules.no_caller(), (state, _) => state.begin(first)) catch AlreadyBegun(_) {
    fail config.exit_error(
      2,
      "that folder has a ledger already: check --ledger, or use start-at to skip ahead",
    )
  }

  database.close()
  Console.line("began a new ledger, and its first block starts at {first}")
}

fn start_at(first: NextNumber) {
  // It reports success only once the ledger has skipped to this number, and the store has saved.
  claim before Console.print(_) {
    (any Ledger.start_at(_, number) returned _ { number == first })
      and saved_state.Database<Ledger>.change<Skipped> returned _
  }

  skipped = database.change(
    rules.no_caller(),
    (state, _) => state.start_at(first),
  ) catch CannotSkip(reason) {
    fail match reason {
      :not_begun => no_ledger()
      :already_passed(next_number) =>
        config.exit_error(2, "the ledger is already at {next_number}, and can't go back")
    }
  }

  database.close()

  // The next block may not start at `first` if there are ranges. Past the last number, there's no
  // next block at all.
  if skipped.has_ranges or first > max_number {
    Console.print("no new block starts below {first}")
    for kept in skipped.shortened { Console.print(trench_line(kept)) }
  } else {
    Console.print("the next block starts at {first}")
  }
}

fn set_aside(trench: Trench, range: Range) {
  // It prints only the ledger's answer for this trench and range, once the store has saved.
  claim before Console.print(line) {
    (any Ledger.set_aside(_, name, numbers) returned kept {
      name == trench and numbers == range and line == trench_line(kept)
    }) and saved_state.Database<Ledger>.change<TrenchRange> returned _
  }

  kept = database.change(
    rules.no_caller(),
    (state, _) => state.set_aside(trench, range),
  ) catch CannotSetAside(reason) {
    fail match reason {
      :not_begun => no_ledger()
      :taken(overlapped, passed_to) => range_is_taken(overlapped, passed_to)
    }
  }

  database.close()
  Console.print(trench_line(kept))
}

fn range_is_taken(overlapped: TrenchRange?, passed_to: NextNumber?) -> error.Error {
  var message: LogLine = "that range isn't free"
  if overlapped is some(other) {
    message.add(". It overlaps {range_text(other.range)}, which is for trench {other.trench}")
  }

  if passed_to is some(next_number) {
    message.add(". It starts below the main sequence's next number, which is {next_number}")
  }

  config.exit_error(2, message)
}

// This isn't a LogLine, which would put the longest names in quotes.
fn trench_line(kept: TrenchRange) -> Text {
  "trench {kept.trench} has {range_text(kept.range)}, with {kept.left()} left"
}

fn serve(address: net.Address) {
  // **It listens only if no number in the saved ledger's leases could go out again.**
  claim before run_listener(_, _) {
    any saved_state.Database<Ledger>.state(_) returned saved {
      any Ledger.highest_at_risk(checked) returned none { identical(checked, saved.value) }
    }
  }

  // A store whose files were emptied opens like a new one, and would issue every number again.
  if not database.state().is_started { fail no_ledger() }
  if database.state().highest_at_risk() is some(highest) { fail could_offer_again(highest) }

  tokens = tablets.read_tokens()
  database.upkeep().run(() => run_listener(address, tokens))
}

fn could_offer_again(highest: Number) -> error.Error {
  risk: LogLine = "this ledger could offer numbers that are already in its leases"
  advice: LogLine = "Before you serve, run start-at well above any that a tablet could hold"
  config.exit_error(4, "{risk}, and the highest is {highest}. {advice}")
}

fn run_listener(address: net.Address, tokens: config.Tokens) {
  has_listened = listener.serve(
    address.host,
    address.port,
    talk.options,
    port => Console.line("listening on {address.line_with_port(port)}"),
    connection => talk.handle_connection(edit connection, tokens),
    talk.send_goodbye,
  )
  if not has_listened { tasks.quit(1) }
}
