// Handles one connection. A change is answered only once it's on disk, and a read sees only what's
// on disk, so a tablet never hears of a number that a restart could forget.
import error
import net
import tasks
import server/auth_throttle
import server/config
import server/listener
import server/rules
import server/saved_state
import ./lease { Lease }
import ./ledger { Ledger, database }
import ./numbers { Key, Tablet }
import ./protocol { Command }
import ./refusal { Refusal }

const max_line_size = 256
pub const max_token_size = max_line_size - "HELLO ".size

// A page of leases with every other number returned is 1 MB of text, and takes this much to build.
const max_page_memory = 3 << 20

// With no more returned ranges than this, a page is at most 36 KB, and fits in a connection's
// share.
const max_returned_on_small_page = 1_000

pub const options: listener.Options = listener.Options {
  request_read_timeout: 30s,
  shutdown_timeout: 4s,
  files_per_connection: 0,
  memory_per_connection: 108 << 10,  // enough to build a small page, and hold it for a slow reader
}

pub fn handle_connection(edit connection: listener.Connection, tokens: config.Tokens) {
  // **A command runs only for the tablet whose token was given.**
  claim before run(_, caller, _) {
    any auth_throttle.verify_token_text(_, _, _) returned :valid(name) { Text(caller) == name }
  }

  // What runs is the command that was just parsed.
  claim before run(_, _, command) { last protocol.parse returned parsed and command == parsed }

  // A connection has no other way to the ledger.
  claim never uses saved_state.Store except [run]

  connection.mark_idle()
  hello = connection.read_line(max_line_size)
  tablet = identify(connection.socket, hello, tokens) catch reason {
    return connection.send(protocol.refusal_reply(reason))
  }

  connection.send(protocol.hello_reply(tablet))
  answer_commands(edit connection, tablet)
}

// Whether a HELLO with this token would be read whole, and give back the same token.
pub fn can_send_token(token: Str) -> Bool {
  token.size <= max_token_size
    and protocol.parse_hello("HELLO {token}") is some(sent)
    and sent == token
}

fn identify(socket: net.Conn, hello: [u8], tokens: config.Tokens) -> Tablet {
  token = protocol.parse_hello(hello) else fail Refusal.unauthorized
  match auth_throttle.verify_token_text(socket, token, tokens) {
    :valid(name) => Tablet(name)
    :invalid => fail Refusal.unauthorized
    :try_later => fail Refusal.try_again
  }
}

fn answer_commands(edit connection: listener.Connection, tablet: Tablet) {
  loop {
    connection.flush()      // The last reply mustn't be held back while this command waits.
    connection.mark_idle()  // A shutdown doesn't wait for a connection that is between commands.
    line = connection.read_line(max_line_size)
    reply = run(edit connection, tablet, protocol.parse(line)) catch e {
      match e {
        // The client may be speaking another protocol, so its later lines mustn't run as commands.
        Refusal(:bad_command) => return connection.send(protocol.refusal_reply(:bad_command))
        Refusal(reason) => protocol.refusal_reply(reason)
        listener.EndReason(reason) => fail reason
        error.Error(failure) => {
          Log.line("can't save a change: {failure}")
          return connection.send(protocol.refusal_reply(:try_again))
        }
      }
    }

    connection.send(reply)
  }
}

// Returns the reply.
fn run(edit connection: listener.Connection, tablet: Tablet, command: Command) -> Text {
  // The ledger is asked just what the command says, and in this tablet's name.
  claim before Ledger.request(_, caller, key, count, trench, or_fewer) {
    caller == tablet and command == :request(key, count, trench, or_fewer)
  }

  claim before Ledger.acknowledge(_, caller, key) {
    caller == tablet and command == :acknowledge(key)
  }

  claim before Ledger.return_numbers(_, caller, key, unused) {
    caller == tablet and command == :return_numbers(key, unused)
  }

  claim before Ledger.list(_, caller, after) { caller == tablet and command == :list(after) }
  claim before Ledger.list_trenches(_, above) { command == :list_trenches(above) }
  claim Ledger.begin never called
  claim Ledger.start_at never called
  claim Ledger.set_aside never called

  // A list is made from what the store has saved.
  claim before Ledger.list(listed, _, _) {
    any saved_state.Database<Ledger>.state(_) returned saved { identical(listed, saved.value) }
  }

  claim before Ledger.list_trenches(listed, _) {
    any saved_state.Database<Ledger>.state(_) returned saved { identical(listed, saved.value) }
  }

  // Memory is set aside for a page before it's built, unless it was found to be small.
  claim before Ledger.list(_, _, after) {
    listener.Connection.reserve_memory returned _
      or any Ledger.returned_ranges_on_page(_, caller, start) returned count {
        caller == tablet and start == after and count <= 1_000
      }
  }

  // The reply is the ledger's own answer to that.
  claim if succeeds {
    match command {
      :request(key, _, _, _) => any Ledger.request(_, _, _, _, _, _) returned held {
        result == protocol.lease_reply(key, held)
      }
      :acknowledge(key) => any Ledger.acknowledge(_, _, _) returned held {
        result == protocol.lease_reply(key, held)
      }
      :return_numbers(key, _) => any Ledger.return_numbers(_, _, _, _) returned held {
        result == protocol.lease_reply(key, held)
      }
      :list(_) => any Ledger.list(_, _, _) returned page { result == protocol.page_reply(page) }
      :list_trenches(_) => any Ledger.list_trenches(_, _) returned page {
        result == protocol.trench_page_reply(page)
      }
    }
  }

  // **A tablet hears only of a lease that the store has saved,** either just now or earlier.
  claim if succeeds
      and command is (:request(key, _, _, _) | :acknowledge(key) | :return_numbers(key, _)) {
    (any saved_state.Database<Ledger>.change<Lease>(_, _) returned saved {
      result == protocol.lease_reply(key, saved)
    })
      or (any saved_state.Database<Ledger>.state(_) returned saved {
        saved.lease(tablet, key) is some(held) and result == protocol.lease_reply(key, held)
      })
  }

  match command {
    :request(key, count, trench, or_fewer) =>
      change_lease(tablet, key, state => state.request(tablet, key, count, trench, or_fewer))
    :acknowledge(key) => change_lease(tablet, key, state => state.acknowledge(tablet, key))
    :return_numbers(key, unused) =>
      change_lease(tablet, key, state => state.return_numbers(tablet, key, unused))
    :list(after) => {
      if database.state().returned_ranges_on_page(tablet, after) > max_returned_on_small_page {
        connection.reserve_memory(max_page_memory)
      }

      protocol.page_reply(database.state().list(tablet, after))
    }
    :list_trenches(above) => protocol.trench_page_reply(database.state().list_trenches(above))
  }
}

// A command, which returns the lease that it's about.
type LeaseChange = pure fn(edit Ledger) -> Lease fails Refusal uses nothing

// Waits until the change is on disk, and returns the reply. If `apply` fails, nothing is saved.
fn change_lease(tablet: Tablet, key: Key, apply: LeaseChange) -> Text {
  saved = already_saved(tablet, key, apply)
    else database.change(rules.no_caller(), (state, _) => apply(edit state))
  protocol.lease_reply(key, saved)
}

// Tries the change on a copy of what's saved, and returns the lease if it's like that already. So
// a repeat or a refusal needs no write, and is answered even while the store can't make one.
fn already_saved(tablet: Tablet, key: Key, apply: LeaseChange) -> Lease? {
  saved = database.state()
  var trial = copy saved.value

  // allow(lost-edit): only the answer is wanted
  wanted = apply(edit trial)
  if saved.lease(tablet, key) == some(wanted) { wanted } else { none }
}

// The listener calls this whenever a connection ends, unless handle_connection returned normally.
pub fn send_goodbye(socket: net.Conn, reason: listener.EndReason) {
  match reason {
    :full | :draining => _ = Net.write(socket, protocol.refusal_reply(:try_again))
    :too_long => _ = Net.write(socket, protocol.refusal_reply(:bad_command))
    :idle | :stopped(_) | :closed | :aborted => {}
  }
}
