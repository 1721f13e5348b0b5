// Here the disk loses or changes what it had already synced, which no simulated fault does. These
// tests show which damage is noticed, and that README.md's advice for the rest works.
import server/scenarios {
  kill, read_file_bytes, remove_file, send_sigterm, start_command, write_file,
}
import ./drawn { Count }
import ./helpers {
  block_in, contents, no_ledger_message, output_of, put_ledger, refusal_of, send, serve_action,
  start_and_connect, start_and_reconnect, while_stopped, with_empty_disk, with_server,
}

with scenarios

// ## A damaged ledger

const three_keys: List<Text> = ["first", "second", "third"]

// Leases 1-30 to north under those keys, stops the server, and runs the scene with the path of the
// file that holds the leases.
fn with_stopped_server(was_killed: Bool, scene: fn(Str)) {
  with_server(() => {
    for key in three_keys { expect send("north", "REQUEST {key} 10").starts_with("OK") }
    if was_killed { kill() } else { send_sigterm() }

    // The store takes turns between two files.
    paths = ["ledger/state.0", "ledger/state.1"].filter(path => contents(path).contains("third"))
    expect paths.size == 1
    scene(paths[0])
  })
}

type Damage = cut_off | zeroed | one_bit_flipped

// Damages the file at the lease with this key. Only a flipped bit leaves what follows it.
fn damage(path: Str, key: Str, how: Damage) {
  var bytes = contents(path)
  at = bytes.find_bytes(key) else panic("the file doesn't have that key")
  match how {
    :cut_off => bytes.truncate(at)
    :zeroed => for i in at..bytes.size { bytes[i] = 0 }
    :one_bit_flipped => { bytes[at] ^= 1 }
  }

  write_file(path, bytes)
}

// No command takes the ledger, and an attempt doesn't pave the way for the next. Every way out
// that the store suggests loses leases, so the message has to say how to keep the numbers unique.
fn expect_refused_as_damaged() {
  for action in [serve_action, "start-at 1000", "trench T3 300-399", "begin 1", serve_action] {
    attempt = start_command("--ledger ledger {action}")
    expect attempt.wait_for_exit(10s) == 4
    expect attempt.stderr().contains("before you serve, run start-at")
    expect attempt.stderr().contains("new folder instead, run begin")
  }
}

test "after a clean stop, a ledger with a damaged lease is refused" {
  with_stopped_server(was_killed: false, path => {
    damage(path, each(three_keys), each(Damage.all))
    expect_refused_as_damaged()
  })
}

test "after a kill, a ledger is refused if a damaged lease has whole ones after it" {
  with_stopped_server(was_killed: true, path => {
    damage(path, each("first", "second"), :one_bit_flipped)
    expect_refused_as_damaged()
  })
}

test "a ledger whose file is empty or missing is refused, and isn't taken for a new one" {
  with_stopped_server(was_killed: each(false, true), path => {
    if each(false, true) { remove_file(path) } else { write_file(path, "") }
    expect_refused_as_damaged()
  })
}

test "a ledger that has lost both of its files is taken for none, and has to be begun again" {
  with_stopped_server(was_killed: each(false, true), _ => {
    is_removed = each(false, true)
    for path in ["ledger/state.0", "ledger/state.1"] {
      if is_removed { remove_file(path) } else { write_file(path, "") }
    }

    expect refusal_of(each(serve_action, "start-at 9")).ends_with(no_ledger_message)
    _ = output_of("begin 1000")
    start_and_reconnect()
    expect send("south", "REQUEST a 10") == "OK a 1000-1009 offered none"
  })
}

// Follows README.md's advice for a ledger that has lost north's last two leases.
fn expect_recovery_by_skipping_ahead() {
  _ = output_of("start-at 1000")
  start_and_reconnect()
  expect send("south", "REQUEST a 10") == "OK a 1000-1009 offered none"
  expect send("north", "LIST") == "OK 1 end\nfirst 1-10 offered none"
  expect send("north", "ACK second") == "ERR no_lease"
  expect send("north", "REQUEST second 10") == "OK second 1010-1019 offered none"
}

// This is where "an answer survives" stops. Such a loss looks like a write that the kill cut short.
test "after a kill, losing the ledger's end isn't refused, and start-at skips the lost numbers" {
  with_stopped_server(was_killed: true, path => {
    damage(path, "second", each(Damage.cut_off, :zeroed))
    expect_recovery_by_skipping_ahead()
    expect read_file_bytes("ledger/state.torn") is not none
  })
}

test "a ledger that's refused as cut short can go on without state.end, by skipping ahead" {
  with_stopped_server(was_killed: false, path => {
    damage(path, "second", :cut_off)
    message = refusal_of("start-at 1000", exit_code: 4)
    expect message.contains("cut short") and message.contains("before you serve, run start-at")
    remove_file("ledger/state.end")
    expect_recovery_by_skipping_ahead()
  })
}

// ## A restored copy

data Backup { files: List<(Text, List<u8>)> }

fn back_up() -> Backup {
  names = ["state.0", "state.1", "state.end"]
  Backup { files: names.map(name => (Text(name), contents("ledger/{name}"))) }
}

fn Backup.restore(self) { put_ledger(@files.map(file => (file.0[..], file.1[..]))) }

test "a restored copy carries on as README.md says, and issues none of the forgotten numbers" {
  with_server(() => {
    send_sigterm()
    _ = output_of("trench T1 100-199")
    old_copy = back_up()
    _ = output_of("trench T2 200-299")
    start_and_reconnect()
    expect send("north", "REQUEST a 20 T1") == "OK a 100-119 offered none T1"
    expect send("north", "REQUEST b 20 T2") == "OK b 200-219 offered none T2"

    while_stopped(() => {
      old_copy.restore()
      for action in ["trench T2 200-299", "start-at 1000", "trench T1 1100-1199"] {
        _ = output_of(action)
      }
    })

    expect send("north", "LIST") == "OK 0 end"
    expect send("south", "REQUEST a 20 T1") == "OK a 1100-1119 offered none T1"
    expect send("south", "REQUEST b 20 T2") == "ERR exhausted"
    expect send("south", "REQUEST b 20") == "OK b 1000-1019 offered none"
  })
}

type Spare = Int where 0 <= it <= 2  // how many numbers there are above the forgotten lease

test "whatever a restored copy has forgotten, skipping to just after it issues none of it again" (
  count: Count,
  spare: Spare,
  is_in_trench: Bool,
) {
  with_empty_disk(() => {
    after = 1_000_000_000 - spare
    _ = output_of("begin {after - count}")
    if is_in_trench { _ = output_of("trench TOP {after - count}-999999999") }
    trench = if is_in_trench { " TOP" } else { "" }
    old_copy = back_up()
    start_and_connect()
    expect block_in(send("north", "REQUEST a {count}{trench}")) == "{after - count}-{after - 1}"

    while_stopped(() => {
      old_copy.restore()
      _ = output_of("start-at {after}")
    })

    expect send("south", "REQUEST a 1{trench}")
      == if spare == 0 { "ERR exhausted" } else { "OK a {after}-{after} offered none{trench}" }
  })
}
