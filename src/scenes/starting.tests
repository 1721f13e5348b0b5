// The commands `begin` and `start-at`, and folders that have no ledger or one that's in use.
import tasks
import server/saved_state
import server/scenarios { main_host, power_loss, read_file_bytes, send_sigterm, write_file }
import ../ledger { database }
import ./helpers {
  hello, last_words, no_ledger_message, output_of, refusal_of, run_on_ledger, send, serve_action,
  start_and_connect, start_and_reconnect, with_empty_disk, with_server,
}

with scenarios

// ## Beginning

test "a dig can start after the numbers that it has used on paper" {
  with_empty_disk(() => {
    _ = refusal_of("begin {each("0", "1000000000")}")
    expect output_of("begin 4001") == "began a new ledger, and its first block starts at 4001\n"
    start_and_connect()
    expect send("north", "REQUEST a 50") == "OK a 4001-4050 offered none"
  })
}

test "a dig can begin at the last number" {
  with_empty_disk(() => {
    _ = output_of("begin 999999999")
    start_and_connect()
    expect send("north", "REQUEST a 2") == "ERR exhausted"
    expect send("north", "REQUEST a 1") == "OK a 999999999-999999999 offered none"
  })
}

fn expect_begun_already() {
  for number in [101, 1, 5000, 999_999_999] {
    expect refusal_of("begin {number}").contains("that folder has a ledger already")
  }
}

test "a ledger can't be begun again at any number, whether or not it has leased anything" {
  with_empty_disk(() => {
    _ = output_of("begin 101")
    expect_begun_already()
    start_and_connect()
    expect send("north", "REQUEST mon 50") == "OK mon 101-150 offered none"

    if each(false, true) { power_loss() } else { send_sigterm() }
    expect_begun_already()
    start_and_reconnect()
    expect send("north", "REQUEST mon 50") == "OK mon 101-150 offered none"
    expect send("south", "REQUEST wed 50") == "OK wed 151-200 offered none"
  })
}

test "of two begins at once, just one begins the ledger" {
  with_empty_disk(() => {
    firsts = [100, 200]
    codes =
      simulate(only: [], () => tasks.map(firsts, first => run_on_ledger("begin {first}").exit_code))
    expect codes.sorted() is [0, 2 | 3]

    first = firsts[codes.find(0) else panic("neither began it")]
    start_and_connect()
    expect send("north", "REQUEST a 1") == "OK a {first}-{first} offered none"
  })
}

test "whatever fails, a begin is either saved or can be run again" {
  with_empty_disk(() => {
    interrupted = simulate(() => run_on_ledger("begin 101"))
    power_loss()
    again = run_on_ledger("begin 101")
    was_saved = again.stderr.contains("has a ledger already")
    expect was_saved or (again.exit_code == 0 and interrupted.stdout == "")
    start_and_connect()
    expect send("north", "REQUEST a 1") == "OK a 101-101 offered none"
  })
}

test "a tablet can't begin a ledger" {
  with_server(() => {
    expect last_words("{hello("north")}\nBEGIN 1\n") == "OK north\nERR bad_command\n"
  })
}

// ## No ledger

test "a mistyped folder doesn't start the numbers again, however often it's tried" {
  with_server(() => {
    expect send("north", "REQUEST a 50") == "OK a 1-50 offered none"
    send_sigterm()
    action = each(serve_action, "start-at 1", "start-at 1000", "trench T3 300-399")
    for _ in 0..2 {
      expect refusal_of(action, folder: "legder") == no_ledger_message
    }

    expect main_host().edit_disk(disk => not disk.is_folder("legder"))
    _ = output_of("begin 1", folder: "legder")
  })
}

test "a path to some other folder or to a file gets the same advice, and nothing is put there" {
  with_empty_disk(() => {
    write_file("photos/wall.jpg", "a wall")
    path = each("photos", "photos/wall.jpg")
    expect refusal_of(each(serve_action, "start-at 9"), folder: path) == no_ledger_message
    expect main_host().edit_disk(disk => disk.files.keys()) == ["photos/wall.jpg"]
  })
}

// Leaves a store in which nothing was begun, as earlier versions did when they refused to serve.
fn open_and_close() {
  with saved_state.Store = database.open_in("ledger") { database.close() }
}

test "a store in which no ledger was begun isn't a ledger" {
  with_empty_disk(() => {
    main_host().run_function(() => open_and_close() catch e { panic("{e}") })
    expect read_file_bytes("ledger/state.0") is not none
    for action in ["start-at 1000", "trench T3 300-399", serve_action, "start-at 1"] {
      expect refusal_of(action) == no_ledger_message
    }

    _ = output_of("begin 1")
  })
}

// ## Skipping ahead

test "a ledger can skip ahead and keep its leases, but can't go back" {
  with_server(() => {
    expect send("north", "REQUEST a 50") == "OK a 1-50 offered none"
    send_sigterm()
    expect refusal_of("start-at 50").contains("already at 51")
    expect output_of("start-at 1000") == "the next block starts at 1000\n"
    for number in [999, 0, 1_000_000_001] { _ = refusal_of("start-at {number}") }

    start_and_reconnect()
    expect send("north", "REQUEST a 50") == "OK a 1-50 offered none"
    expect send("north", "REQUEST b 50") == "OK b 1000-1049 offered none"
  })
}

test "a ledger with no ranges can skip past the last number, and can't come back" {
  with_empty_disk(() => {
    _ = refusal_of("begin 1000000000")
    _ = output_of("begin 1")
    for _ in 0..2 {
      expect output_of("start-at 1000000000") == "no new block starts below 1000000000\n"
    }

    _ = refusal_of("start-at 999999999")
  })
}

// ## A ledger that's in use

test "a second process can't use a ledger that's being served" {
  with_server(() => {
    action = each(
      "serve --listen 127.0.0.1:8091",
      "start-at 1000",
      "begin 1",
      "begin 1000",
      "trench T3 300-399",
    )
    _ = refusal_of(action, exit_code: 3)
    expect send("north", "REQUEST a 50") == "OK a 1-50 offered none"
  })
}
