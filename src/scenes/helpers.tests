// What the scenes in this folder share. A scene runs the real main on a simulated network, disk and
// clock.
import shlex
import server/scenarios {
  close, power_loss, read_file_bytes, run_command, send_sigterm, start, start_command, write_bytes,
  write_file,
}
import ../main

// ## Setting the scene

const tablet_names: List<Text> = ["north", "south"]
pub const usual_tablets = "north:the-token-of-north,south:the-token-of-south"

// Starts the server on a new ledger, and runs the scene with a connection for each tablet, named
// after it.
pub fn with_server(scene: fn()) {
  with_new_ledger(() => {
    start_and_connect()
    scene()
  })
}

// Runs the scene on a ledger that has been begun at 1, and isn't being served.
pub fn with_new_ledger(scene: fn()) {
  with_empty_disk(() => {
    _ = output_of("begin 1")
    scene()
  })
}

pub fn with_empty_disk(scene: fn()) {
  scenarios.run(
    main.main,
    autostart: false,
    settings: [
      "TABLETS={usual_tablets}",
      "--ledger",
      "ledger",
      "serve",
      "--listen",
      "127.0.0.1:8090",
    ],
    scene,
  )
}

// ## Tablets

pub const token_a = "a".repeat(32)
pub const token_b = "b".repeat(32)
pub const token_c = "c".repeat(32)

pub fn hello(tablet: Str) -> Text { "HELLO the-token-of-{tablet}" }

pub fn connect(connection: Str, tablet: Str) {
  expect send(connection, hello(tablet)) == "OK {tablet}"
}

pub fn reconnect() {
  for tablet in tablet_names {
    close(tablet)
    connect(tablet, tablet)
  }
}

// This is for a scene's first start, when there are no old connections to close.
pub fn start_and_connect() {
  start([])
  for tablet in tablet_names { connect(tablet, tablet) }
}

pub fn start_and_reconnect() {
  start([])
  reconnect()
}

pub fn cut_power_and_restart() {
  power_loss()
  start_and_reconnect()
}

// Sends a line on the named connection, which stays open. Returns the reply without its last line
// break, or "" if there wasn't one.
pub fn send(connection: Str, line: Str) -> Text {
  write_bytes(connection, "{line}\n", 10s).bytes().utf8_lossy().trim_end()
}

// Sends lines on a new connection, and returns all that the server says before it hangs up.
pub fn last_words(lines: [u8]) -> Text {
  reply = write_bytes("stranger", lines, 10s)
  expect reply.is_closed()
  close("stranger")
  reply.bytes().utf8_lossy()
}

// Returns the block in a reply such as "OK a 1-50 offered none".
pub fn block_in(reply: Str) -> Text { reply.words().get(2) else panic("the reply has no block") }

// ## Commands on the ledger

pub const serve_action = "serve --listen 127.0.0.1:8090"

// Runs a command, such as "begin 1", and waits for it to end.
pub fn run_on_ledger(action: Str, folder: Str = "ledger") -> scenarios.CommandResult {
  run_command("--ledger {folder} {action}")
}

// Runs a command that has to succeed. Returns what it printed.
pub fn output_of(action: Str, folder: Str = "ledger") -> Text {
  done = run_on_ledger(action, folder)
  expect done.exit_code == 0
  done.stdout
}

// Runs a command that has to exit with this code and print nothing. Returns its message.
pub fn refusal_of(action: Str, folder: Str = "ledger", exit_code: Int = 2) -> Text {
  attempt = run_on_ledger(action, folder)
  expect attempt.exit_code == exit_code and attempt.stdout == ""
  attempt.stderr
}

// Stops the server for as long as the commands take.
pub fn while_stopped(commands: fn()) {
  send_sigterm()
  commands()
  start_and_reconnect()
}

// Starts the server on the ledger with this as TABLETS, and returns it once it's had time to
// listen.
pub fn serve_with(setting: Str) -> scenarios.HostProcess {
  variable = "TABLETS={shlex.join([setting])}"
  server = start_command("{variable} --ledger ledger {serve_action}")
  _ = server.wait_for_exit(5s)
  server
}

// The server has to exit with this code before it listens. Returns all that it logged.
pub fn refusal_with(setting: Str, exit_code: Int = 2) -> Text {
  server = serve_with(setting)
  expect server.stdout() == "" and server.exit_code() == some(exit_code)
  server.stderr()
}

pub const no_ledger_message =
  "error: that folder has no ledger, so first check the path after --ledger. The command begin is "
    + "for a new dig, and if the ledger was lost, it needs a number well above any that a tablet "
    + "could hold\n"

// ## Files

pub fn contents(path: Str) -> List<u8> { read_file_bytes(path) else panic("the file isn't there") }

// Writes a saved ledger's files to the folder, over any that are there.
pub fn put_ledger(files: [(Str, [u8])]) {
  for (name, bytes) in files { write_file("ledger/{name}", bytes) }
}
