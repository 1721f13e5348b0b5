// A connection's limits on size and time, and the ways in which it ends.
import server/scenarios { checkpoint, send_sigterm, wait, write_bytes }
import ./helpers { hello, last_words, reconnect, send, with_server }

with scenarios

test "a line that isn't a command ends the connection, and the lines after it aren't run" {
  with_server(() => {
    expect last_words("{hello("north")}\nDIG\nREQUEST a 5\n") == "OK north\nERR bad_command\n"
    expect last_words("{hello("north")}\n{"x".repeat(257)}\nREQUEST a 5\n")
      == "OK north\nERR bad_command\n"
    expect send("north", "REQUEST b 0") == "ERR bad_argument"
    expect send("north", "REQUEST b 5\r") == "OK b 1-5 offered none"
  })
}

// The padding leaves a good command, so only its length can get it refused.
test "a command can have 256 bytes before its line break, and no more" {
  with_server(() => {
    line_break = each("\n", "\r\n")
    too_long = "REQUEST a 5".pad_end(257) + line_break
    expect last_words("{hello("north")}\n{too_long}REQUEST b 5\n") == "OK north\nERR bad_command\n"

    longest = "REQUEST c 5".pad_end(256) + line_break
    expect write_bytes("north", longest, 1s).bytes().utf8_lossy() == "OK c 1-5 offered none\n"
  })
}

test "a HELLO can have 256 bytes too, and a longer line is refused without waiting for its end" {
  with_server(() => {
    expect send("padded", hello("north").pad_end(256)) == "OK north"
    expect last_words("{hello("north").pad_end(257)}\n") == "ERR bad_command\n"
    expect last_words(hello("north").pad_end(300)) == "ERR bad_command\n"
  })
}

// Waits this long, and returns whether the server has hung up. It has to say nothing meanwhile.
fn is_closed_after(connection: Str, time: Duration) -> Bool {
  reply = write_bytes(connection, "", time)
  expect reply.bytes().is_empty()
  reply.is_closed()
}

test "the server hangs up after a silent minute, which starts again with each command" {
  with_server(() => {
    for _ in 0..3 {
      expect not is_closed_after("north", 59s)
      expect send("north", "LIST") == "OK 0 end"
    }

    expect not is_closed_after("north", 59s)
    expect is_closed_after("north", 2s)
  })
}

test "the server hangs up on a client that never says HELLO" {
  with_server(() => {
    expect not is_closed_after("stranger", 59s)
    expect is_closed_after("stranger", 2s)
  })
}

// Sends the start of a line, and then a space every second, so that it's never silent for long.
fn drag_out(connection: Str, line: Str, seconds: Int) {
  for i in 0..seconds {
    reply = write_bytes(connection, if i == 0 { line } else { " " }, 1s)
    expect reply.bytes().is_empty() and not reply.is_closed()
  }
}

test "a line has 30 seconds to arrive, from its first byte, and isn't run if it takes longer" {
  with_server(() => {
    wait(20s)
    drag_out("north", "REQUEST a 5", seconds: 29)
    expect send("north", "") == "OK a 1-5 offered none"

    (connection, line) = each(("north", "REQUEST b 5"), ("stranger", hello("north")[..]))
    drag_out(connection, line, seconds: 29)
    expect is_closed_after(connection, 2s)
    reconnect()
    expect send("north", "LIST") == "OK 1 end\na 1-5 offered none"
  })
}

test "a command that's cut off by a lost connection isn't run" {
  with_server(() => {
    expect write_bytes("north", "REQUEST a 5", 1s).bytes().is_empty()
    reconnect()
    expect send("north", "REQUEST a 50") == "OK a 1-50 offered none"
  })
}

test "a shutdown doesn't wait for an idle tablet" {
  with_server(() => {
    expect send("north", "REQUEST a 5") == "OK a 1-5 offered none"
    since = checkpoint()
    send_sigterm()
    expect since.exit_codes() == [0]
    expect checkpoint().at - since.at < 1000
  })
}
