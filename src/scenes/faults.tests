// Crashes, power cuts and a disk that is full, failing or slow, while tablets are being served.
import tasks
import server/scenarios { becomes_true, close, kill, set_disk_fault, wait, write_bytes }
import ./helpers {
  block_in, connect, cut_power_and_restart, hello, last_words, output_of, reconnect, send,
  start_and_reconnect, while_stopped, with_server,
}

with scenarios

// This runs many times, each with a different fault: a crash, a power cut, a full disk or a failed
// sync, at each write and sync in turn. The retry and the list could each leak an unsaved offer.
test "whatever fails, a block that a tablet has heard of stays with that tablet" {
  with_server(() => {
    for connection in ["retry", "reader"] { connect(connection, "north") }
    (reply, retried, listed) = simulate(
      () => tasks.all(
        () => send("north", "REQUEST a 5"),
        () => send("retry", "REQUEST a 5"),
        () => send("reader", "LIST"),
      )
    )
    was_heard = [reply, retried, listed].any(heard => heard.contains("a 1-5"))

    // The simulation can hold up the restart after a crash, for a second or two.
    expect becomes_true(10s, () => {
      close("north")
      send("north", hello("north")) == "OK north"
    })

    reconnect()
    other_block = block_in(send("south", "REQUEST b 5"))
    cut_power_and_restart()
    own_block = block_in(send("north", "REQUEST a 5"))
    was_saved = own_block == "1-5" and other_block == "6-10"
    was_dropped = other_block == "1-5" and own_block == "6-10"
    expect was_saved or (was_dropped and not was_heard)
    expect block_in(send("south", "REQUEST b 5")) == other_block
  })
}

test "whatever fails, a trench's block that was heard of, or counted as gone, is kept" {
  with_server(() => {
    while_stopped(() => { _ = output_of("trench T1 100-199") })
    (reply, listed) = simulate(
      () => tasks.all(() => send("north", "REQUEST a 5 T1"), () => send("south", "TRENCHES"))
    )
    was_heard = reply.contains("a 100-104") or listed.contains("T1 100-199 95")

    cut_power_and_restart()
    blocks = ["south", "north"].map(tablet => block_in(send(tablet, "REQUEST a 5 T1")))
    expect blocks == ["105-109", "100-104"] or (blocks == ["100-104", "105-109"] and not was_heard)
    expect send("south", "TRENCHES") == "OK 1 end\nT1 100-199 90"
  })
}

test "whatever fails, a request that gets fewer can be sent again, and takes just one block" {
  with_server(() => {
    while_stopped(() => {
      for range in ["1-3", "6-7"] { _ = output_of("trench T1 {range}") }
    })

    line = "REQUEST a 5 T1 or-fewer"
    was_heard = simulate(() => send("north", line)).contains("a 1-3")

    cut_power_and_restart()
    replies = ["south", "north"].map(tablet => send(tablet, line))
    expect replies.sorted() == ["OK a 1-3 offered none T1", "OK a 6-7 offered none T1"]
    expect block_in(replies[1]) == "1-3" or not was_heard
  })
}

test "whatever fails, a confirmed acknowledgment or return is kept" {
  with_server(() => {
    expect send("north", "REQUEST a 9") == "OK a 1-9 offered none"
    (line, changed) =
      each(("ACK a", "OK a 1-9 acknowledged none"), ("RETURN a 5-9", "OK a 1-9 offered 5-9"))
    reply = simulate(() => send("north", line))

    cut_power_and_restart()
    now = send("north", "REQUEST a 9")
    expect now == changed or (now == "OK a 1-9 offered none" and reply != changed)
    expect send("north", line) == changed
  })
}

test "on a full disk nothing new is offered, and repeats and lists are still answered" {
  with_server(() => {
    expect send("north", "REQUEST a 9") == "OK a 1-9 offered none"
    repeats = ["ACK a", "RETURN a 5-9", "REQUEST a 9"]
    for line in repeats { expect send("north", line).starts_with("OK") }

    set_disk_fault(:full)
    expect last_words("{hello("south")}\nREQUEST b 5\n") == "OK south\nERR try_again\n"
    expect send("south", "LIST") == "OK 0 end"
    for line in repeats { expect send("north", line) == "OK a 1-9 acknowledged 5-9" }

    set_disk_fault(:ok)
    expect send("south", "REQUEST b 5") == "OK b 10-14 offered none"
  })
}

test "a repeat is answered after a restart on a full disk" {
  with_server(() => {
    expect send("north", "REQUEST a 9") == "OK a 1-9 offered none"
    set_disk_fault(:full)
    cut_power_and_restart()
    expect send("north", "REQUEST a 9") == "OK a 1-9 offered none"
    expect send("north", "REQUEST b 5") == "ERR try_again"
  })
}

// A repeat is answered from what the restart read, so that mustn't be a write that's still
// unsynced.
test "an offer that a kill interrupted outlasts a power cut, once a repeat has shown it" {
  with_server(() => {
    set_disk_fault(:slow(5s))
    expect write_bytes("north", "REQUEST a 5\n", 1s).bytes().is_empty()
    kill()
    set_disk_fault(:full)
    start_and_reconnect()
    expect send("north", "REQUEST a 5") == "OK a 1-5 offered none"

    set_disk_fault(:ok)
    cut_power_and_restart()
    expect send("south", "REQUEST a 5") == "OK a 6-10 offered none"
  })
}

test "a tablet that loses its connection before the offer arrives gets it by asking again" {
  with_server(() => {
    set_disk_fault(:slow(2s))
    expect write_bytes("north", "REQUEST a 5\n", 1s).bytes().is_empty()
    reconnect()
    wait(5s)
    set_disk_fault(:ok)
    expect send("south", "REQUEST a 5") == "OK a 6-10 offered none"
    expect send("north", "REQUEST a 5") == "OK a 1-5 offered none"
  })
}

test "a reply doesn't wait for the commands that were sent after it" {
  with_server(() => {
    expect send("north", "REQUEST a 5") == "OK a 1-5 offered none"
    set_disk_fault(:slow(1h))
    expect send("new", "{hello("north")}\nREQUEST b 5") == "OK north"
    expect send("north", "REQUEST a 5\nREQUEST c 5") == "OK a 1-5 offered none"
    expect send("south", "LIST\nACK a\nREQUEST a 5") == "OK 0 end\nERR no_lease"
  })
}
