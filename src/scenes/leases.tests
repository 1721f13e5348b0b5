// A tablet requests, acknowledges, returns and lists leases from the main sequence.
import server/scenarios { day, wait }
import ./helpers { cut_power_and_restart, send, with_server }

with scenarios

// ## Requests

test "each request gets the next numbers, and a repeat gets the same ones" {
  with_server(() => {
    expect send("north", "REQUEST a 50") == "OK a 1-50 offered none"
    expect send("north", "REQUEST b 1") == "OK b 51-51 offered none"
    expect send("north", "REQUEST a 50") == "OK a 1-50 offered none"
    expect send("north", "REQUEST a 49") == "ERR key_reused"
    expect send("north", "REQUEST c 1000") == "OK c 52-1051 offered none"
  })
}

test "an offer outlasts a power cut" {
  with_server(() => {
    expect send("north", "REQUEST a 50") == "OK a 1-50 offered none"
    cut_power_and_restart()
    expect send("north", "REQUEST b 10") == "OK b 51-60 offered none"
    expect send("north", "REQUEST a 50") == "OK a 1-50 offered none"
  })
}

test "two tablets that use the same key get different numbers" {
  with_server(() => {
    expect send("north", "REQUEST a 50") == "OK a 1-50 offered none"
    expect send("south", "REQUEST a 50") == "OK a 51-100 offered none"
  })
}

// ## Acknowledgments

test "an acknowledgment can be repeated, and shows in the answer to a repeated request" {
  with_server(() => {
    expect send("north", "ACK a") == "ERR no_lease"
    expect send("north", "REQUEST a 50") == "OK a 1-50 offered none"
    expect send("north", "ACK a") == "OK a 1-50 acknowledged none"
    expect send("north", "ACK a") == "OK a 1-50 acknowledged none"
    cut_power_and_restart()
    expect send("north", "REQUEST a 50") == "OK a 1-50 acknowledged none"
  })
}

test "an offer that's never acknowledged stays with its tablet" {
  with_server(() => {
    expect send("north", "REQUEST a 50") == "OK a 1-50 offered none"
    wait(day * 400)
    cut_power_and_restart()
    expect send("south", "ACK a") == "ERR no_lease"
    expect send("south", "REQUEST a 50") == "OK a 51-100 offered none"
    expect send("north", "ACK a") == "OK a 1-50 acknowledged none"
  })
}

// ## Returns

test "returns add up, can be repeated, and show in the answer to a repeated request" {
  with_server(() => {
    expect send("north", "REQUEST a 50") == "OK a 1-50 offered none"
    expect send("north", "RETURN a 31-50") == "OK a 1-50 offered 31-50"
    expect send("north", "ACK a") == "OK a 1-50 acknowledged 31-50"
    expect send("north", "RETURN a 7-7") == "OK a 1-50 acknowledged 7-7,31-50"
    expect send("north", "RETURN a 31-50") == "OK a 1-50 acknowledged 7-7,31-50"
    expect send("north", "RETURN a 25-35") == "OK a 1-50 acknowledged 7-7,25-50"
    cut_power_and_restart()
    expect send("north", "REQUEST a 50") == "OK a 1-50 acknowledged 7-7,25-50"
  })
}

test "returned numbers never go out again, and a late acknowledgment doesn't bring them back" {
  with_server(() => {
    expect send("north", "REQUEST a 50") == "OK a 1-50 offered none"
    expect send("north", "RETURN a 1-25") == "OK a 1-50 offered 1-25"
    expect send("north", "RETURN a 26-50") == "OK a 1-50 returned 1-50"
    expect send("north", "ACK a") == "OK a 1-50 returned 1-50"
    expect send("north", "REQUEST b 10") == "OK b 51-60 offered none"
    cut_power_and_restart()
    expect send("south", "REQUEST a 10") == "OK a 61-70 offered none"
    expect send("north", "REQUEST a 50") == "OK a 1-50 returned 1-50"
  })
}

test "a tablet can return only its own numbers" {
  with_server(() => {
    expect send("north", "REQUEST a 10") == "OK a 1-10 offered none"
    expect send("south", "RETURN a 1-10") == "ERR no_lease"
    expect send("south", "REQUEST a 10") == "OK a 11-20 offered none"
    for range in ["1-10", "10-11", "20-21", "1-999999999"] {
      expect send("south", "RETURN a {range}") == "ERR outside_block"
    }

    expect send("north", "REQUEST a 10") == "OK a 1-10 offered none"
    expect send("south", "REQUEST a 10") == "OK a 11-20 offered none"
  })
}

// ## Lists

test "a tablet's list has its own leases as they stand, and nobody else's" {
  with_server(() => {
    expect send("north", "LIST") == "OK 0 end"
    for line in ["REQUEST b 10", "REQUEST a 10", "ACK b", "RETURN b 8-10"] {
      expect send("north", line).starts_with("OK")
    }

    expect send("south", "REQUEST c 10") == "OK c 21-30 offered none"
    expect send("north", "LIST") == "OK 2 end\na 11-20 offered none\nb 1-10 acknowledged 8-10"
    expect send("north", "LIST a") == "OK 1 end\nb 1-10 acknowledged 8-10"
    expect send("north", "LIST b") == "OK 0 end"
    expect send("south", "LIST") == "OK 1 end\nc 21-30 offered none"
  })
}
