// Commands that arrive at the same time.
import tasks
import server/scenarios
import ./helpers { block_in, connect, output_of, send, while_stopped, with_server }

with scenarios

// Connects one client for each line, and then sends all of the lines at once, in many orders.
fn race(tablet: Str, lines: [Str]) -> List<Text> {
  for i in 0..lines.size { connect("racer-{i}", tablet) }
  simulate(only: [], () => tasks.map_index(lines.size, i => send("racer-{i}", lines[i])))
}

test "requests that arrive together get different numbers" {
  with_server(() => {
    replies = race("north", ["REQUEST a 2", "REQUEST b 2", "REQUEST c 2"])
    expect replies.map(reply => block_in(reply)).sorted() == ["1-2", "3-4", "5-6"]
  })
}

test "a retry that overtakes its request gets the same block" {
  with_server(() => {
    replies = race("north", ["REQUEST a 5", "REQUEST a 5", "REQUEST a 5"])
    expect replies.all(reply => reply == "OK a 1-5 offered none")
    expect send("south", "REQUEST a 5") == "OK a 6-10 offered none"
  })
}

test "requests that arrive together share out a trench's ranges, and leave the main sequence's" {
  with_server(() => {
    while_stopped(() => {
      for range in ["1-3", "6-7"] { _ = output_of("trench T1 {range}") }
    })

    replies = race("north", ["REQUEST a 2 T1", "REQUEST b 2 T1", "REQUEST c 2 T1", "REQUEST d 2"])
    expect replies[3] == "OK d 4-5 offered none"
    expect replies.count(reply => reply == "ERR exhausted") == 1
    granted = replies[..3].filter(reply => reply.starts_with("OK"))
    expect granted.map(reply => block_in(reply)).sorted() == ["1-2", "6-7"]
  })
}

test "of requests that arrive together with one key and different trenches, just one counts" {
  with_server(() => {
    while_stopped(() => { _ = output_of("trench T1 1-9") })
    replies = race("north", ["REQUEST a 5 T1", "REQUEST a 5"])
    expect (replies, send("north", "TRENCHES")) is ((
      ["OK a 1-5 offered none T1", "ERR key_reused"],
      "OK 1 end\nT1 1-9 4",
    ) | (["ERR key_reused", "OK a 10-14 offered none"], "OK 1 end\nT1 1-9 9"))
  })
}

test "or-fewer requests that arrive together share out every number that a trench has" {
  with_server(() => {
    while_stopped(() => {
      for range in ["1-7", "8-10"] { _ = output_of("trench T1 {range}") }
    })

    lines = ["a", "b", "c", "d"].map(key => "REQUEST {key} 5 T1 or-fewer")
    replies = race("north", lines.map(line => line[..]))
    expect replies.count(reply => reply == "ERR exhausted") == 1
    granted = replies.filter(reply => reply.starts_with("OK"))
    expect granted.map(reply => block_in(reply)).sorted() == ["1-5", "6-7", "8-10"]
  })
}

test "a retry that overtakes its request gets the same short block, and empties no other range" {
  with_server(() => {
    while_stopped(() => {
      for range in ["1-3", "6-7"] { _ = output_of("trench T1 {range}") }
    })

    line = "REQUEST a 5 T1 or-fewer"
    expect race("north", [line, line, line]).all(reply => reply == "OK a 1-3 offered none T1")
    expect send("south", "TRENCHES") == "OK 2 end\nT1 1-3 0\nT1 6-7 2"
  })
}

test "an acknowledgment and returns that arrive together all count" {
  with_server(() => {
    expect send("north", "REQUEST a 9") == "OK a 1-9 offered none"
    _ = race("north", ["RETURN a 2-3", "ACK a", "RETURN a 7-9"])
    expect send("north", "LIST") == "OK 1 end\na 1-9 acknowledged 2-3,7-9"
  })
}
