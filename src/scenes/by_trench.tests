// Setting ranges aside for trenches, and leasing from them.
import server/scenarios { kill, power_loss, send_sigterm, write_bytes }
import ../protocol
import ./drawn { Count }
import ./helpers {
  block_in, cut_power_and_restart, hello, last_words, output_of, refusal_of, run_on_ledger, send,
  start_and_connect, start_and_reconnect, while_stopped, with_new_ledger, with_server,
}

with scenarios

// ## One dig, from start to finish

// The next few functions are the stages of one dig, and each carries on from the one before.
fn set_three_ranges_aside() {
  expect send("north", "REQUEST old 50") == "OK old 1-50 offered none"
  expect send("north", "TRENCHES") == "OK 0 end"
  while_stopped(() => {
    expect output_of("trench T1 100-199") == "trench T1 has 100-199, with 100 left\n"
    expect output_of("trench T4 400-499") == "trench T4 has 400-499, with 100 left\n"
    expect output_of("trench T2 200-299") == "trench T2 has 200-299, with 100 left\n"
    overlap = refusal_of("trench T3 299-399")
    expect overlap.contains("T2") and overlap.contains("200-299")
    expect refusal_of("trench T3 50-99").contains("51")
    for arguments in ["T1 100-150", "T3 100-199", "T3 399-300", "a/b 300-399"] {
      _ = refusal_of("trench {arguments}")
    }
  })
}

fn lease_from_trenches() {
  expect send("north", "REQUEST a 60 T1") == "OK a 100-159 offered none T1"
  expect send("south", "REQUEST a 30 T1") == "OK a 160-189 offered none T1"
  expect send("south", "REQUEST b 11 T1") == "ERR exhausted"
  expect send("south", "REQUEST b 5 t1") == "ERR no_trench"
  expect send("south", "REQUEST b 5 a/b") == "ERR bad_argument"
  expect send("south", "REQUEST b 5 T2") == "OK b 200-204 offered none T2"
  _ = refusal_of("trench T3 300-399", exit_code: 3)
}

fn return_and_repeat() {
  for line in ["RETURN a 150-159", "REQUEST a 60 T1"] {
    expect send("north", line) == "OK a 100-159 offered 150-159 T1"
  }

  for arguments in ["a 60 T2", "a 60 T9", "a 60", "old 50 T1"] {
    expect send("north", "REQUEST {arguments}") == "ERR key_reused"
  }

  expect send("north", "LIST") == "OK 2 end\na 100-159 offered 150-159 T1\nold 1-50 offered none"
  expect send("south", "RETURN a 100-100") == "ERR outside_block"
  expect send("south", "REQUEST c 11 T1") == "ERR exhausted"
}

fn step_over_the_ranges() {
  expect send("north", "REQUEST m1 40") == "OK m1 51-90 offered none"
  expect send("north", "REQUEST m2 10") == "OK m2 300-309 offered none"
  expect send("north", "REQUEST m3 90") == "OK m3 310-399 offered none"
  expect send("north", "REQUEST m4 1") == "OK m4 500-500 offered none"
  expect send("north", "REQUEST d 5 T2") == "OK d 205-209 offered none T2"
}

fn give_a_trench_more_after_a_kill() {
  kill()
  _ = refusal_of("trench T5 91-99")
  expect output_of("trench T1 100-199") == "trench T1 has 100-199, with 10 left\n"
  _ = output_of("trench T1 1100-1199")
  start_and_reconnect()
  expect send("south", "REQUEST c 11 T1") == "OK c 1100-1110 offered none T1"
  expect send("south", "REQUEST e 4 T1") == "OK e 190-193 offered none T1"
  expect send("south", "TRENCHES")
    == "OK 4 end\nT1 100-199 6\nT2 200-299 90\nT4 400-499 100\nT1 1100-1199 89"
  expect send("south", "TRENCHES 200") == "OK 2 end\nT4 400-499 100\nT1 1100-1199 89"
  expect send("south", "TRENCHES 0") == "ERR bad_argument"
}

fn skip_every_trench_ahead() {
  while_stopped(() => {
    _ = refusal_of("start-at 500")
    expect output_of("start-at 1150") == """
      no new block starts below 1150
      trench T1 has 100-199, with 0 left
      trench T2 has 200-299, with 0 left
      trench T4 has 400-499, with 0 left
      trench T1 has 1100-1199, with 50 left

      """
    expect output_of("start-at 1150") == "no new block starts below 1150\n"
  })

  expect send("north", "REQUEST f 1 T2") == "ERR exhausted"
  expect send("north", "REQUEST f 1 T1") == "OK f 1150-1150 offered none T1"
  expect send("north", "REQUEST g 1") == "OK g 1200-1200 offered none"
  expect send("north", "REQUEST d 5 T2") == "OK d 205-209 offered none T2"
}

fn take_what_a_trench_has_left() {
  expect send("north", "REQUEST h 30 T1 or-fewer") == "OK h 1151-1180 offered none T1"
  expect send("south", "REQUEST h 30 T1") == "ERR exhausted"
  expect send("south", "REQUEST h 30 T1 or-fewer") == "OK h 1181-1199 offered none T1"
  expect send("south", "REQUEST i 1 T1 or-fewer") == "ERR exhausted"
}

fn use_the_short_lease() {
  expect send("south", "ACK h") == "OK h 1181-1199 acknowledged none T1"
  expect send("south", "RETURN h 1195-1200") == "ERR outside_block"
  expect send("south", "RETURN h 1195-1199") == "OK h 1181-1199 acknowledged 1195-1199 T1"
  expect send("south", "LIST e") == "OK 1 end\nh 1181-1199 acknowledged 1195-1199 T1"
}

fn take_from_the_fullest_range() {
  while_stopped(() => {
    for range in ["1300-1304", "1305-1312", "1400-1407"] { _ = output_of("trench T2 {range}") }
  })

  expect send("north", "REQUEST i 10 T2 or-fewer") == "OK i 1305-1312 offered none T2"
  expect send("north", "REQUEST j 3 T2 or-fewer") == "OK j 1300-1302 offered none T2"
  expect send("north", "REQUEST k 1000 T2 or-fewer") == "OK k 1400-1407 offered none T2"
  expect send("north", "TRENCHES 1200")
    == "OK 3 end\nT2 1300-1304 2\nT2 1305-1312 0\nT2 1400-1407 0"
  expect send("north", "REQUEST l 5") == "OK l 1201-1205 offered none"
}

fn be_refused_despite_or_fewer() {
  expect send("north", "REQUEST n 1001 T2 or-fewer") == "ERR bad_argument"
  expect send("north", "REQUEST n 5 T9 or-fewer") == "ERR no_trench"
  expect send("north", "REQUEST n 5 or-fewer") == "ERR no_trench"
  for arguments in ["d 4 T2", "d 6 T2", "d 5 T1"] {
    expect send("north", "REQUEST {arguments} or-fewer") == "ERR key_reused"
  }

  reply = write_bytes("north", "REQUEST n 5 T2 fewer\n", 10s)
  expect reply.bytes().utf8_lossy() == "ERR bad_command\n" and reply.is_closed()
}

fn take_the_last_numbers_after_a_kill() {
  kill()
  start_and_reconnect()
  expect send("north", "ACK k") == "OK k 1400-1407 acknowledged none T2"
  expect send("south", "REQUEST i 3 T2 or-fewer") == "OK i 1303-1304 offered none T2"
}

fn number_a_dig_by_trench() {
  set_three_ranges_aside()
  lease_from_trenches()
  return_and_repeat()
  step_over_the_ranges()
  give_a_trench_more_after_a_kill()
  skip_every_trench_ahead()
  take_what_a_trench_has_left()
  use_the_short_lease()
  take_from_the_fullest_range()
  be_refused_despite_or_fewer()
  take_the_last_numbers_after_a_kill()
}

test "a dig is numbered by trench" { with_server(() => number_a_dig_by_trench()) }

// ## Ranges

test "101 trenches take two pages, and the main sequence steps over them all" {
  with_new_ledger(() => {
    for i in 1..=101 { _ = output_of("trench t{i} {i}00-{i}99") }
    start_and_connect()
    lines = List.filled_by(100, i => "t{i + 1} {i + 1}00-{i + 1}99 100")
    expect send("north", "TRENCHES") == "OK 100 more\n{lines.join("\n")}"
    expect send("north", "TRENCHES 10000") == "OK 1 end\nt101 10100-10199 100"
    expect send("north", "REQUEST a 99") == "OK a 1-99 offered none"
    expect send("north", "REQUEST b 1") == "OK b 10200-10200 offered none"
  })
}

test "on a ledger with ranges, start-at prints each one that lost numbers" {
  with_new_ledger(() => {
    for action in ["trench T2 200-299", "trench T3 300-399", "trench T1 100-199"] {
      _ = output_of(action)
    }

    expect output_of("start-at 100") == "no new block starts below 100\n"
    expect output_of("start-at 250") == """
      no new block starts below 250
      trench T1 has 100-199, with 0 left
      trench T2 has 200-299, with 50 left

      """
    power_loss()
    expect output_of("trench T2 200-299") == "trench T2 has 200-299, with 50 left\n"
    expect refusal_of("trench T0 1-99").contains("250")
  })
}

test "skipping past the last number gives up all that's left, and keeps the leases" {
  with_server(() => {
    while_stopped(() => { _ = output_of("trench TOP 999999990-999999999") })
    expect send("north", "REQUEST a 5") == "OK a 1-5 offered none"
    while_stopped(() => {
      _ = refusal_of("start-at 1000000001")
      expect output_of("start-at 1000000000") == """
        no new block starts below 1000000000
        trench TOP has 999999990-999999999, with 0 left

        """
    })

    expect send("south", "REQUEST a 1") == "ERR exhausted"
    expect send("south", "REQUEST a 1 TOP or-fewer") == "ERR exhausted"
    expect send("north", "REQUEST a 5") == "OK a 1-5 offered none"
  })
}

test "whatever fails, start-at skips the main sequence and every range, or none of them" {
  with_new_ledger(() => {
    for action in ["trench T1 10-19", "trench T2 20-29"] { _ = output_of(action) }
    interrupted = simulate(() => run_on_ledger("start-at 25"))
    power_loss()
    start_and_connect()
    found = (send("north", "TRENCHES"), block_in(send("north", "REQUEST a 1")))
    expect found == ("OK 2 end\nT1 10-19 0\nT2 20-29 5", "30-30")
      or (found == ("OK 2 end\nT1 10-19 10\nT2 20-29 10", "1-1") and interrupted.stdout == "")
  })
}

test "a trench can be given its own range again, even after the main sequence has passed it" {
  with_server(() => {
    while_stopped(() => { _ = output_of("trench T1 1-9") })
    expect send("north", "REQUEST a 5") == "OK a 10-14 offered none"
    send_sigterm()
    expect output_of("trench T1 1-9") == "trench T1 has 1-9, with 9 left\n"
    expect refusal_of("trench T2 1-9")
      == "error: that range isn't free. It overlaps 1-9, which is for trench T1. It starts below "
        + "the main sequence's next number, which is 15\n"
  })
}

test "whatever could be a key can name a trench, and is printed as it is" {
  with_new_ledger(() => {
    name = each("k".repeat(64)[..], "-north", "7", "none", "A_b.9")
    expect output_of("trench {name} 1-999999999")
      == "trench {name} has 1-999999999, with 999999999 left\n"
  })
}

test "a malformed name or range is refused before the ledger is opened" {
  with_server(() => {
    for name in ["''", "é", "'T 1'", "k".repeat(65)[..]] {
      expect refusal_of("trench {name} 1-9").contains("1 to 64 letters")
    }

    for range in ["5", "5-", "-5", "6-5", "0-5", "+1-5", "1-1000000000", "1-2-3", "1-2,4-5"] {
      expect refusal_of("trench T1 {range}").contains("FIRST-LAST")
    }
  })
}

test "a tablet can't set a range aside" {
  with_server(() => {
    expect last_words("{hello("north")}\n{each("trench", "TRENCH")} T1 1-9\n")
      == "OK north\nERR bad_command\n"
  })
}

test "whatever fails, a range that was reported is kept" {
  with_new_ledger(() => {
    interrupted = simulate(() => run_on_ledger("trench T1 1-9"))
    power_loss()
    start_and_connect()
    block = block_in(send("north", "REQUEST a 1"))
    expect block == "10-10" or (block == "1-1" and interrupted.stdout == "")
  })
}

// ## Short leases

// Runs the scene once north has asked T1 for 30 numbers, and got the 19 that it had.
fn with_short_lease(scene: fn()) {
  with_server(() => {
    while_stopped(() => { _ = output_of("trench T1 101-119") })
    expect send("north", "REQUEST a 30 T1 or-fewer") == "OK a 101-119 offered none T1"
    scene()
  })
}

test "a request that got fewer can be repeated, even after a power cut and once there's room" {
  with_short_lease(() => {
    expect send("north", "REQUEST a 30 T1 or-fewer") == "OK a 101-119 offered none T1"
    for line in ["ACK a", "RETURN a 110-119"] { expect send("north", line).starts_with("OK") }
    cut_power_and_restart()
    while_stopped(() => { _ = output_of("trench T1 200-299") })
    expect send("north", "REQUEST a 30 T1 or-fewer") == "OK a 101-119 acknowledged 110-119 T1"
    expect send("north", "TRENCHES") == "OK 2 end\nT1 101-119 0\nT1 200-299 100"
  })
}

test "to any other request, a short lease is as if its own size had been asked for" {
  with_short_lease(() => {
    for arguments in ["19 T1", "19 T1 or-fewer"] {
      expect send("north", "REQUEST a {arguments}") == "OK a 101-119 offered none T1"
    }

    for arguments in ["30 T1", "30", "19", "30 T2 or-fewer"] {
      expect send("north", "REQUEST a {arguments}") == "ERR key_reused"
    }

    for count in [18, 20, 29, 31] {
      expect send("north", "REQUEST a {count} T1 or-fewer") == "ERR key_reused"
    }
  })
}

type Counts = List<Count> where 1 <= it.size <= 8

// This needs no model, so it can't share a misreading with one.
test "every or-fewer request can be repeated, and is refused only once the trench is used up" (
  sizes: Counts,
  counts: Counts,
) {
  with_server(() => {
    while_stopped(() => {
      for i, size in sizes { _ = output_of("trench T1 {6 * i + 1}-{6 * i + size}") }
    })

    var left: Int = sizes.sum()
    for i, count in counts {
      line = "REQUEST k{i} {count} T1 or-fewer"
      reply = send("north", line)
      expect send("north", line) == reply
      expect (reply == "ERR exhausted") == (left == 0)
      if left > 0 {
        got = protocol.parse_range(block_in(reply)).size()
        expect got <= min(count, left)
        left -= got
      }
    }
  })
}
