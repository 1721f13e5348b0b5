// Ledgers that an older version wrote, or was forced to start on.
import server/rules
import server/saved_state
import server/scenarios { kill, main_host }
import server/store
import ../lease { Lease }
import ../numbers { Key, NextNumber, Range, Tablet, Trench }
import ../protocol
import ../trenches { TrenchRange }
import ./drawn { Count, DrawnNumber, DrawnRange, DrawnTrench, Name, numbers_from }
import ./helpers {
  block_in, output_of, put_ledger, refusal_with, send, start_and_connect, start_and_reconnect,
  usual_tablets, while_stopped, with_empty_disk,
}

with scenarios

// ## Ledgers that still open

// The last version without trenches wrote this: `begin 999999989`, and north's `REQUEST old 1`.
const ledger_before_trenches = embed "../../test/before-trenches/"

test "a ledger from before trenches opens with none, and can be given the last numbers" {
  with_empty_disk(() => {
    put_ledger(ledger_before_trenches)
    start_and_connect()
    expect send("north", "TRENCHES") == "OK 0 end"
    while_stopped(() => { _ = output_of("trench top 999999995-999999999") })
    expect send("north", "REQUEST old 1") == "OK old 999999989-999999989 offered none"
    expect send("north", "REQUEST a 6") == "ERR exhausted"
    expect send("north", "REQUEST a 5") == "OK a 999999990-999999994 offered none"
    expect send("north", "REQUEST b 1") == "ERR exhausted"
    expect send("north", "REQUEST b 5 top") == "OK b 999999995-999999999 offered none top"
  })
}

// The last version without or-fewer wrote this: `begin 1`, `trench T1 100-109`, and north's
// `REQUEST old 6 T1`.
const ledger_before_or_fewer = embed "../../test/before-or-fewer/"

test "a ledger from before or-fewer opens, and its leases answer only their own counts" {
  with_empty_disk(() => {
    put_ledger(ledger_before_or_fewer)
    start_and_connect()
    for arguments in ["6 T1", "6 T1 or-fewer"] {
      expect send("north", "REQUEST old {arguments}") == "OK old 100-105 offered none T1"
    }

    expect send("north", "REQUEST old 7 T1 or-fewer") == "ERR key_reused"
    expect send("north", "REQUEST a 7 T1 or-fewer") == "OK a 106-109 offered none T1"
  })
}

// ## A ledger that could offer its leased numbers again

// North leased 1-10 from `T1 1-100` under the key a, and returned 6-10. The last version without
// trenches was then forced to start, by a go-back line. It dropped the range, and kept the lease.
const ledger_forced_back = embed "../../test/forced-back/"

fn expect_not_served(highest: Int, tablets: Str = usual_tablets) {
  message = refusal_with(tablets, exit_code: 4)
  expect message.contains("the highest is {highest}.")
  expect message.contains("run start-at well above any that a tablet could hold")
}

test "a ledger that an older version was forced onto isn't served until it has skipped its leases" {
  with_empty_disk(() => {
    put_ledger(ledger_forced_back)
    for _ in 0..2 { expect_not_served(highest: 10) }
    expect_not_served(highest: 10, tablets: "south:the-token-of-south")

    expect output_of("trench T1 1-100") == "trench T1 has 1-100, with 100 left\n"
    expect_not_served(highest: 10)
    _ = output_of("start-at 10")
    expect_not_served(highest: 10)

    _ = output_of("start-at 11")
    start_and_connect()
    expect send("south", "REQUEST a 10 T1") == "OK a 11-20 offered none T1"
    expect send("north", "LIST") == "OK 1 end\na 1-10 offered 6-10"
    kill()
    start_and_reconnect()
    expect send("south", "REQUEST b 10") == "OK b 101-110 offered none"
  })
}

test "a forced-back ledger is reported before a bad token, and its leases have lost their trench" {
  with_empty_disk(() => {
    put_ledger(ledger_forced_back)
    message = refusal_with("north:4821", exit_code: 4)
    expect message.contains("the highest is 10.") and not message.contains("entry 1")
    expect output_of("start-at 11") == "the next block starts at 11\n"
    expect refusal_with("north:4821").contains("entry 1")

    start_and_connect()
    expect send("north", "REQUEST a 10 T1") == "ERR key_reused"
    expect send("north", "ACK a") == "OK a 1-10 acknowledged 6-10"
    expect send("north", "REQUEST b 5 T1") == "ERR no_trench"
  })
}

// This is saved just as a Ledger is, but has no rules. It stands for whatever else may write one.
data AnyLedger {
  is_started: Bool = false,
  next_number: NextNumber = 1,
  leases: store.Table<(Tablet, Key), Lease> = store.Table(),
  ranges: trenches.Ranges = store.Table(),
}

AnyLedger is store.Tables

AnyLedger is saved_state.Stored {
  fn rules(_before: AnyLedger, _after: AnyLedger, edit _tx: saved_state.Tx) {}
}

const any_database = saved_state.Database<AnyLedger>.new()

data OldLease {
  owner: Name,
  first: DrawnNumber,
  count: Count,
  trench: DrawnTrench?,
  is_returned: Bool,
}

data OldRange { range: DrawnRange, used: Int where 0 <= it <= 6 }

data OldLedger {
  next: DrawnNumber,
  leases: List<OldLease> where it.size <= 3,
  ranges: List<OldRange> where it.size <= 5,
}

fn range_from(first: DrawnNumber, count: Count) -> Range {
  Range { first, last: first + count - 1 }
}

// Leaves out a range that overlaps an earlier one, since every version has refused those.
fn OldLedger.kept_ranges(self) -> List<TrenchRange> {
  var kept = List<TrenchRange>()
  for drawn in @ranges {
    range = range_from(drawn.range.first, drawn.range.count)
    if kept.any(earlier => earlier.range.overlaps(range)) { continue }
    next_number = range.first + min(drawn.used, drawn.range.count)
    kept.push(TrenchRange { trench: Trench(drawn.range.trench.name), range, next_number })
  }

  kept
}

fn OldLedger.save(self) {
  with saved_state.Store = any_database.open_in("ledger") {
    any_database.change(rules.no_caller(), (state, _) => {
      state.is_started = true
      state.next_number = @next
      for kept in @kept_ranges() { state.ranges.put(kept.range.last, kept) }
      for i, drawn in @leases {
        var held = Lease(
          range_from(drawn.first, drawn.count),
          drawn.trench.map(trench => Trench(trench.name)),
        )
        if drawn.is_returned { held.return_numbers(held.block) }
        state.leases.put((Tablet(drawn.owner.spelling), "old-{i}"), held)
      }
    })

    any_database.close()
  }
}

fn OldLedger.could_offer(self, n: Int) -> Bool {
  n
    >= (@kept_ranges().first_where(kept => kept.range.first <= n <= kept.range.last)?.next_number
      else @next)
}

// Leases one number at a time, until no trench has any and the main sequence is past every range.
fn lease_all_that_is_left() -> List<Int> {
  var offered = List<Int>()
  for source in ["t1", "t2", ""] {
    for _ in 0..30 {
      reply = send("south", "REQUEST new-{offered.size} 1 {source}")
      if reply is "ERR exhausted" | "ERR no_trench" { break }
      offered.push(protocol.parse_range(block_in(reply)).first)
    }
  }

  offered
}

test "however a ledger came about, it's served just when none of its leased numbers can go out" (
  drawn: OldLedger,
) {
  with_empty_disk(() => {
    main_host().run_function(() => drawn.save() catch e { panic("{e}") })
    leased = drawn.leases.flat_map(held => numbers_from(held.first, held.count))
    var left = numbers_from(1, 30).filter(n => drawn.could_offer(n))
    if left.filter(n => leased.has(n)).max() is some(highest) {
      expect_not_served(highest)
      floor = max(highest + 1, drawn.next)
      _ = output_of("start-at {floor}")
      left.retain(n => n >= floor)
    }

    start_and_connect()
    expect send("north", "LIST")
      .starts_with("OK {drawn.leases.count(held => held.owner == :north)} end")
    offered = lease_all_that_is_left()
    expect not offered.any(n => leased.has(n))
    expect offered.filter(n => n <= 30).sorted() == left
  })
}
