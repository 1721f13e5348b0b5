const north = Tablet("north")
const south = Tablet("south")

test "a tablet at its quota can still repeat a request, and doesn't hold up the others" {
  var ledger = Ledger {}
  for i in 0..10_000 { _ = ledger.request(north, "k{i}", 1) }
  expect ledger.request(north, "more", 1) fails :over_quota
  expect ledger.request(north, "k0", 1).block == Range { first: 1, last: 1 }
  expect ledger.request(south, "more", 1).block == Range { first: 10_001, last: 10_001 }
}

test "the last number can be leased, but a block is never cut short" {
  var ledger = Ledger { next_number: 999_999_990 }
  expect ledger.request(north, "a", 11) fails :exhausted
  expect ledger.request(north, "a", 10).block == Range { first: 999_999_990, last: 999_999_999 }
  expect ledger.request(north, "b", 1) fails :exhausted
  expect ledger.request(north, "a", 10).block.first == 999_999_990
}

// ## Trenches

fn span(first: Number, last: Number) -> Range { Range { first, last } }

// Returns a ledger that was begun at `first`, and has these ranges.
fn with_ranges(first: Number, ranges: [(Trench, Range)]) -> Ledger {
  var ledger = Ledger {}
  ledger.begin(first)
  for (trench, range) in ranges { _ = ledger.set_aside(trench, range) }
  ledger
}

test "the main sequence steps over ranges, and over gaps that are too small for the block" {
  var ledger = with_ranges(1, [("T1", span(11, 19)), ("T2", span(24, 29)), ("T1", span(35, 39))])
  expect ledger.request(north, "a", 8).block == span(1, 8)
  expect ledger.request(north, "b", 5).block == span(30, 34)
  expect ledger.request(north, "c", 1).block == span(40, 40)
}

test "a block that fits nowhere leaves the main sequence where it was" {
  var ledger = with_ranges(999_999_990, [("top", span(999_999_995, 999_999_999))])
  expect ledger.request(north, "a", 6) fails :exhausted
  expect ledger.request(north, "a", 5).block == span(999_999_990, 999_999_994)
  expect ledger.request(north, "b", 1) fails :exhausted
}

test "a trench's block comes from its lowest range with room, and never spans two" {
  var ledger = with_ranges(1, [("T1", span(20, 29)), ("T1", span(10, 19)), ("T10", span(1, 9))])
  expect ledger.request(north, "a", 11, "T1") fails :exhausted
  expect ledger.request(north, "a", 6, "T1").block == span(10, 15)
  expect ledger.request(north, "b", 5, "T1").block == span(20, 24)
  expect ledger.request(south, "a", 4, "T1").block == span(16, 19)
  expect ledger.request(south, "b", 5, "T1").block == span(25, 29)
  expect ledger.request(south, "c", 1, "T1") fails :exhausted
  expect ledger.request(north, "a", 6, "T1").block == span(10, 15)
  expect ledger.next_number == 1
}

test "or-fewer takes the lowest range with room, or else the lowest of those with the most left" {
  own = [span(40, 45), span(30, 35), span(13, 16), span(10, 12)]
  var ledger = with_ranges(1, own.map(range => (Trench("T1"), range)))
  _ = ledger.set_aside("T2", span(50, 99))
  expect ledger.request(north, "a", 2, "T1", or_fewer: true).block == span(10, 11)
  for i, block in [span(30, 35), span(40, 45), span(13, 16), span(12, 12)] {
    expect ledger.request(north, "k{i}", 7, "T1", or_fewer: true).block == block
  }

  expect ledger.request(north, "more", 1, "T1", or_fewer: true) fails :exhausted
  expect ledger.next_number == 1
}

test "a tablet has one quota, and its refusals come in order" {
  var ledger = with_ranges(1, [("T1", span(1, 5_000))])
  for i in 0..10_000 {
    _ = ledger.request(north, "k{i}", 1, if i % 2 == 0 { "T1" } else { none })
  }

  expect ledger.request(north, "k0", 1, "T9") fails :key_reused
  expect ledger.request(north, "more", 1, "T9") fails :no_trench
  expect ledger.request(north, "more", 1, "T1") fails :over_quota
  expect ledger.request(north, "more", 1) fails :over_quota
  expect ledger.request(south, "more", 1, "T1") fails :exhausted
}

test "a short lease counts once toward the quota, and or-fewer's refusals come in the same order" {
  var ledger = with_ranges(1, [("T1", span(1, 3))])
  expect ledger.request(north, "short", 5, "T1", or_fewer: true).block == span(1, 3)
  for i in 0..9_999 { _ = ledger.request(north, "k{i}", 1) }

  expect ledger.request(north, "short", 5, "T1", or_fewer: true).block == span(1, 3)
  expect ledger.request(north, "short", 5, "T9", or_fewer: true) fails :key_reused
  expect ledger.request(north, "more", 5, "T9", or_fewer: true) fails :no_trench
  expect ledger.request(north, "more", 5, "T1", or_fewer: true) fails :over_quota
  expect ledger.request(south, "more", 5, "T1", or_fewer: true) fails :exhausted
}

// ## The rules for every change
// These tests break each rule on purpose, which no command does.

const already_returned: List<Range> = [Range { first: 2, last: 3 }, Range { first: 7, last: 9 }]

// Returns whether this edit could be saved, to a ledger in which north has acknowledged 1-10 and
// returned 2-3 and 7-9, and T1 has 100-199 with 110 as its next number.
fn is_allowed(make_edit: fn(edit Ledger)) -> Bool {
  var before = Ledger {}
  before.begin(1)
  _ = before.request(north, "a", 10)
  _ = before.acknowledge(north, "a")
  for range in already_returned { _ = before.return_numbers(north, "a", range) }
  before.put_range("T1", span(100, 199), next_number: 110)

  var after = copy before, tx = saved_state.fake_tx("", Moment.epoch())
  make_edit(edit after)
  saved_state.run_rules(before, after, edit tx)
  tx.broken_rule is none
}

fn Ledger.put_range(edit self, trench: Trench, range: Range, next_number: Int) {
  @ranges.put(range.last, TrenchRange { trench, range, next_number })
}

fn can_add(first: Number, last: Number, next_number: Number) -> Bool {
  is_allowed(ledger => {
    ledger.leases.put((south, "a"), Lease(Range { first, last }))
    ledger.next_number = next_number
  })
}

// Returns whether north's lease could be replaced by one that starts at 1 and is like this.
fn can_become(last: Number, is_acknowledged: Bool, returned: [Range]) -> Bool {
  var replacement = Lease(Range { first: 1, last })
  if is_acknowledged { replacement.acknowledge() }
  for range in returned { replacement.return_numbers(range) }
  is_allowed(ledger => ledger.leases.put((north, "a"), replacement))
}

test "a ledger that was begun can't become one that wasn't" {
  expect not is_allowed(ledger => { ledger.is_started = false })
}

test "the next number can't go back" {
  expect is_allowed(ledger => { ledger.next_number = 12 })
  expect not is_allowed(ledger => { ledger.next_number = 10 })
}

test "a new lease can't have a number that was offered before, or that could be offered later" {
  expect can_add(11, 20, next_number: 21)
  expect not can_add(10, 20, next_number: 21)
  expect not can_add(11, 21, next_number: 21)
}

test "a lease from the main sequence can't have a trench's number" {
  expect can_add(90, 99, next_number: 300) and can_add(200, 209, next_number: 300)
  expect not can_add(91, 100, next_number: 300)
  expect not can_add(199, 209, next_number: 300)
}

// Returns whether south could get this lease, in a change that moves T1's range to `next_number`.
fn can_add_for(trench: Trench?, block: Range, next_number: Int) -> Bool {
  is_allowed(ledger => {
    ledger.leases.put((south, "a"), Lease(block, trench))
    ledger.put_range("T1", span(100, 199), next_number)
    ledger.next_number = 300
  })
}

test "a trench's lease can have only numbers that its own range had left, and no longer has" {
  expect can_add_for("T1", span(110, 119), next_number: 120)
  expect not can_add_for("T1", span(109, 119), next_number: 120)
  expect not can_add_for("T1", span(110, 120), next_number: 120)
  expect not can_add_for("T1", span(190, 200), next_number: 200)
  expect not can_add_for("T1", span(11, 20), next_number: 110)
  expect not can_add_for("T2", span(110, 119), next_number: 120)
  expect not can_add_for(none, span(110, 119), next_number: 120)
}

test "a lease can't be moved to a trench" {
  var moved = Lease(span(1, 10), "T1")
  moved.acknowledge()
  for range in already_returned { moved.return_numbers(range) }
  expect not is_allowed(ledger => ledger.leases.put((north, "a"), moved))
}

test "a lease can't come to answer another count" {
  var changed = Lease(span(1, 10), short_of: 30)
  changed.acknowledge()
  for range in already_returned { changed.return_numbers(range) }
  expect not is_allowed(ledger => ledger.leases.put((north, "a"), changed))
}

fn can_put_range(trench: Trench, range: Range, next_number: Int) -> Bool {
  is_allowed(ledger => ledger.put_range(trench, range, next_number))
}

test "a range can't be removed, be resized, change trenches or get numbers back" {
  expect can_put_range("T1", span(100, 199), next_number: 111)
  expect not is_allowed(ledger => ledger.ranges.remove(199))
  expect not can_put_range("T1", span(101, 199), next_number: 110)
  expect not can_put_range("T2", span(100, 199), next_number: 110)
  expect not can_put_range("T1", span(100, 199), next_number: 109)
}

test "a new range can't have a number that the main sequence has passed, or another range has" {
  expect can_put_range("T2", span(11, 99), next_number: 11)
  expect not can_put_range("T2", span(10, 99), next_number: 11)
  expect not can_put_range("T2", span(11, 100), next_number: 11)
}

test "a lease can't be removed, be given another block or lose its acknowledgment" {
  expect can_become(last: 10, is_acknowledged: true, returned: already_returned)
  expect not is_allowed(ledger => ledger.leases.remove((north, "a")))
  expect not can_become(last: 10, is_acknowledged: false, returned: already_returned)
  expect not can_become(last: 9, is_acknowledged: true, returned: already_returned)
}

test "a lease can be given any returned numbers that include the ones that it had" {
  for chosen in 0..1024 {  // Each bit stands for one of the ten numbers.
    returned = List.filled_by(10, i => i + 1).filter(n => (chosen >> (n - 1)) % 2 == 1)
    ranges = returned.map(n => Range { first: n, last: n })
    expect can_become(last: 10, is_acknowledged: true, returned: ranges)
      == [2, 3, 7, 8, 9].all(n => returned.has(n))
  }
}
