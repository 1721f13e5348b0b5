// These tests break each rule on purpose, which no command does.

const already_returned: List<Range> = [Range { first: 2, last: 3 }, Range { first: 7, last: 9 }]

// Returns whether this edit could be saved, to a ledger in which north has acknowledged 1-10 and
// returned 2-3 and 7-9, and T1 has 100-199 with 110 as its next number.
fn is_allowed(make_edit: fn(edit Ledger)) -> Bool {
  var before = Ledger {}
  before.begin(1)
  _ = before.request(north, "a", 10)
  _ = before.acknowledge(north, "a")
  for range in already_returned { _ = before.return_numbers(north, "a", range) }
  before.put_range("T1", span(100, 199), next_number: 110)

  var after = copy before, tx = saved_state.fake_tx("", Moment.epoch())
  make_edit(edit after)
  saved_state.run_rules(before, after, edit tx)
  tx.broken_rule is none
}

fn Ledger.put_range(edit self, trench: Trench, range: Range, next_number: Int) {
  @ranges.put(range.last, TrenchRange { trench, range, next_number })
}

fn can_add(first: Number, last: Number, next_number: Number) -> Bool {
  is_allowed(ledger => {
    ledger.leases.put((south, "a"), Lease(Range { first, last }))
    ledger.next_number = next_number
  })
}

// Returns whether north's lease could be replaced by one that starts at 1 and is like this.
fn can_become(last: Number, is_acknowledged: Bool, returned: [Range]) -> Bool {
  var replacement = Lease(Range { first: 1, last })
  if is_acknowledged { replacement.acknowledge() }
  for range in returned { replacement.return_numbers(range) }
  is_allowed(ledger => ledger.leases.put((north, "a"), replacement))
}

test "a ledger that was begun can't become one that wasn't" {
  expect not is_allowed(ledger => { ledger.is_started = false })
}

test "the next number can't go back" {
  expect is_allowed(ledger => { ledger.next_number = 12 })
  expect not is_allowed(ledger => { ledger.next_number = 10 })
}

test "a new lease can't have a number that was offered before, or that could be offered later" {
  expect can_add(11, 20, next_number: 21)
  expect not can_add(10, 20, next_number: 21)
  expect not can_add(11, 21, next_number: 21)
}

test "a lease from the main sequence can't have a trench's number" {
  expect can_add(90, 99, next_number: 300) and can_add(200, 209, next_number: 300)
  expect not can_add(91, 100, next_number: 300)
  expect not can_add(199, 209, next_number: 300)
}

// Returns whether south could get this lease, in a change that moves T1's range to `next_number`.
fn can_add_for(trench: Trench?, block: Range, next_number: Int) -> Bool {
  is_allowed(ledger => {
    ledger.leases.put((south, "a"), Lease(block, trench))
    ledger.put_range("T1", span(100, 199), next_number)
    ledger.next_number = 300
  })
}

test "a trench's lease can have only numbers that its own range had left, and no longer has" {
  expect can_add_for("T1", span(110, 119), next_number: 120)
  expect not can_add_for("T1", span(109, 119), next_number: 120)
  expect not can_add_for("T1", span(110, 120), next_number: 120)
  expect not can_add_for("T1", span(190, 200), next_number: 200)
  expect not can_add_for("T1", span(11, 20), next_number: 110)
  expect not can_add_for("T2", span(110, 119), next_number: 120)
  expect not can_add_for(none, span(110, 119), next_number: 120)
}

test "a lease can't be moved to a trench" {
  var moved = Lease(span(1, 10), "T1")
  moved.acknowledge()
  for range in already_returned { moved.return_numbers(range) }
  expect not is_allowed(ledger => ledger.leases.put((north, "a"), moved))
}

test "a lease can't come to answer another count" {
  var changed = Lease(span(1, 10), short_of: 30)
  changed.acknowledge()
  for range in already_returned { changed.return_numbers(range) }
  expect not is_allowed(ledger => ledger.leases.put((north, "a"), changed))
}

fn can_put_range(trench: Trench, range: Range, next_number: Int) -> Bool {
  is_allowed(ledger => ledger.put_range(trench, range, next_number))
}

test "a range can't be removed, be resized, change trenches or get numbers back" {
  expect can_put_range("T1", span(100, 199), next_number: 111)
  expect not is_allowed(ledger => ledger.ranges.remove(199))
  expect not can_put_range("T1", span(101, 199), next_number: 110)
  expect not can_put_range("T2", span(100, 199), next_number: 110)
  expect not can_put_range("T1", span(100, 199), next_number: 109)
}

test "a new range can't have a number that the main sequence has passed, or another range has" {
  expect can_put_range("T2", span(11, 99), next_number: 11)
  expect not can_put_range("T2", span(10, 99), next_number: 11)
  expect not can_put_range("T2", span(11, 100), next_number: 11)
}

test "a lease can't be removed, be given another block or lose its acknowledgment" {
  expect can_become(last: 10, is_acknowledged: true, returned: already_returned)
  expect not is_allowed(ledger => ledger.leases.remove((north, "a")))
  expect not can_become(last: 10, is_acknowledged: false, returned: already_returned)
  expect not can_become(last: 9, is_acknowledged: true, returned: already_returned)
}

test "a lease can be given any returned numbers that include the ones that it had" {
  for chosen in 0..1024 {  // Each bit stands for one of the ten numbers.
    returned = List.filled_by(10, i => i + 1).filter(n => (chosen >> (n - 1)) % 2 == 1)
    ranges = returned.map(n => Range { first: n, last: n })
    expect can_become(last: 10, is_acknowledged: true, returned: ranges)
      == [2, 3, 7, 8, 9].all(n => returned.has(n))
  }
}
