const north = Tablet("north")
const south = Tablet("south")

test "a tablet at its quota can still repeat a request, and doesn't hold up the others" {
  var ledger = Ledger {}
  for i in 0..10_000 { _ = ledger.request(north, "k{i}", 1) }
  expect ledger.request(north, "more", 1) fails :over_quota
  expect ledger.request(north, "k0", 1).block == Range { first: 1, last: 1 }
  expect ledger.request(south, "more", 1).block == Range { first: 10_001, last: 10_001 }
}

test "the last number can be leased, but a block is never cut short" {
  var ledger = Ledger { next_number: 999_999_990 }
  expect ledger.request(north, "a", 11) fails :exhausted
  expect ledger.request(north, "a", 10).block == Range { first: 999_999_990, last: 999_999_999 }
  expect ledger.request(north, "b", 1) fails :exhausted
  expect ledger.request(north, "a", 10).block.first == 999_999_990
}

test "leases are listed 100 at a time, and apart from those of a tablet with a longer name" {
  var ledger = Ledger {}
  for i in 100..=200 { _ = ledger.request(north, "{i}", 1) }
  _ = ledger.request(Tablet("north-2"), "300", 1)

  first_page = ledger.list(north, none)
  expect first_page.leases.map(row => row.0) == List.filled_by(100, i => "{100 + i}")
  expect first_page.has_more
  expect ledger.list(north, "199").leases.map(row => row.0) == ["200"]

  exactly_full = ledger.list(north, "100")
  expect exactly_full.leases.size == 100 and not exactly_full.has_more
}

test "the returned ranges that are counted for a page are the ones on it" {
  var ledger = Ledger {}
  for tablet in [north, south] {
    for i in 100..250 {
      first = ledger.request(tablet, "{i}", 20).block.first
      for n in first..first + i % 19 by 2 {
        _ = ledger.return_numbers(tablet, "{i}", Range { first: n, last: n })
      }
    }
  }

  for after in List.filled_by(152, i => Key.of(if i == 0 { "" } else { "{98 + i}" })) {
    on_page = ledger.list(north, after).leases.sum(shown => shown.1.returned.size)
    expect ledger.ranges_on_page(north, after) == on_page
  }
}

// ## The rules for every change
// These tests break each rule on purpose, which no command does.

const already_returned: List<Range> = [Range { first: 2, last: 3 }, Range { first: 7, last: 9 }]

// Returns whether this edit could be saved, to a ledger in which north has acknowledged 1-10 and
// returned 2-3 and 7-9.
fn is_allowed(make_edit: fn(edit Ledger)) -> Bool {
  var before = Ledger {}
  before.begin(1)
  _ = before.request(north, "a", 10)
  _ = before.acknowledge(north, "a")
  for range in already_returned { _ = before.return_numbers(north, "a", range) }

  var after = copy before, tx = saved_state.fake_tx("", Moment.epoch())
  make_edit(edit after)
  saved_state.run_rules(before, after, edit tx)
  tx.broken_rule is none
}

fn can_add(first: Number, last: Number, next_number: Number) -> Bool {
  is_allowed(ledger => {
    ledger.leases.put((south, "a"), Lease(Range { first, last }))
    ledger.next_number = next_number
  })
}

// Returns whether north's lease could be replaced by one that starts at 1 and is like this.
fn can_become(last: Number, is_acknowledged: Bool, returned: [Range]) -> Bool {
  var replacement = Lease(Range { first: 1, last })
  if is_acknowledged { replacement.acknowledge() }
  for range in returned { replacement.return_numbers(range) }
  is_allowed(ledger => ledger.leases.put((north, "a"), replacement))
}

test "a ledger that was begun can't become one that wasn't" {
  expect not is_allowed(ledger => { ledger.is_started = false })
}

test "the next number can't go back" {
  expect is_allowed(ledger => { ledger.next_number = 12 })
  expect not is_allowed(ledger => { ledger.next_number = 10 })
}

test "a new lease can't have a number that was offered before, or that could be offered later" {
  expect can_add(11, 20, next_number: 21)
  expect not can_add(10, 20, next_number: 21)
  expect not can_add(11, 21, next_number: 21)
}

test "a lease can't be removed, be given another block or lose its acknowledgment" {
  expect can_become(last: 10, is_acknowledged: true, returned: already_returned)
  expect not is_allowed(ledger => ledger.leases.remove((north, "a")))
  expect not can_become(last: 10, is_acknowledged: false, returned: already_returned)
  expect not can_become(last: 9, is_acknowledged: true, returned: already_returned)
}

test "a lease can be given any returned numbers that include the ones that it had" {
  for chosen in 0..1024 {  // Each bit stands for one of the ten numbers.
    returned = List.filled_by(10, i => i + 1).filter(n => (chosen >> (n - 1)) % 2 == 1)
    ranges = returned.map(n => Range { first: n, last: n })
    expect can_become(last: 10, is_acknowledged: true, returned: ranges)
      == [2, 3, 7, 8, 9].all(n => returned.has(n))
  }
}
