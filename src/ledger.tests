const north = Tablet("north")
const south = Tablet("south")

test "a tablet at its quota can still repeat a request, and doesn't hold up the others" {
  var ledger = Ledger {}
  for i in 0..10_000 { _ = ledger.request(north, "k{i}", 1) }
  expect ledger.request(north, "more", 1) fails :over_quota
  expect ledger.request(north, "k0", 1).block == Range { first: 1, last: 1 }
  expect ledger.request(south, "more", 1).block == Range { first: 10_001, last: 10_001 }
}

test "the last number can be leased, but a block is never cut short" {
  var ledger = Ledger { next_number: 999_999_990 }
  expect ledger.request(north, "a", 11) fails :exhausted
  expect ledger.request(north, "a", 10).block == Range { first: 999_999_990, last: 999_999_999 }
  expect ledger.request(north, "b", 1) fails :exhausted
  expect ledger.request(north, "a", 10).block.first == 999_999_990
}

test "leases are listed 100 at a time, and apart from those of a tablet with a longer name" {
  var ledger = Ledger {}
  for i in 100..=200 { _ = ledger.request(north, "{i}", 1) }
  _ = ledger.request(Tablet("north-2"), "300", 1)

  first_page = ledger.list(north, none)
  expect first_page.leases.map(row => row.0) == List.filled_by(100, i => "{100 + i}")
  expect first_page.has_more
  expect ledger.list(north, "199").leases.map(row => row.0) == ["200"]

  exactly_full = ledger.list(north, "100")
  expect exactly_full.leases.size == 100 and not exactly_full.has_more
}
