const north = Tablet("north")
const south = Tablet("south")

test "a tablet at its quota can still repeat a request, and doesn't hold up the others" {
  var ledger = Ledger {}
  for i in 0..10_000 { _ = ledger.request(north, "k{i}", 1) }
  expect ledger.request(north, "more", 1) fails :over_quota
  expect ledger.request(north, "k0", 1).block == Range { first: 1, last: 1 }
  expect ledger.request(south, "more", 1).block == Range { first: 10_001, last: 10_001 }
}

test "the last number can be leased, but a block is never cut short" {
  var ledger = Ledger { next_number: 999_999_990 }
  expect ledger.request(north, "a", 11) fails :exhausted
  expect ledger.request(north, "a", 10).block == Range { first: 999_999_990, last: 999_999_999 }
  expect ledger.request(north, "b", 1) fails :exhausted
  expect ledger.request(north, "a", 10).block.first == 999_999_990
}
