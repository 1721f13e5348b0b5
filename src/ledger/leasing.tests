test "a tablet at its quota can still repeat a request, and doesn't hold up the others" {
  var ledger = Ledger {}
  for i in 0..10_000 { _ = ledger.request(north, "k{i}", 1) }
  expect ledger.request(north, "more", 1) fails :over_quota
  expect ledger.request(north, "k0", 1).block == Range { first: 1, last: 1 }
  expect ledger.request(south, "more", 1).block == Range { first: 10_001, last: 10_001 }
}

test "the last number can be leased, but a block is never cut short" {
  var ledger = Ledger { next_number: 999_999_990 }
  expect ledger.request(north, "a", 11) fails :exhausted
  expect ledger.request(north, "a", 10).block == Range { first: 999_999_990, last: 999_999_999 }
  expect ledger.request(north, "b", 1) fails :exhausted
  expect ledger.request(north, "a", 10).block.first == 999_999_990
}

// ## Trenches

test "the main sequence steps over ranges, and over gaps that are too small for the block" {
  var ledger = with_ranges(1, [("T1", span(11, 19)), ("T2", span(24, 29)), ("T1", span(35, 39))])
  expect ledger.request(north, "a", 8).block == span(1, 8)
  expect ledger.request(north, "b", 5).block == span(30, 34)
  expect ledger.request(north, "c", 1).block == span(40, 40)
}

test "a block that fits nowhere leaves the main sequence where it was" {
  var ledger = with_ranges(999_999_990, [("top", span(999_999_995, 999_999_999))])
  expect ledger.request(north, "a", 6) fails :exhausted
  expect ledger.request(north, "a", 5).block == span(999_999_990, 999_999_994)
  expect ledger.request(north, "b", 1) fails :exhausted
}

test "a trench's block comes from its lowest range with room, and never spans two" {
  var ledger = with_ranges(1, [("T1", span(20, 29)), ("T1", span(10, 19)), ("T10", span(1, 9))])
  expect ledger.request(north, "a", 11, "T1") fails :exhausted
  expect ledger.request(north, "a", 6, "T1").block == span(10, 15)
  expect ledger.request(north, "b", 5, "T1").block == span(20, 24)
  expect ledger.request(south, "a", 4, "T1").block == span(16, 19)
  expect ledger.request(south, "b", 5, "T1").block == span(25, 29)
  expect ledger.request(south, "c", 1, "T1") fails :exhausted
  expect ledger.request(north, "a", 6, "T1").block == span(10, 15)
  expect ledger.next_number == 1
}

test "or-fewer takes the lowest range with room, or else the lowest of those with the most left" {
  own = [span(40, 45), span(30, 35), span(13, 16), span(10, 12)]
  var ledger = with_ranges(1, own.map(range => (Trench("T1"), range)))
  _ = ledger.set_aside("T2", span(50, 99))
  expect ledger.request(north, "a", 2, "T1", or_fewer: true).block == span(10, 11)
  for i, block in [span(30, 35), span(40, 45), span(13, 16), span(12, 12)] {
    expect ledger.request(north, "k{i}", 7, "T1", or_fewer: true).block == block
  }

  expect ledger.request(north, "more", 1, "T1", or_fewer: true) fails :exhausted
  expect ledger.next_number == 1
}

test "a tablet has one quota, and its refusals come in order" {
  var ledger = with_ranges(1, [("T1", span(1, 5_000))])
  for i in 0..10_000 {
    _ = ledger.request(north, "k{i}", 1, if i % 2 == 0 { "T1" } else { none })
  }

  expect ledger.request(north, "k0", 1, "T9") fails :key_reused
  expect ledger.request(north, "more", 1, "T9") fails :no_trench
  expect ledger.request(north, "more", 1, "T1") fails :over_quota
  expect ledger.request(north, "more", 1) fails :over_quota
  expect ledger.request(south, "more", 1, "T1") fails :exhausted
}

test "a short lease counts once toward the quota, and or-fewer's refusals come in the same order" {
  var ledger = with_ranges(1, [("T1", span(1, 3))])
  expect ledger.request(north, "short", 5, "T1", or_fewer: true).block == span(1, 3)
  for i in 0..9_999 { _ = ledger.request(north, "k{i}", 1) }

  expect ledger.request(north, "short", 5, "T1", or_fewer: true).block == span(1, 3)
  expect ledger.request(north, "short", 5, "T9", or_fewer: true) fails :key_reused
  expect ledger.request(north, "more", 5, "T9", or_fewer: true) fails :no_trench
  expect ledger.request(north, "more", 5, "T1", or_fewer: true) fails :over_quota
  expect ledger.request(south, "more", 5, "T1", or_fewer: true) fails :exhausted
}
