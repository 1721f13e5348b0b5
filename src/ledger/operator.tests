test "a range is refused if it shares even one number with another, and the lowest is named" {
  var ledger = with_ranges(1, [("T2", span(20, 29)), ("T1", span(10, 19))])
  (wanted, named) = each(
    (span(5, 10), "T1"),
    (span(12, 12), "T1"),
    (span(11, 19), "T1"),
    (span(19, 20), "T1"),
    (span(5, 40), "T1"),
    (span(29, 40), "T2"),
  )
  expect ledger.set_aside(each("T1", "T3"), wanted) fails :taken(some(had), none)
    and had.trench == named
  for free in [span(1, 9), span(30, 30)] { expect ledger.set_aside("T3", free).range == free }
}

test "a range can start at the main sequence's next number, and no lower" {
  var ledger = with_ranges(51, [])
  expect ledger.set_aside("T1", span(50, 99)) fails :taken(none, some(51))
  expect ledger.set_aside("T1", span(51, 99)).left() == 49
}

test "skipping ahead gives up a range's numbers below that one, and no others" {
  (first, left) = each((1, 10), (10, 10), (11, 9), (19, 1), (20, 0), (21, 0), (999_999_999, 0))
  var ledger = with_ranges(1, [("T1", span(10, 19))])
  shortened = ledger.start_at(first).shortened
  expect ledger.list_trenches(none).ranges.map(kept => kept.left()) == [left]
  expect shortened == if left == 10 { [] } else { ledger.list_trenches(none).ranges }
}

test "skipping to the main sequence's own next number gives up the ranges that it has passed" {
  var ledger = with_ranges(1, [("T1", span(1, 9))])
  expect ledger.request(north, "a", 5).block == span(10, 14)
  expect ledger.start_at(14) fails :already_passed(15)
  expect ledger.start_at(15).shortened.map(kept => kept.left()) == [0]
}
