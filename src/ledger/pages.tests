test "leases are listed 100 at a time, and apart from those of a tablet with a longer name" {
  var ledger = Ledger {}
  for i in 100..=200 { _ = ledger.request(north, "{i}", 1) }
  _ = ledger.request(Tablet("north-2"), "300", 1)

  first_page = ledger.list(north, none)
  expect first_page.leases.map(row => row.0) == List.filled_by(100, i => "{100 + i}")
  expect first_page.has_more
  expect ledger.list(north, "199").leases.map(row => row.0) == ["200"]

  exactly_full = ledger.list(north, "100")
  expect exactly_full.leases.size == 100 and not exactly_full.has_more
}

test "the returned ranges that are counted for a page are the ones on it" {
  var ledger = Ledger {}
  for tablet in [north, south] {
    for i in 100..250 {
      first = ledger.request(tablet, "{i}", 20).block.first
      for n in first..first + i % 19 by 2 {
        _ = ledger.return_numbers(tablet, "{i}", Range { first: n, last: n })
      }
    }
  }

  for after in List.filled_by(152, i => Key.of(if i == 0 { "" } else { "{98 + i}" })) {
    on_page = ledger.list(north, after).leases.sum(shown => shown.1.returned.size)
    expect ledger.returned_ranges_on_page(north, after) == on_page
  }
}

test "ranges are listed 100 at a time, from the first that starts above the given number" {
  all = List.filled_by(103, i => span(10 * i + 10, 10 * i + 10 + i % 10))
  ledger = with_ranges(1, all.reversed().map(range => (Trench("T{range.first % 7}"), range)))
  for above in 0..1050 {
    later = all.filter(range => range.first > above)
    page = ledger.list_trenches(Number.of(above))
    expect page.ranges.map(kept => kept.range) == later.first_items(100)
    expect page.has_more == (later.size > 100)
  }
}
