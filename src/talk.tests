import ./numbers { Range, Trench }

test "a connection's share of memory is three times the text of the largest small page" {
  first = 900_000_000
  var held = Lease(Range { first, last: first + 999 }, Trench("t".repeat(64)))
  held.acknowledge()
  for i in 0..max_returned_on_small_page / 100 {
    held.return_numbers(Range { first: first + 2 * i, last: first + 2 * i })
  }

  page = ledger.Page { leases: List.filled(100, ("k".repeat(64), held)), has_more: true }
  expect 3 * protocol.page_reply(page).size <= options.memory_per_connection
}
