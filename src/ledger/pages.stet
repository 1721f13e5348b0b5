// LIST and TRENCHES, which read the ledger a page at a time.
part of ledger

const page_size = 100

pub data Page { leases: List<(Key, Lease)>, has_more: Bool }

// Returns the tablet's leases in the order of their keys, from the first key that follows `after`.
pub fn Ledger.list(self, tablet: Tablet, after: Key?) -> Page {
  // A tablet is shown only its own leases, as they stand.
  claim every shown in result.leases { @leases.row((tablet, shown.0)) == some(shown.1) }

  // They follow `after` in order, and none comes twice.
  claim every shown in result.leases { follows(shown.0, after) }
  claim every i in 1..result.leases.size { result.leases[i - 1].0 < result.leases[i].0 }

  // **No lease is left out.** One that isn't on this page comes after it, and the page says so.
  claim every key: Key {
    if @leases.row((tablet, key)) is not none and follows(key, after) {
      result.leases.any(shown => shown.0 == key)
        or (result.has_more and every shown in result.leases { shown.0 < key })
    }
  }

  // A page says that there's more only if it's full, and there is.
  claim result.leases.size <= 100
  claim if result.has_more {
    result.leases.size == 100 and any key: Key {
      @leases.row((tablet, key)) is not none and result.leases[99].0 < key
    }
  }

  rows = @leases_after(tablet, after).limit(page_size + 1).to_list()
  spec ids = rows.map(row => row.0)
  prove every id in ids { id.0 == tablet and @leases.row(id) is not none }
  prove every j in 0..rows.size {
    every i in 0..j { ids[i].1 < ids[j].1 }
  }

  prove every key: Key {
    if @leases.row((tablet, key)) is not none and follows(key, after) {
      ids.has((tablet, key)) or (rows.size == 101 and ids[100].1 < key)
    }
  }

  prove if rows.size > 100 {
    @leases.row((tablet, ids[100].1)) is not none and ids[99].1 < ids[100].1
  }

  Page {
    leases: rows.first_items(page_size).map(((id, held)) => (id.1, held)),
    has_more: rows.size > page_size,
  }
}

// Counts the returned ranges on the page that `list` would give, without building it.
pub fn Ledger.returned_ranges_on_page(self, tablet: Tablet, after: Key?) -> Int {
  @leases_after(tablet, after).limit(page_size).map(row => row.value().returned.size).sum()
}

// The rows that a page is taken from, both to list it and to count its returned ranges.
inline fn Ledger.leases_after(self, tablet: Tablet, after: Key?) -> store.Iter<LeaseId, Lease> {
  start: LeaseId? = if after is some(key) { (tablet, key) } else { none }
  @leases.all().under(tablet).after(start)
}

spec fn follows(key: Key, after: Key?) -> Bool {
  if after is some(last) { last < key } else { true }
}

pub data TrenchPage { ranges: List<TrenchRange>, has_more: Bool }

// Returns every trench's ranges in numerical order, from the first that starts above `above`.
pub fn Ledger.list_trenches(self, above: Number?) -> TrenchPage {
  // They're the ledger's ranges as they stand, in order and once each.
  claim if are_apart(@ranges) {
    (every shown in result.ranges {
      @ranges.row(shown.range.last) == some(shown) and shown.range.first > (above else 0)
    })
      and (every i in 1..result.ranges.size {
        result.ranges[i - 1].range.last < result.ranges[i].range.first
      })
  }

  // **No range is left out.** One that isn't on this page comes after it, and the page says so.
  claim if are_apart(@ranges) {
    every key: Number {
      if @ranges.row(key) is some(kept) and kept.range.first > (above else 0) {
        result.ranges.has(kept)
          or (result.has_more
            and every shown in result.ranges { shown.range.last < kept.range.first })
      }
    }
  }

  // A page says that there's more only if it's full, and there is.
  claim result.ranges.size <= 100
  claim if result.has_more and are_apart(@ranges) {
    result.ranges.size == 100 and any key: Number {
      @ranges.row(key) is not none and result.ranges[99].range.last < key
    }
  }

  // A range that has the number itself doesn't start above it.
  start: Number? = if above is some(number) {
    trenches.overlapping(@ranges, Range { first: number, last: number })?.range.last else number
  } else {
    none
  }

  prove if are_apart(@ranges) {
    every key: Number {
      if @ranges.row(key) is some(kept) {
        (kept.range.first > (above else 0)) == (key > (start else 0))
      }
    }
  }

  rows = @ranges.all().after(start).limit(page_size + 1).to_list()
  spec keys = rows.map(row => row.0)
  prove every key in keys { key > (start else 0) and @ranges.row(key) is not none }
  prove every j in 0..rows.size {
    every i in 0..j { keys[i] < keys[j] }
  }

  prove every key: Number {
    if @ranges.row(key) is not none and key > (start else 0) {
      keys.has(key) or (rows.size == 101 and keys[100] < key)
    }
  }

  prove if rows.size > 100 { @ranges.row(keys[100]) is not none and keys[99] < keys[100] }

  TrenchPage {
    ranges: rows.first_items(page_size).map(((_, kept)) => kept),
    has_more: rows.size > page_size,
  }
}
