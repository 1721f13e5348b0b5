// Context numbers, and the other values that a tablet sends. Each one's limits are part of its
// type, so they're checked once, where it's read from a request or from the disk.

pub const max_number = 999_999_999  // Nine digits fit on a bag, and in a tablet's 32-bit integer.

pub type Number = Int where 1 <= it <= max_number
pub type BlockSize = Int where 1 <= it <= 1_000

// Where the numbers that are left begin. It's past the last number if there are none.
pub type NextNumber = Int where 1 <= it <= max_number + 1

// The name that goes with a tablet's token. Its leases belong to that name.
pub type Tablet = distinct Text

// The name that a tablet gives a request, and knows the lease by afterward.
pub type Key = Text where is_key(it)

// A trench's name, which follows the rules for a key.
pub type Trench = Text where is_key(it)

fn is_key(text: Str) -> Bool {
  1 <= text.size <= 64
    and text.bytes.all(c => c is 'a'..='z' | 'A'..='Z' | '0'..='9' | '-' | '_' | '.')
}

// Consecutive numbers. Both ends are included.
pub data Range { first: Number, last: Number } where first <= last

pub fn Range.size(self) -> Int { @last - @first + 1 }

pub fn Range.covers(self, other: Range) -> Bool { @first <= other.first and other.last <= @last }

pub fn Range.overlaps(self, other: Range) -> Bool { @first <= other.last and other.first <= @last }

pub spec fn includes(ranges: [Range], number: Int) -> Bool {
  ranges.any(range => range.first <= number <= range.last)
}

// Whether each range ends before any later one starts.
pub spec fn are_in_order(ranges: [Range]) -> Bool {
  every j in 0..ranges.size {
    every i in 0..j { ranges[i].last < ranges[j].first }
  }
}

// Returns the highest number in `block` that's also in one of `ranges`, which are in order.
pub fn highest_shared(ranges: [Range], block: Range) -> Number? {
  claim if result is some(found) {
    block.first <= found <= block.last and includes(ranges, found)
  }

  claim if are_in_order(ranges) {
    every number in block.first..=block.last {
      if includes(ranges, number) { number <= (result else 0) }
    }
  }

  nearest = try ranges.get(ranges.partition_point(range => range.first <= block.last) - 1)
  if nearest.overlaps(block) { min(nearest.last, block.last) } else { none }
}

// Whether the ranges are in order, and no two of them overlap or touch.
pub spec fn are_joined(ranges: [Range]) -> Bool {
  every j in 0..ranges.size {
    every i in 0..j { ranges[i].last + 1 < ranges[j].first }
  }
}

// It's enough to compare each range with the next, which is cheap enough to do as a lease is read.
pub proof fn joined_if_neighbors_are(ranges: [Range]) {
  require every i in 1..ranges.size { ranges[i - 1].last + 1 < ranges[i].first }
  claim are_joined(ranges)
}

// Whether each of `parts` lies within one of `ranges`. Both are in order, so one pass will do.
pub fn covers_all(ranges: [Range], parts: [Range]) -> Bool {
  claim if result {
    every number: Int {
      if includes(parts, number) { includes(ranges, number) }
    }
  }

  claim if are_joined(ranges) and are_joined(parts) {
    result == every part in parts { ranges.any(range => range.covers(part)) }
  }

  var at = 0
  for part in parts {
    while at < ranges.size and ranges[at].last < part.last { at += 1 }

    if at == ranges.size or not ranges[at].covers(part) { return false }
  }

  true
}

// Adds `added` to ranges that are in order, and joins it to any that it overlaps or touches.
pub fn with_range(ranges: [Range], added: Range) -> List<Range> {
  claim every number: Int {
    includes(result, number) == (includes(ranges, number) or added.first <= number <= added.last)
  }

  claim if are_joined(ranges) { are_joined(result) }
  claim every part in ranges { result.any(range => range.covers(part)) }

  var earlier = List<Range>(), joined = added, later = List<Range>()
  for at, range in ranges {
    invariant joined.first <= added.first and added.last <= joined.last
    invariant if are_joined(ranges) {
      are_joined(earlier)
        and are_joined(later)
        and (every each in earlier { each.last + 1 < joined.first })
        and (every each in later { joined.last + 1 < each.first })
        and (every each in later { added.last + 1 < each.first })
        and (every i in at..ranges.size {
          (every each in earlier { each.last + 1 < ranges[i].first })
            and (every each in later { each.last + 1 < ranges[i].first })
            and (joined.first == added.first or joined.first < ranges[i].first)
            and (joined.last == added.last or joined.last + 1 < ranges[i].first)
        })
    }

    if range.last + 1 < added.first {
      earlier.push(range)
    } else if added.last + 1 < range.first {
      later.push(range)
    } else {
      joined = Range { first: min(joined.first, range.first), last: max(joined.last, range.last) }
    }
  }

  earlier + [joined] + later
}
