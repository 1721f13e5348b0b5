// The ranges of numbers that are set aside for trenches, and the ways to look one up.
import server/store
import ./numbers {
  BlockSize, NextNumber, Number, Range, Trench, are_in_order, includes, max_number,
}

// One of a trench's ranges. Its numbers go out from the low end.
pub data TrenchRange {
  trench: Trench,
  range: Range,
  next_number: Int,  // Its numbers from here on haven't been offered or given up.
} where range.first <= next_number <= range.last + 1

// How many numbers it can still offer.
pub fn TrenchRange.left(self) -> Int { @range.last + 1 - @next_number }

// Returns this range once it has given up every number that it has left below `first`.
pub fn TrenchRange.skipped_to(self, first: NextNumber) -> TrenchRange {
  claim result.trench == @trench and result.range == @range
  claim every number in @range.first..=@range.last {
    (number >= result.next_number) == (number >= @next_number and number >= first)
  }

  TrenchRange { ..self, next_number: first.clamp(@next_number, @range.last + 1) }
}

// A range's key is its last number, so one lookup finds the range that has a number or follows it.
pub type Ranges = store.Table<Number, TrenchRange, store.InMemory, RangeIndexes>

pub data RangeIndexes { trench: store.Index<Trench> }

pub RangeIndexes is store.Indexes<Number, TrenchRange> {
  fn add_keys(edit self, _last: Number, kept: TrenchRange) { @trench.add(kept.trench) }
}

// Whether each range is kept under its last number, and no two overlap.
pub spec fn are_apart(ranges: Ranges) -> Bool {
  (every key: Number {
    if ranges.row(key) is some(kept) { kept.range.last == key }
  })
    and (every low: Number, high: Number {
      if low < high and ranges.row(low) is not none and ranges.row(high) is some(later) {
        low < later.range.first
      }
    })
}

// Whether none of the numbers from `first` to `last` is in a range.
pub spec fn is_outside(ranges: Ranges, first: Int, last: Int) -> Bool {
  every key: Number {
    if ranges.row(key) is some(kept) { kept.range.last < first or last < kept.range.first }
  }
}

// Returns the lowest range that has any of these numbers.
pub fn overlapping(ranges: Ranges, wanted: Range) -> TrenchRange? {
  claim if are_apart(ranges) {
    if result is some(found) {
      ranges.row(found.range.last) == result
        and found.range.overlaps(wanted)
        and every key: Number {
          if wanted.first <= key < found.range.last { ranges.row(key) is none }
        }
    } else {
      is_outside(ranges, wanted.first, wanted.last)
    }
  }

  [(_, nearest)] = ranges.all().from(wanted.first).limit(1).to_list() else return none
  if nearest.range.overlaps(wanted) { nearest } else { none }
}

pub fn has_trench(ranges: Ranges, trench: Trench) -> Bool {
  claim result == is_known(ranges, trench)

  ranges.count_by(by => by.trench, trench) > 0
}

pub spec fn is_known(ranges: Ranges, trench: Trench) -> Bool {
  any key: Number { ranges.row(key) is some(kept) and kept.trench == trench }
}

// Returns the lowest of the trench's ranges that has `count` numbers left.
pub fn lowest_with_room(ranges: Ranges, trench: Trench, count: BlockSize) -> TrenchRange? {
  claim if result is some(found) { found.can_offer(trench, count) }
  claim if are_apart(ranges) and result is some(found) { ranges.row(found.range.last) == result }
  claim if are_apart(ranges) {
    every key: Number {
      if ranges.row(key) is some(kept) and kept.can_offer(trench, count) {
        result is some(found) and found.range.last <= key
      }
    }
  }

  for row in ranges.all_with_key(by => by.trench, trench) {
    if row.value().left() >= count { return row.value() }
  }

  none
}

// Returns the trench's range that has the most left, and the lowest on a tie, unless all are empty.
pub fn with_most_left(ranges: Ranges, trench: Trench) -> TrenchRange? {
  claim if result is some(found) { found.can_offer(trench, 1) }
  claim if are_apart(ranges) and result is some(found) { ranges.row(found.range.last) == result }
  claim if are_apart(ranges) {
    every key: Number {
      if ranges.row(key) is some(kept) and kept.trench == trench {
        kept.left() <= (result?.left() else 0)
          and if result is some(found) and kept.left() == found.left() { found.range.last <= key }
      }
    }
  }

  var best: TrenchRange? = none
  for row in ranges.all_with_key(by => by.trench, trench) {
    // The ranges come in order, so on a tie the one that's already been found is the lower.
    invariant if are_apart(ranges) and best is some(found) {
      every key: Number {
        if _rest.rows_left().has(key) { found.range.last < key }
      }
    }

    invariant if are_apart(ranges) {
      every key: Number {
        if ranges.row(key) is some(kept)
            and kept.trench == trench
            and not _rest.rows_left().has(key) {
          kept.left() <= (best?.left() else 0)
            and if best is some(found) and kept.left() == found.left() { found.range.last <= key }
        }
      }
    }

    if row.value().left() > (best?.left() else 0) { best = row.value() }
  }

  best
}

pub spec fn TrenchRange.can_offer(self, trench: Trench, count: Int) -> Bool {
  @trench == trench and @next_number + count - 1 <= @range.last
}

// Returns the lowest block of `count` numbers, from `start` on, that's outside every range.
pub fn block_outside(ranges: Ranges, start: NextNumber, count: BlockSize) -> Range? {
  claim if result is some(block) {
    start <= block.first and block.last - block.first + 1 == count
  }

  claim if are_apart(ranges) and result is some(block) { fits_outside(ranges, block.first, count) }
  claim if are_apart(ranges) {
    every first in start..(result?.first else 1_000_000_000) {
      not fits_outside(ranges, first, count)
    }
  }

  var first = start
  loop {
    // A block that started any earlier would run into one of the ranges that have been passed.
    invariant if are_apart(ranges) {
      every passed in start..first { not fits_outside(ranges, passed, count) }
    }

    last = try Number.of(first + count - 1)
    block = Range { first, last }
    in_the_way = overlapping(ranges, block) else return block
    first = in_the_way.range.last + 1
  }
}

// Whether the main sequence could offer `count` numbers from `first`, if it hadn't passed them.
pub spec fn fits_outside(ranges: Ranges, first: Int, count: Int) -> Bool {
  first + count - 1 <= 999_999_999 and is_outside(ranges, first, first + count - 1)
}

// Whether a range could still offer this number, or a main sequence that's at `start` could.
pub spec fn is_left(ranges: Ranges, start: Int, number: Int) -> Bool {
  (start <= number <= 999_999_999 and is_outside(ranges, number, number)) or any key: Number {
    ranges.row(key) is some(kept) and kept.next_number <= number <= kept.range.last
  }
}

// Returns, in order, every number that the ranges have left, or that the main sequence has from
// `start` on.
pub fn numbers_left(ranges: Ranges, start: NextNumber) -> List<Range> {
  claim if are_apart(ranges) { are_in_order(result) }
  claim if are_apart(ranges) {
    every number: Int { includes(result, number) == is_left(ranges, start, number) }
  }

  var left = List<Range>(), first = start
  spec var passed = 0  // where the last range that's been dealt with ends
  for row in ranges.all() {
    invariant if are_apart(ranges) {
      first == max(start, passed + 1) and every key: Number {
        if ranges.row(key) is some(later) {
          if _rest.rows_left().has(key) { passed < later.range.first } else { key <= passed }
        }
      }
    }

    invariant if are_apart(ranges) {
      are_in_order(left) and every run in left { run.last <= passed }
    }

    invariant if are_apart(ranges) {
      every number: Int {
        includes(left, number) == (number <= passed and is_left(ranges, start, number))
      }
    }

    kept = row.value()
    if first < kept.range.first { left.push(Range { first, last: kept.range.first - 1 }) }
    if kept.left() > 0 {
      left.push(Range { first: kept.next_number, last: kept.range.last })
    }

    first = max(first, kept.range.last + 1)
    spec passed = kept.range.last
  }

  if first <= max_number { left.push(Range { first, last: max_number }) }
  left
}
