// The operator's commands: `begin`, `start-at` and `trench`. No tablet can run these.
part of ledger

pub data AlreadyBegun {}

// Begins a ledger whose first block starts at `first`.
pub fn Ledger.begin(edit self, first: Number) {
  require @is_started or @next_number == 1  // Nothing is leased or skipped until it's begun.

  // **It never changes a ledger that's there.**
  claim succeeds == not old @is_started
  claim if succeeds {
    @is_started and @next_number == first and identical(@leases, old @leases)
  } else {
    identical(self, old self)
  }

  if @is_started { fail AlreadyBegun {} }
  @next_number = first
  @is_started = true
}

pub type CannotSkip = not_begun | already_passed(next_number: NextNumber)

pub data Skipped {
  has_ranges: Bool,
  shortened: List<TrenchRange>,  // the ranges that lost numbers, in order and as they now stand
}

// Makes `first` the main sequence's next number, and gives up every number below it that a range
// has left. Any that this skips are never issued.
pub fn Ledger.start_at(edit self, first: NextNumber) -> Skipped {
  // **It succeeds only on a ledger that had been begun,** and just if that wouldn't go back.
  claim succeeds == (old @is_started and first >= old @next_number)

  // It never begins a ledger, and it leaves every lease alone.
  claim @is_started == old @is_started
  claim if succeeds {
    @is_started and @next_number == first and identical(@leases, old @leases)
  } else {
    identical(self, old self)
  }

  // **Nothing below `first` is left to offer,** and a range loses no other number.
  claim if succeeds { @has_nothing_left_below(first) }
  claim if succeeds {
    every key: Number {
      @ranges.row(key) == (old @ranges).row(key)?.skipped_to(first)
    }
  }

  if not @is_started { fail CannotSkip.not_begun }
  if first < @next_number { fail CannotSkip.already_passed(@next_number) }
  @next_number = first

  var shortened = List<TrenchRange>()
  keys = @ranges.keys_in(:all)
  for done, key in keys {
    invariant every other: Number {
      @ranges.row(other)
        == if keys[..done].has(other) {
          (old @ranges).row(other)?.skipped_to(first)
        } else {
          (old @ranges).row(other)
        }
    }

    earlier = @ranges.get(key) else panic("a range is never removed")
    later = earlier.skipped_to(first)
    if later != earlier {
      @ranges.put(key, later)
      shortened.push(later)
    }
  }

  Skipped { has_ranges: not keys.is_empty(), shortened }
}

spec fn Ledger.has_nothing_left_below(self, floor: Int) -> Bool {
  @next_number >= floor and every key: Number {
    if @ranges.row(key) is some(kept) {
      kept.next_number >= floor or kept.next_number > kept.range.last
    }
  }
}

pub type CannotSetAside =
  | not_begun
  // The range overlaps another, or starts below the main sequence's next number, or both.
  | taken(overlapped: TrenchRange?, passed_to: NextNumber?)

// Sets these numbers aside for the trench, unless it has just those already. Returns the range as
// it stands.
pub fn Ledger.set_aside(edit self, trench: Trench, range: Range) -> TrenchRange {
  // It never begins a ledger, changes a lease or moves the main sequence.
  claim identical(self, Ledger { ..old self, ranges: @ranges })
  claim if fails { identical(self, old self) }
  claim if succeeds {
    old @is_started and result.trench == trench and result.range == range
  }

  // A range that the trench already has stays as it is. Any other has to be wholly free.
  claim if old @is_started and are_apart(old @ranges) {
    if (old @ranges).row(range.last) is some(had) and had.trench == trench and had.range == range {
      succeeds and result == had and identical(self, old self)
    } else {
      succeeds
          == (range.first >= old @next_number and is_outside(old @ranges, range.first, range.last))
        and if succeeds {
          result.next_number == range.first
            and @ranges.row(range.last) == some(result)
            and @ranges.differs_only_at(old @ranges, range.last)
        }
    }
  }

  if not @is_started { fail CannotSetAside.not_begun }
  overlapped = trenches.overlapping(@ranges, range)
  if overlapped is some(had) and had.trench == trench and had.range == range { return had }

  passed_to: NextNumber? = if range.first < @next_number { @next_number } else { none }
  if overlapped is not none or passed_to is not none {
    fail CannotSetAside.taken(overlapped, passed_to)
  }

  added = TrenchRange { trench, range, next_number: range.first }
  @ranges.insert(range.last, added)
  added
}
