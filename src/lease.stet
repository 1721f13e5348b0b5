// One block of numbers that has been offered to a tablet, and what has become of it.
import server/store
import ./numbers { BlockSize, Range, Trench, includes }
import ./refusal { Refusal }

pub type Standing = offered | acknowledged | returned

pub type Lease {
  pub readonly block: Range,
  pub readonly is_acknowledged: Bool = false,
  // The numbers that the tablet has said it won't use. They're only a record, and never go out
  // again.
  pub readonly returned: List<Range> = [],
  pub readonly trench: Trench? = none,  // This is none for a block from the main sequence.
  // The count that was asked for, if the block has fewer. It's only kept to recognize a repeat.
  pub readonly short_of: BlockSize? = none,
}
  // The returned ranges are inside the block and in order, and no two of them overlap or touch.
  claim every range in @returned { @block.first <= range.first and range.last <= @block.last }
  claim every i in 1..@returned.size { @returned[i - 1].last + 1 < @returned[i].first }

pub Lease is Equal, store.Row

pub fn Lease.new(block: Range, trench: Trench? = none, short_of: BlockSize? = none) -> Lease {
  Lease { block, trench, short_of }
}

// Whether a request with this lease's key is for as many numbers as it has, or is the very one that
// it fell short of.
pub fn Lease.answers(self, count: BlockSize, trench: Trench?, or_fewer: Bool) -> Bool {
  @trench == trench and (@block.size() == count or (or_fewer and @short_of == some(count)))
}

pub fn Lease.standing(self) -> Standing {
  // It's `returned` exactly when every number has been, however many returns that took.
  claim (result == :returned)
    == every number in @block.first..=@block.last { includes(@returned, number) }
  claim if result != :returned { (result == :acknowledged) == @is_acknowledged }

  // Short of the whole block, the first number is missing, or the one after the first range is.
  proof numbers.joined_if_neighbors_are(@returned)
  prove if @returned.size > 0 {
    not includes(@returned, @returned[0].last + 1)
      and (includes(@returned, @block.first) == (@returned[0].first == @block.first))
  }

  if @returned == [@block] {
    :returned
  } else if @is_acknowledged {
    :acknowledged
  } else {
    :offered
  }
}

pub fn Lease.acknowledge(edit self) { @is_acknowledged = true }

// This needs no acknowledgment first, since that may have been lost.
pub fn Lease.return_numbers(edit self, unused: Range) {
  claim succeeds == (old @block.first <= unused.first and unused.last <= old @block.last)
  claim if succeeds { @is_after_return(old self, unused) } else { self == old self }

  if not @block.covers(unused) { fail Refusal.outside_block }
  proof numbers.joined_if_neighbors_are(@returned)
  @returned = numbers.with_range(@returned, unused)
}

// Whether every number that `earlier` had returned is still returned.
pub fn Lease.keeps_returns_of(self, earlier: Lease) -> Bool {
  claim result == every part in earlier.returned { @returned.any(range => range.covers(part)) }

  numbers.covers_all(@returned, earlier.returned)
}

// Whether this is `earlier` with just these numbers added to the ones that were returned.
pub spec fn Lease.is_after_return(self, earlier: Lease, unused: Range) -> Bool {
  @block == earlier.block
    and @trench == earlier.trench
    and @short_of == earlier.short_of
    and @is_acknowledged == earlier.is_acknowledged
    and every number: Int {
      includes(@returned, number)
        == (includes(earlier.returned, number) or unused.first <= number <= unused.last)
    }
}
