// One block of numbers that has been offered to a tablet, and what has become of it.
import server/store
import ./numbers { Range, includes }
import ./refusal { Refusal }

pub type Standing = offered | acknowledged | returned

pub type Lease {
  pub readonly block: Range,
  pub readonly is_acknowledged: Bool = false,
  // The numbers that the tablet has said it won't use. They're only a record, and never go out
  // again.
  pub readonly returned: List<Range> = [],
}

pub Lease is Equal, store.Row

pub fn Lease.new(block: Range) -> Lease { Lease { block } }

pub fn Lease.standing(self) -> Standing {
  if @returned == [@block] {
    :returned
  } else if @is_acknowledged {
    :acknowledged
  } else {
    :offered
  }
}

pub fn Lease.acknowledge(edit self) { @is_acknowledged = true }

// This needs no acknowledgment first, since that may have been lost.
pub fn Lease.return_numbers(edit self, unused: Range) {
  claim succeeds == (old @block.first <= unused.first and unused.last <= old @block.last)
  claim if succeeds { @is_after_return(old self, unused) } else { self == old self }

  if not @block.covers(unused) { fail Refusal.outside_block }
  @returned = numbers.with_range(@returned, unused)
}

// Whether this is `earlier` with just these numbers added to the ones that were returned.
pub spec fn Lease.is_after_return(self, earlier: Lease, unused: Range) -> Bool {
  @block == earlier.block and @is_acknowledged == earlier.is_acknowledged and every number: Int {
    includes(@returned, number)
      == (includes(earlier.returned, number) or unused.first <= number <= unused.last)
  }
}
