// The tablets' commands that change the ledger: REQUEST, ACK and RETURN.
part of ledger

// This keeps a tablet that asks in a loop from using up everyone's numbers and memory.
const max_leases_per_tablet = 10_000

// Leases the next `count` numbers of the trench, or of the main sequence if there's none. With
// `or_fewer`, a trench that has no room for them gives the largest block that it can. A repeat
// returns the lease that this request already has.
pub fn Ledger.request(
  edit self,
  tablet: Tablet,
  key: Key,
  count: BlockSize,
  trench: Trench? = none,
  or_fewer: Bool = false,
) -> Lease {
  // **A repeat** gets its lease as it stands, and uses up nothing.
  claim if (old @leases).row((tablet, key)) is some(original) {
    identical(self, old self) and succeeds == is_repeat(original, count, trench, or_fewer)
  }

  // **Any request that succeeds can be sent again,** however few numbers it got. `rules` keeps all
  // that this depends on, through every later change.
  claim if succeeds { is_repeat(result, count, trench, or_fewer) }

  // A new request gets a block, unless the numbers or the tablet's quota have run out. With
  // `or_fewer`, one number in the trench is enough.
  claim if (old @leases).row((tablet, key)) is none and are_apart(old @ranges) {
    needed = if or_fewer and trench is not none { 1 } else { count }
    succeeds == ((old self).has_room(needed, trench) and (old @leases).count_under(tablet) < 10_000)
      and if succeeds {
        not result.is_acknowledged
          and result.returned.is_empty()
          and result.trench == trench
          and if trench is some(name) {
            @took_from_trench(old self, name, result.block)
          } else {
            @took_from_sequence(old self, result.block)
          }
      }
  }

  // **It never has more numbers than were asked for.** It has fewer only with `or_fewer`, and if
  // none of the trench's ranges had more than it got. Only then is the count kept.
  claim if (old @leases).row((tablet, key)) is none and are_apart(old @ranges) and succeeds {
    size = result.block.last - result.block.first + 1
    if size == count {
      result.short_of is none
    } else {
      size < count
        and or_fewer
        and trench is not none
        and not (old self).has_room(size + 1, trench)
        and result.short_of == some(count)
    }
  }

  // **With `or_fewer`, a trench isn't exhausted while it has a number left.**
  claim if or_fewer and are_apart(old @ranges) and fails Refusal.exhausted {
    every last: Number {
      if (old @ranges).row(last) is some(kept) and trench == some(kept.trench) {
        kept.next_number > kept.range.last
      }
    }
  }

  // The reason for a refusal tells nothing about another tablet's leases.
  claim if fails {
    if (old @leases).row((tablet, key)) is not none {
      fails Refusal.key_reused
    } else if trench is some(name) and not is_known(old @ranges, name) {
      fails Refusal.no_trench
    } else if (old @leases).count_under(tablet) >= 10_000 {
      fails Refusal.over_quota
    } else {
      fails Refusal.exhausted
    }
  }

  claim if succeeds {
    @saves_only(old self, (tablet, key), result)
  } else {
    identical(self, old self)
  }

  if @leases.get((tablet, key)) is some(original) {
    if not original.answers(count, trench, or_fewer) { fail Refusal.key_reused }
    return original
  }

  if trench is some(name) and not trenches.has_trench(@ranges, name) { fail Refusal.no_trench }
  if @leases.count_under(tablet) >= max_leases_per_tablet { fail Refusal.over_quota }
  block = if trench is some(name) {
    @take_from_trench(name, count, or_fewer)
  } else {
    @take_from_sequence(count)
  }

  offered = Lease(block, trench, short_of: if block.size() < count { count } else { none })
  @leases.insert((tablet, key), offered)
  offered
}

fn Ledger.take_from_sequence(edit self, count: BlockSize) -> Range {
  block = trenches.block_outside(@ranges, @next_number, count) else fail Refusal.exhausted
  @next_number = block.last + 1
  block
}

fn Ledger.take_from_trench(edit self, trench: Trench, count: BlockSize, or_fewer: Bool) -> Range {
  var found = trenches.lowest_with_room(@ranges, trench, count)
  if found is none and or_fewer { found = trenches.with_most_left(@ranges, trench) }
  source = found else fail Refusal.exhausted

  size = min(count, source.left())
  block = Range { first: source.next_number, last: source.next_number + size - 1 }
  @ranges.put(source.range.last, TrenchRange { ..source, next_number: block.last + 1 })
  block
}

// Whether such a request, with this lease's key, gets the lease.
spec fn is_repeat(held: Lease, count: BlockSize, trench: Trench?, or_fewer: Bool) -> Bool {
  size = held.block.last - held.block.first + 1
  held.trench == trench and (size == count or (or_fewer and held.short_of == some(count)))
}

// Whether a block of `count` numbers fits anywhere in the trench's ranges, or in the main sequence.
spec fn Ledger.has_room(self, count: Int, trench: Trench?) -> Bool {
  if trench is some(name) {
    any key: Number {
      @ranges.row(key) is some(kept) and kept.can_offer(name, count)
    }
  } else {
    any first in @next_number..1_000_000_000 { fits_outside(@ranges, first, count) }
  }
}

// Whether `block` was next in the lowest of the trench's ranges that had room `before`, that range
// has moved on to just after it, and neither another range nor the main sequence has moved.
spec fn Ledger.took_from_trench(self, before: Ledger, trench: Trench, block: Range) -> Bool {
  count = block.last - block.first + 1
  @next_number == before.next_number and any key: Number {
    before.ranges.row(key) is some(earlier)
      and @ranges.row(key) is some(later)
      and earlier.can_offer(trench, count)
      and earlier.next_number == block.first
      and later.next_number == block.last + 1
      and @ranges.differs_only_at(before.ranges, key)
      and every lower: Number {
        if lower < key and before.ranges.row(lower) is some(kept) {
          not kept.can_offer(trench, count)
        }
      }
  }
}

// Whether `block` was the lowest of its size that would fit `before`, the main sequence has moved
// on to just after it, and no range has changed.
spec fn Ledger.took_from_sequence(self, before: Ledger, block: Range) -> Bool {
  count = block.last - block.first + 1
  before.next_number <= block.first
    and fits_outside(before.ranges, block.first, count)
    and (every first in before.next_number..block.first {
      not fits_outside(before.ranges, first, count)
    })
    and @next_number == block.last + 1
    and identical(@ranges, before.ranges)
}

// Records that the tablet has received its block, and returns the lease.
pub fn Ledger.acknowledge(edit self, tablet: Tablet, key: Key) -> Lease {
  claim succeeds == ((old @leases).row((tablet, key)) is not none)
  claim if fails { fails Refusal.no_lease }
  claim if succeeds {
    @next_number == old @next_number and identical(@ranges, old @ranges)
  }

  claim if succeeds {
    (old @leases).row((tablet, key)) is some(held)
      and result.is_acknowledged
      and result.block == held.block
      and result.trench == held.trench
      and result.short_of == held.short_of
      and result.returned == held.returned
  }

  claim if succeeds {
    @saves_only(old self, (tablet, key), result)
  } else {
    identical(self, old self)
  }

  @edit_lease((tablet, key), held => held.acknowledge())
}

// Records that the tablet won't use these numbers, and returns the lease.
pub fn Ledger.return_numbers(edit self, tablet: Tablet, key: Key, unused: Range) -> Lease {
  // **A tablet can return its own numbers,** and no others.
  claim succeeds
    == ((old @leases).row((tablet, key)) is some(held)
      and held.block.first <= unused.first
      and unused.last <= held.block.last)

  // The reason for a refusal doesn't tell whether another tablet has that key or those numbers.
  claim if fails {
    if (old @leases).row((tablet, key)) is none {
      fails Refusal.no_lease
    } else {
      fails Refusal.outside_block
    }
  }

  claim if succeeds {
    @next_number == old @next_number and identical(@ranges, old @ranges)
  }

  claim if succeeds {
    (old @leases).row((tablet, key)) is some(held) and result.is_after_return(held, unused)
  }

  claim if succeeds {
    @saves_only(old self, (tablet, key), result)
  } else {
    identical(self, old self)
  }

  @edit_lease((tablet, key), held => held.return_numbers(unused))
}

fn Ledger.edit_lease(edit self, id: LeaseId, make_edit: fn(edit Lease) fails Refusal) -> Lease {
  var edited = @leases.get(id) else fail Refusal.no_lease
  make_edit(edit edited)
  @leases.put(id, edited)
  edited
}

// Whether the ledger has `answer` under this id, every other lease is as it was `before`, and it
// hasn't been begun meanwhile.
spec fn Ledger.saves_only(self, before: Ledger, id: LeaseId, answer: Lease) -> Bool {
  @leases.row(id) == some(answer)
    and @leases.differs_only_at(before.leases, id)
    and @is_started == before.is_started
}
