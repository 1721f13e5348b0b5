// The saved record of every lease and every trench's range, and the commands that read and change
// it. Nothing here waits.
part ledger/operator, ledger/pages

import server/saved_state
import server/store
import ./lease { Lease }
import ./numbers { BlockSize, Key, NextNumber, Number, Range, Tablet, Trench, max_number }
import ./refusal { Refusal }
import ./trenches { Ranges, TrenchRange, are_apart, fits_outside, is_known, is_outside }

// This keeps a tablet that asks in a loop from using up everyone's numbers and memory.
const max_leases_per_tablet = 10_000

// Each tablet has its own keys, and can only reach a lease through its own name.
type LeaseId = (Tablet, Key)

pub type Ledger {
  // Whether somebody has said where the numbers start. An empty folder opens as a ledger too.
  pub readonly is_started: Bool = false,
  // The main sequence has offered no number from here on, and never offers a lower one.
  pub readonly next_number: Int where 1 <= it <= max_number + 1 = 1,
  // A lease is kept forever, so that a repeat of its request is recognized however late it comes.
  leases: store.Table<LeaseId, Lease> = store.Table(),
  // The numbers that are set aside for trenches, which the main sequence steps over.
  ranges: Ranges = store.Table(),
}

pub Ledger is store.Tables

pub const database = saved_state.Database<Ledger>.new()

pub Ledger is saved_state.Stored {
  // This runs after every change, and nothing is saved if a rule is broken. Each `proved require`
  // shows that no command can break one.
  fn rules(before: Ledger, after: Ledger, edit tx: saved_state.Tx) {
    moves_forward =
      tx.keeps_rule("the next number never goes back", after.next_number >= before.next_number)
    proved require moves_forward

    stays_started = tx.keeps_rule(
      "a ledger that was begun stays begun",
      after.is_started or not before.is_started,
    )
    proved require stays_started

    blocks_are_fresh = after.leases.all_changes(before.leases, (_, was, now) => match (was, now) {
      (none, some(added)) => after.has_used_up(added, before)
      else => true
    })

    tx.guard_rule("a new lease has only numbers that this change used up", blocks_are_fresh)

    leases_last = tx.keeps_rule(
      "a lease keeps its tablet, its key, its request, its block and its acknowledgment",
      after.leases.all_changes(before.leases, (_, was, now) => match (was, now) {
        (none, _) => true
        (some(_), none) => false
        (some(earlier), some(later)) => later.block == earlier.block
          and later.trench == earlier.trench
          and later.short_of == earlier.short_of
          and (later.is_acknowledged or not earlier.is_acknowledged)
      }),
    )
    proved require leases_last

    returns_last = tx.keeps_rule(
      "a number that was returned stays returned",
      after.leases.all_changes(before.leases, (_, was, now) => match (was, now) {
        (some(earlier), some(later)) => later.keeps_returns_of(earlier)
        else => true
      }),
    )
    proved require returns_last

    ranges_last = after.ranges.all_changes(before.ranges, (_, was, now) => match (was, now) {
      (none, _) => true
      (some(_), none) => false
      (some(earlier), some(later)) => later.trench == earlier.trench
        and later.range == earlier.range
        and later.next_number >= earlier.next_number
    })

    tx.guard_rule("a range keeps its trench and its ends, and never gets numbers back", ranges_last)

    ranges_are_fresh = after.ranges.all_changes(before.ranges, (_, was, now) => match (was, now) {
      (none, some(added)) => after.next_number <= added.range.first
        and trenches.overlapping(before.ranges, added.range) is none
      else => true
    })

    tx.guard_rule("a new range has only numbers that the main sequence had left", ranges_are_fresh)

    if not tx.skips_proof {
      proved require if are_apart(before.ranges) {
        blocks_are_fresh and ranges_last and ranges_are_fresh and are_apart(after.ranges)
      }

      proved require if are_apart(before.ranges) { after.keeps_floors_of(before) }
      proved require if are_apart(before.ranges) { after.only_uses_up(before) }
      proved require if before.is_sound() { after.is_sound() }
    }
  }
}

// Whether the lease's numbers were left `before` and aren't now: in one of its trench's ranges, or
// if it has no trench, in the main sequence.
fn Ledger.has_used_up(self, added: Lease, before: Ledger) -> Bool {
  block = added.block
  if trenches.overlapping(@ranges, block) is some(later) {
    before.ranges.get(later.range.last) is some(earlier)
      and added.trench == some(later.trench)
      and earlier.next_number <= block.first
      and block.last < later.next_number
  } else {
    added.trench is none and before.next_number <= block.first and block.last < @next_number
  }
}

// **No number is in two leases,** no two ranges overlap, and every lease has numbers from the right
// place. A new ledger is like that, and `rules` has every change keep it so.
spec fn Ledger.is_sound(self) -> Bool {
  are_apart(@ranges)
    and (every id: LeaseId {
      if @leases.row(id) is some(held) { @accounts_for(held) }
    })
    and (every one: LeaseId, other: LeaseId {
      if one != other and @leases.row(one) is some(a) and @leases.row(other) is some(b) {
        a.block.last < b.block.first or b.block.last < a.block.first
      }
    })
}

// **A trench's numbers are only in leases for that trench, and those leases have no others.** And
// no number in a lease is still waiting to be offered.
spec fn Ledger.accounts_for(self, held: Lease) -> Bool {
  if held.trench is some(trench) {
    any key: Number {
      @ranges.row(key) is some(kept)
        and kept.trench == trench
        and kept.range.first <= held.block.first
        and held.block.last < kept.next_number
    }
  } else {
    held.block.last < @next_number and is_outside(@ranges, held.block.first, held.block.last)
  }
}

// **No new lease has a number that `start-at` skipped.** If nothing was left below some number
// `before`, then nothing is now, and no lease that's been added has a number below it.
spec fn Ledger.keeps_floors_of(self, before: Ledger) -> Bool {
  every floor: Int {
    if before.has_nothing_left_below(floor) {
      @has_nothing_left_below(floor) and every id: LeaseId {
        if before.leases.row(id) is none and @leases.row(id) is some(added) {
          added.block.first >= floor
        }
      }
    }
  }
}

pub proof fn new_ledger_is_sound() { claim Ledger {}.is_sound() }

// Whether no number in a lease could be offered again. Unlike `is_sound`, this allows old leases
// that overlap or have lost their trench. `serve` checks it before it listens.
spec fn Ledger.is_safe(self) -> Bool {
  are_apart(@ranges) and every number: Int { not @is_at_risk(number) }
}

// Whether no number has come back, and each that's newly leased was left `before` and isn't now.
spec fn Ledger.only_uses_up(self, before: Ledger) -> Bool {
  (every number: Int {
    if @has_left(number) { before.has_left(number) }
  })
    and every id: LeaseId, number: Int {
      if @has_leased(id, number) and not before.has_leased(id, number) {
        before.has_left(number) and not @has_left(number)
      }
    }
}

// `rules` shows that every change to a safe ledger meets the second `require`.
pub proof fn safe_ledger_stays_safe(before: Ledger, after: Ledger) {
  require before.is_safe()
  require are_apart(after.ranges) and after.only_uses_up(before)

  claim after.is_safe()

  // **No lease gets a number that was already in one.**
  claim every id: LeaseId, other: LeaseId, number: Int {
    if after.has_leased(id, number) and not before.has_leased(id, number) {
      not before.has_leased(other, number)
    }
  }
}

// Whether this number is in a lease, returned or not, and could still be offered.
spec fn Ledger.is_at_risk(self, number: Int) -> Bool {
  @has_left(number) and any id: LeaseId { @has_leased(id, number) }
}

spec fn Ledger.has_left(self, number: Int) -> Bool {
  trenches.is_left(@ranges, @next_number, number)
}

spec fn Ledger.has_leased(self, id: LeaseId, number: Int) -> Bool {
  @leases.row(id) is some(held) and held.block.first <= number <= held.block.last
}

// Returns the highest number that's in a lease and could still be offered. No command leaves one,
// but an older version that's forced to start drops the ranges and keeps their leases.
pub fn Ledger.highest_at_risk(self) -> Number? {
  claim if are_apart(@ranges) and result is some(found) { @is_at_risk(found) }
  claim if are_apart(@ranges) {
    every number: Int {
      if @is_at_risk(number) { number <= (result else 0) }
    }
  }

  // It's none just if the ledger is safe, as it is if only this program has changed it.
  claim if are_apart(@ranges) { (result is none) == @is_safe() }
  claim if @is_sound() { result is none }

  left = trenches.numbers_left(@ranges, @next_number)
  var highest: Number? = none
  for row in @leases.all() {
    invariant if are_apart(@ranges) {
      every id: LeaseId, number: Int {
        if @leases.row(id) is some(held)
            and not _rest.rows_left().has(id)
            and held.block.first <= number <= held.block.last
            and numbers.includes(left, number) {
          number <= (highest else 0)
        }
      }
    }

    if numbers.highest_shared(left, row.value().block) is some(found) and found > (highest else 0) {
      highest = found
    }
  }

  highest
}

pub fn Ledger.lease(self, tablet: Tablet, key: Key) -> Lease? {
  claim result == @leases.row((tablet, key))

  @leases.get((tablet, key))
}

// Leases the next `count` numbers of the trench, or of the main sequence if there's none. With
// `or_fewer`, a trench that has no room for them gives the largest block that it can. A repeat
// returns the lease that this request already has.
pub fn Ledger.request(
  edit self,
  tablet: Tablet,
  key: Key,
  count: BlockSize,
  trench: Trench? = none,
  or_fewer: Bool = false,
) -> Lease {
  // **A repeat** gets its lease as it stands, and uses up nothing.
  claim if (old @leases).row((tablet, key)) is some(original) {
    identical(self, old self) and succeeds == is_repeat(original, count, trench, or_fewer)
  }

  // **Any request that succeeds can be sent again,** however few numbers it got. `rules` keeps all
  // that this depends on, through every later change.
  claim if succeeds { is_repeat(result, count, trench, or_fewer) }

  // A new request gets a block, unless the numbers or the tablet's quota have run out. With
  // `or_fewer`, one number in the trench is enough.
  claim if (old @leases).row((tablet, key)) is none and are_apart(old @ranges) {
    needed = if or_fewer and trench is not none { 1 } else { count }
    succeeds == ((old self).has_room(needed, trench) and (old @leases).count_under(tablet) < 10_000)
      and if succeeds {
        not result.is_acknowledged
          and result.returned.is_empty()
          and result.trench == trench
          and if trench is some(name) {
            @took_from_trench(old self, name, result.block)
          } else {
            @took_from_sequence(old self, result.block)
          }
      }
  }

  // **It never has more numbers than were asked for.** It has fewer only with `or_fewer`, and if
  // none of the trench's ranges had more than it got. Only then is the count kept.
  claim if (old @leases).row((tablet, key)) is none and are_apart(old @ranges) and succeeds {
    size = result.block.last - result.block.first + 1
    if size == count {
      result.short_of is none
    } else {
      size < count
        and or_fewer
        and trench is not none
        and not (old self).has_room(size + 1, trench)
        and result.short_of == some(count)
    }
  }

  // **With `or_fewer`, a trench isn't exhausted while it has a number left.**
  claim if or_fewer and are_apart(old @ranges) and fails Refusal.exhausted {
    every last: Number {
      if (old @ranges).row(last) is some(kept) and trench == some(kept.trench) {
        kept.next_number > kept.range.last
      }
    }
  }

  // The reason for a refusal tells nothing about another tablet's leases.
  claim if fails {
    if (old @leases).row((tablet, key)) is not none {
      fails Refusal.key_reused
    } else if trench is some(name) and not is_known(old @ranges, name) {
      fails Refusal.no_trench
    } else if (old @leases).count_under(tablet) >= 10_000 {
      fails Refusal.over_quota
    } else {
      fails Refusal.exhausted
    }
  }

  claim if succeeds {
    @saves_only(old self, (tablet, key), result)
  } else {
    identical(self, old self)
  }

  if @leases.get((tablet, key)) is some(original) {
    if not original.answers(count, trench, or_fewer) { fail Refusal.key_reused }
    return original
  }

  if trench is some(name) and not trenches.has_trench(@ranges, name) { fail Refusal.no_trench }
  if @leases.count_under(tablet) >= max_leases_per_tablet { fail Refusal.over_quota }
  block = if trench is some(name) {
    @take_from_trench(name, count, or_fewer)
  } else {
    @take_from_sequence(count)
  }

  offered = Lease(block, trench, short_of: if block.size() < count { count } else { none })
  @leases.insert((tablet, key), offered)
  offered
}

fn Ledger.take_from_sequence(edit self, count: BlockSize) -> Range {
  block = trenches.block_outside(@ranges, @next_number, count) else fail Refusal.exhausted
  @next_number = block.last + 1
  block
}

fn Ledger.take_from_trench(edit self, trench: Trench, count: BlockSize, or_fewer: Bool) -> Range {
  var found = trenches.lowest_with_room(@ranges, trench, count)
  if found is none and or_fewer { found = trenches.with_most_left(@ranges, trench) }
  source = found else fail Refusal.exhausted

  size = min(count, source.left())
  block = Range { first: source.next_number, last: source.next_number + size - 1 }
  @ranges.put(source.range.last, TrenchRange { ..source, next_number: block.last + 1 })
  block
}

// Whether such a request, with this lease's key, gets the lease.
spec fn is_repeat(held: Lease, count: BlockSize, trench: Trench?, or_fewer: Bool) -> Bool {
  size = held.block.last - held.block.first + 1
  held.trench == trench and (size == count or (or_fewer and held.short_of == some(count)))
}

// Whether a block of `count` numbers fits anywhere in the trench's ranges, or in the main sequence.
spec fn Ledger.has_room(self, count: Int, trench: Trench?) -> Bool {
  if trench is some(name) {
    any key: Number {
      @ranges.row(key) is some(kept) and kept.can_offer(name, count)
    }
  } else {
    any first in @next_number..1_000_000_000 { fits_outside(@ranges, first, count) }
  }
}

// Whether `block` was next in the lowest of the trench's ranges that had room `before`, that range
// has moved on to just after it, and neither another range nor the main sequence has moved.
spec fn Ledger.took_from_trench(self, before: Ledger, trench: Trench, block: Range) -> Bool {
  count = block.last - block.first + 1
  @next_number == before.next_number and any key: Number {
    before.ranges.row(key) is some(earlier)
      and @ranges.row(key) is some(later)
      and earlier.can_offer(trench, count)
      and earlier.next_number == block.first
      and later.next_number == block.last + 1
      and @ranges.differs_only_at(before.ranges, key)
      and every lower: Number {
        if lower < key and before.ranges.row(lower) is some(kept) {
          not kept.can_offer(trench, count)
        }
      }
  }
}

// Whether `block` was the lowest of its size that would fit `before`, the main sequence has moved
// on to just after it, and no range has changed.
spec fn Ledger.took_from_sequence(self, before: Ledger, block: Range) -> Bool {
  count = block.last - block.first + 1
  before.next_number <= block.first
    and fits_outside(before.ranges, block.first, count)
    and (every first in before.next_number..block.first {
      not fits_outside(before.ranges, first, count)
    })
    and @next_number == block.last + 1
    and identical(@ranges, before.ranges)
}

// Records that the tablet has received its block, and returns the lease.
pub fn Ledger.acknowledge(edit self, tablet: Tablet, key: Key) -> Lease {
  claim succeeds == ((old @leases).row((tablet, key)) is not none)
  claim if fails { fails Refusal.no_lease }
  claim if succeeds {
    @next_number == old @next_number and identical(@ranges, old @ranges)
  }

  claim if succeeds {
    (old @leases).row((tablet, key)) is some(held)
      and result.is_acknowledged
      and result.block == held.block
      and result.trench == held.trench
      and result.short_of == held.short_of
      and result.returned == held.returned
  }

  claim if succeeds {
    @saves_only(old self, (tablet, key), result)
  } else {
    identical(self, old self)
  }

  @edit_lease((tablet, key), held => held.acknowledge())
}

// Records that the tablet won't use these numbers, and returns the lease.
pub fn Ledger.return_numbers(edit self, tablet: Tablet, key: Key, unused: Range) -> Lease {
  // **A tablet can return its own numbers,** and no others.
  claim succeeds
    == ((old @leases).row((tablet, key)) is some(held)
      and held.block.first <= unused.first
      and unused.last <= held.block.last)

  // The reason for a refusal doesn't tell whether another tablet has that key or those numbers.
  claim if fails {
    if (old @leases).row((tablet, key)) is none {
      fails Refusal.no_lease
    } else {
      fails Refusal.outside_block
    }
  }

  claim if succeeds {
    @next_number == old @next_number and identical(@ranges, old @ranges)
  }

  claim if succeeds {
    (old @leases).row((tablet, key)) is some(held) and result.is_after_return(held, unused)
  }

  claim if succeeds {
    @saves_only(old self, (tablet, key), result)
  } else {
    identical(self, old self)
  }

  @edit_lease((tablet, key), held => held.return_numbers(unused))
}

fn Ledger.edit_lease(edit self, id: LeaseId, make_edit: fn(edit Lease) fails Refusal) -> Lease {
  var edited = @leases.get(id) else fail Refusal.no_lease
  make_edit(edit edited)
  @leases.put(id, edited)
  edited
}

// Whether the ledger has `answer` under this id, every other lease is as it was `before`, and it
// hasn't been begun meanwhile.
spec fn Ledger.saves_only(self, before: Ledger, id: LeaseId, answer: Lease) -> Bool {
  @leases.row(id) == some(answer)
    and @leases.differs_only_at(before.leases, id)
    and @is_started == before.is_started
}
