// The saved record of every lease and every trench's range, and the commands that read and change
// it. Nothing here waits.
part ledger/operator, ledger/pages, ledger/leasing

import server/saved_state
import server/store
import ./lease { Lease }
import ./numbers { BlockSize, Key, NextNumber, Number, Range, Tablet, Trench, max_number }
import ./refusal { Refusal }
import ./trenches { Ranges, TrenchRange, are_apart, fits_outside, is_known, is_outside }

// Each tablet has its own keys, and can only reach a lease through its own name.
type LeaseId = (Tablet, Key)

pub type Ledger {
  // Whether somebody has said where the numbers start. An empty folder opens as a ledger too.
  pub readonly is_started: Bool = false,
  // The main sequence has offered no number from here on, and never offers a lower one.
  pub readonly next_number: Int where 1 <= it <= max_number + 1 = 1,
  // A lease is kept forever, so that a repeat of its request is recognized however late it comes.
  leases: store.Table<LeaseId, Lease> = store.Table(),
  // The numbers that are set aside for trenches, which the main sequence steps over.
  ranges: Ranges = store.Table(),
}

pub Ledger is store.Tables

pub const database = saved_state.Database<Ledger>.new()

pub Ledger is saved_state.Stored {
  // This runs after every change, and nothing is saved if a rule is broken. Each `proved require`
  // shows that no command can break one.
  fn rules(before: Ledger, after: Ledger, edit tx: saved_state.Tx) {
    moves_forward =
      tx.keeps_rule("the next number never goes back", after.next_number >= before.next_number)
    proved require moves_forward

    stays_started = tx.keeps_rule(
      "a ledger that was begun stays begun",
      after.is_started or not before.is_started,
    )
    proved require stays_started

    blocks_are_fresh = after.leases.all_changes(before.leases, (_, was, now) => match (was, now) {
      (none, some(added)) => after.has_used_up(added, before)
      else => true
    })

    tx.guard_rule("a new lease has only numbers that this change used up", blocks_are_fresh)

    leases_last = tx.keeps_rule(
      "a lease keeps its tablet, its key, its request, its block and its acknowledgment",
      after.leases.all_changes(before.leases, (_, was, now) => match (was, now) {
        (none, _) => true
        (some(_), none) => false
        (some(earlier), some(later)) => later.block == earlier.block
          and later.trench == earlier.trench
          and later.short_of == earlier.short_of
          and (later.is_acknowledged or not earlier.is_acknowledged)
      }),
    )
    proved require leases_last

    returns_last = tx.keeps_rule(
      "a number that was returned stays returned",
      after.leases.all_changes(before.leases, (_, was, now) => match (was, now) {
        (some(earlier), some(later)) => later.keeps_returns_of(earlier)
        else => true
      }),
    )
    proved require returns_last

    ranges_last = after.ranges.all_changes(before.ranges, (_, was, now) => match (was, now) {
      (none, _) => true
      (some(_), none) => false
      (some(earlier), some(later)) => later.trench == earlier.trench
        and later.range == earlier.range
        and later.next_number >= earlier.next_number
    })

    tx.guard_rule("a range keeps its trench and its ends, and never gets numbers back", ranges_last)

    ranges_are_fresh = after.ranges.all_changes(before.ranges, (_, was, now) => match (was, now) {
      (none, some(added)) => after.next_number <= added.range.first
        and trenches.overlapping(before.ranges, added.range) is none
      else => true
    })

    tx.guard_rule("a new range has only numbers that the main sequence had left", ranges_are_fresh)

    if not tx.skips_proof {
      proved require if are_apart(before.ranges) {
        blocks_are_fresh and ranges_last and ranges_are_fresh and are_apart(after.ranges)
      }

      proved require if are_apart(before.ranges) { after.keeps_floors_of(before) }
      proved require if are_apart(before.ranges) { after.only_uses_up(before) }
      proved require if before.is_sound() { after.is_sound() }
    }
  }
}

// Whether the lease's numbers were left `before` and aren't now: in one of its trench's ranges, or
// if it has no trench, in the main sequence.
fn Ledger.has_used_up(self, added: Lease, before: Ledger) -> Bool {
  block = added.block
  if trenches.overlapping(@ranges, block) is some(later) {
    before.ranges.get(later.range.last) is some(earlier)
      and added.trench == some(later.trench)
      and earlier.next_number <= block.first
      and block.last < later.next_number
  } else {
    added.trench is none and before.next_number <= block.first and block.last < @next_number
  }
}

// **No number is in two leases,** no two ranges overlap, and every lease has numbers from the right
// place. A new ledger is like that, and `rules` has every change keep it so.
spec fn Ledger.is_sound(self) -> Bool {
  are_apart(@ranges)
    and (every id: LeaseId {
      if @leases.row(id) is some(held) { @accounts_for(held) }
    })
    and (every one: LeaseId, other: LeaseId {
      if one != other and @leases.row(one) is some(a) and @leases.row(other) is some(b) {
        a.block.last < b.block.first or b.block.last < a.block.first
      }
    })
}

// **A trench's numbers are only in leases for that trench, and those leases have no others.** And
// no number in a lease is still waiting to be offered.
spec fn Ledger.accounts_for(self, held: Lease) -> Bool {
  if held.trench is some(trench) {
    any key: Number {
      @ranges.row(key) is some(kept)
        and kept.trench == trench
        and kept.range.first <= held.block.first
        and held.block.last < kept.next_number
    }
  } else {
    held.block.last < @next_number and is_outside(@ranges, held.block.first, held.block.last)
  }
}

// **No new lease has a number that `start-at` skipped.** If nothing was left below some number
// `before`, then nothing is now, and no lease that's been added has a number below it.
spec fn Ledger.keeps_floors_of(self, before: Ledger) -> Bool {
  every floor: Int {
    if before.has_nothing_left_below(floor) {
      @has_nothing_left_below(floor) and every id: LeaseId {
        if before.leases.row(id) is none and @leases.row(id) is some(added) {
          added.block.first >= floor
        }
      }
    }
  }
}

pub proof fn new_ledger_is_sound() { claim Ledger {}.is_sound() }

// Whether no number in a lease could be offered again. Unlike `is_sound`, this allows old leases
// that overlap or have lost their trench. `serve` checks it before it listens.
spec fn Ledger.is_safe(self) -> Bool {
  are_apart(@ranges) and every number: Int { not @is_at_risk(number) }
}

// Whether no number has come back, and each that's newly leased was left `before` and isn't now.
spec fn Ledger.only_uses_up(self, before: Ledger) -> Bool {
  (every number: Int {
    if @has_left(number) { before.has_left(number) }
  })
    and every id: LeaseId, number: Int {
      if @has_leased(id, number) and not before.has_leased(id, number) {
        before.has_left(number) and not @has_left(number)
      }
    }
}

// `rules` shows that every change to a safe ledger meets the second `require`.
pub proof fn safe_ledger_stays_safe(before: Ledger, after: Ledger) {
  require before.is_safe()
  require are_apart(after.ranges) and after.only_uses_up(before)

  claim after.is_safe()

  // **No lease gets a number that was already in one.**
  claim every id: LeaseId, other: LeaseId, number: Int {
    if after.has_leased(id, number) and not before.has_leased(id, number) {
      not before.has_leased(other, number)
    }
  }
}

// Whether this number is in a lease, returned or not, and could still be offered.
spec fn Ledger.is_at_risk(self, number: Int) -> Bool {
  @has_left(number) and any id: LeaseId { @has_leased(id, number) }
}

spec fn Ledger.has_left(self, number: Int) -> Bool {
  trenches.is_left(@ranges, @next_number, number)
}

spec fn Ledger.has_leased(self, id: LeaseId, number: Int) -> Bool {
  @leases.row(id) is some(held) and held.block.first <= number <= held.block.last
}

// Returns the highest number that's in a lease and could still be offered. No command leaves one,
// but an older version that's forced to start drops the ranges and keeps their leases.
pub fn Ledger.highest_at_risk(self) -> Number? {
  claim if are_apart(@ranges) and result is some(found) { @is_at_risk(found) }
  claim if are_apart(@ranges) {
    every number: Int {
      if @is_at_risk(number) { number <= (result else 0) }
    }
  }

  // It's none just if the ledger is safe, as it is if only this program has changed it.
  claim if are_apart(@ranges) { (result is none) == @is_safe() }
  claim if @is_sound() { result is none }

  left = trenches.numbers_left(@ranges, @next_number)
  var highest: Number? = none
  for row in @leases.all() {
    invariant if are_apart(@ranges) {
      every id: LeaseId, number: Int {
        if @leases.row(id) is some(held)
            and not _rest.rows_left().has(id)
            and held.block.first <= number <= held.block.last
            and numbers.includes(left, number) {
          number <= (highest else 0)
        }
      }
    }

    if numbers.highest_shared(left, row.value().block) is some(found) and found > (highest else 0) {
      highest = found
    }
  }

  highest
}

pub fn Ledger.lease(self, tablet: Tablet, key: Key) -> Lease? {
  claim result == @leases.row((tablet, key))

  @leases.get((tablet, key))
}
