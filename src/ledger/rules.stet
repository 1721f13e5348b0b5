// The rules that every change has to keep, whichever command makes it.
part of ledger

pub Ledger is saved_state.Stored {
  // This runs after every change, and nothing is saved if a rule is broken. A `proved require`
  // never runs, and shows that no command can break a rule.
  fn rules(before: Ledger, after: Ledger, edit tx: saved_state.Tx) {
    // The first four use `keeps_rule`, since they're proved for any ledger at all.
    moves_forward =
      tx.keeps_rule("the next number never goes back", after.next_number >= before.next_number)
    proved require moves_forward

    stays_started = tx.keeps_rule(
      "a ledger that was begun stays begun",
      after.is_started or not before.is_started,
    )
    proved require stays_started

    leases_last = tx.keeps_rule(
      "a lease keeps its tablet, its key, its request, its block and its acknowledgment",
      after.leases.all_changes(before.leases, (_, was, now) => match (was, now) {
        (none, _) => true
        (some(_), none) => false
        (some(earlier), some(later)) => later.block == earlier.block
          and later.trench == earlier.trench
          and later.short_of == earlier.short_of
          and (later.is_acknowledged or not earlier.is_acknowledged)
      }),
    )
    proved require leases_last

    returns_last = tx.keeps_rule(
      "a number that was returned stays returned",
      after.leases.all_changes(before.leases, (_, was, now) => match (was, now) {
        (some(earlier), some(later)) => later.keeps_returns_of(earlier)
        else => true
      }),
    )
    proved require returns_last

    // No command can break the next three either, so long as no two ranges overlapped before it.
    // `keeps_rule` would ask for a proof without that condition. So these use `guard_rule`, which
    // runs the same check, and they're proved with the condition at the end.
    blocks_are_fresh = after.leases.all_changes(before.leases, (_, was, now) => match (was, now) {
      (none, some(added)) => after.has_fresh_block(added, before)
      else => true
    })

    tx.guard_rule("a new lease has only numbers that this change used up", blocks_are_fresh)

    ranges_last = after.ranges.all_changes(before.ranges, (_, was, now) => match (was, now) {
      (none, _) => true
      (some(_), none) => false
      (some(earlier), some(later)) => later.trench == earlier.trench
        and later.range == earlier.range
        and later.next_number >= earlier.next_number
    })

    tx.guard_rule("a range keeps its trench and its ends, and never gets numbers back", ranges_last)

    ranges_are_fresh = after.ranges.all_changes(before.ranges, (_, was, now) => match (was, now) {
      (none, some(added)) => after.next_number <= added.range.first
        and trenches.overlapping(before.ranges, added.range) is none
      else => true
    })

    tx.guard_rule("a new range has only numbers that the main sequence had left", ranges_are_fresh)

    if not tx.skips_proof {
      proved require if are_apart(before.ranges) {
        blocks_are_fresh and ranges_last and ranges_are_fresh and are_apart(after.ranges)
      }

      // These are only proved. The last two are the steps that safety.stet and soundness.stet need.
      proved require if are_apart(before.ranges) { after.keeps_floors_of(before) }
      proved require if are_apart(before.ranges) { after.is_safe_step_from(before) }
      proved require if before.is_sound() { after.is_sound() }
    }
  }
}

// Whether the lease's numbers were left `before` and aren't now: in one of its trench's ranges, or
// if it has no trench, in the main sequence.
fn Ledger.has_fresh_block(self, added: Lease, before: Ledger) -> Bool {
  block = added.block
  if trenches.overlapping(@ranges, block) is some(later) {
    before.ranges.get(later.range.last) is some(earlier)
      and added.trench == some(later.trench)
      and earlier.next_number <= block.first
      and block.last < later.next_number
  } else {
    added.trench is none and before.next_number <= block.first and block.last < @next_number
  }
}

// **No new lease has a number that `start-at` skipped.** If nothing was left below some number
// `before`, then nothing is now, and no lease that's been added has a number below it.
spec fn Ledger.keeps_floors_of(self, before: Ledger) -> Bool {
  every floor: Int {
    if before.has_nothing_left_below(floor) {
      @has_nothing_left_below(floor) and every id: LeaseId {
        if before.leases.row(id) is none and @leases.row(id) is some(added) {
          added.block.first >= floor
        }
      }
    }
  }
}
