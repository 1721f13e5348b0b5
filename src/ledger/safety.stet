// Why no leased number goes out again, however the ledger came about. `serve` listens only if
// `highest_at_risk` finds the ledger safe, and `rules` has every change keep it so. This asks less
// than soundness.stet does, since it allows old leases that overlap or have lost their trench.
part of ledger

// Whether no number in a lease could be offered again.
spec fn Ledger.is_safe(self) -> Bool {
  are_apart(@ranges) and every number: Int { not @is_at_risk(number) }
}

// Whether no number has come back, and each that's newly leased was left `before` and isn't now.
spec fn Ledger.is_safe_step_from(self, before: Ledger) -> Bool {
  (every number: Int {
    if @has_left(number) { before.has_left(number) }
  })
    and every id: LeaseId, number: Int {
      if @has_leased(id, number) and not before.has_leased(id, number) {
        before.has_left(number) and not @has_left(number)
      }
    }
}

// `rules` shows that every change to a safe ledger meets the second `require`.
pub proof fn safe_ledger_stays_safe(before: Ledger, after: Ledger) {
  require before.is_safe()
  require are_apart(after.ranges) and after.is_safe_step_from(before)

  claim after.is_safe()

  // **No lease gets a number that was already in one.**
  claim every id: LeaseId, other: LeaseId, number: Int {
    if after.has_leased(id, number) and not before.has_leased(id, number) {
      not before.has_leased(other, number)
    }
  }
}

// Whether this number is in a lease, returned or not, and could still be offered.
spec fn Ledger.is_at_risk(self, number: Int) -> Bool {
  @has_left(number) and any id: LeaseId { @has_leased(id, number) }
}

spec fn Ledger.has_left(self, number: Int) -> Bool {
  trenches.is_left(@ranges, @next_number, number)
}

spec fn Ledger.has_leased(self, id: LeaseId, number: Int) -> Bool {
  @leases.row(id) is some(held) and held.block.first <= number <= held.block.last
}

// Returns the highest number that's in a lease and could still be offered. No command leaves one,
// but an older version that's forced to start drops the ranges and keeps their leases.
pub fn Ledger.highest_at_risk(self) -> Number? {
  claim if are_apart(@ranges) and result is some(found) { @is_at_risk(found) }
  claim if are_apart(@ranges) {
    every number: Int {
      if @is_at_risk(number) { number <= (result else 0) }
    }
  }

  // It's none just if the ledger is safe, as it is if only this program has changed it.
  claim if are_apart(@ranges) { (result is none) == @is_safe() }
  claim if @is_sound() { result is none }

  left = trenches.numbers_left(@ranges, @next_number)
  var highest: Number? = none
  for row in @leases.all() {
    invariant if are_apart(@ranges) {
      every id: LeaseId, number: Int {
        if @leases.row(id) is some(held)
            and not _rest.rows_left().has(id)
            and held.block.first <= number <= held.block.last
            and numbers.includes(left, number) {
          number <= (highest else 0)
        }
      }
    }

    if numbers.highest_shared(left, row.value().block) is some(found) and found > (highest else 0) {
      highest = found
    }
  }

  highest
}
