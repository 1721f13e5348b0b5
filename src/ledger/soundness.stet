// Why no number is in two leases, in a ledger that only this program has changed. A new ledger is
// sound, and `rules` has every change keep it so. safety.stet covers a ledger from anywhere else.
part of ledger

// **No number is in two leases,** no two ranges overlap, and every lease has numbers from the right
// place.
spec fn Ledger.is_sound(self) -> Bool {
  are_apart(@ranges)
    and (every id: LeaseId {
      if @leases.row(id) is some(held) { @accounts_for(held) }
    })
    and (every one: LeaseId, other: LeaseId {
      if one != other and @leases.row(one) is some(a) and @leases.row(other) is some(b) {
        a.block.last < b.block.first or b.block.last < a.block.first
      }
    })
}

// **A trench's numbers are only in leases for that trench, and those leases have no others.** And
// no number in a lease is still waiting to be offered.
spec fn Ledger.accounts_for(self, held: Lease) -> Bool {
  if held.trench is some(trench) {
    any key: Number {
      @ranges.row(key) is some(kept)
        and kept.trench == trench
        and kept.range.first <= held.block.first
        and held.block.last < kept.next_number
    }
  } else {
    held.block.last < @next_number and is_outside(@ranges, held.block.first, held.block.last)
  }
}

pub proof fn new_ledger_is_sound() { claim Ledger {}.is_sound() }
