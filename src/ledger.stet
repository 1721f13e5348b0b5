// The saved record of every lease and every trench's range. Nothing here waits. Its parts are:
// - leasing, operator and pages, which have the commands that change and read it;
// - rules, which is checked before any change is saved;
// - soundness and safety, which are two separate proofs that no number goes out twice.
part ledger/leasing, ledger/operator, ledger/pages, ledger/rules, ledger/soundness, ledger/safety

import server/saved_state
import server/store
import ./lease { Lease }
import ./numbers { BlockSize, Key, NextNumber, Number, Range, Tablet, Trench, max_number }
import ./refusal { Refusal }
import ./trenches { Ranges, TrenchRange, are_apart, fits_outside, is_known, is_outside }

// Each tablet has its own keys, and can only reach a lease through its own name.
type LeaseId = (Tablet, Key)

pub type Ledger {
  // Whether somebody has said where the numbers start. An empty folder opens as a ledger too.
  pub readonly is_started: Bool = false,
  // The main sequence has offered no number from here on, and never offers a lower one. It's a
  // NextNumber, but the `where` is part of the saved form, and has to stay as it is. `stet check`
  // refuses that type here, and rewording the bounds would make earlier versions refuse the ledger.
  pub readonly next_number: Int where 1 <= it <= max_number + 1 = 1,
  // A lease is kept forever, so that a repeat of its request is recognized however late it comes.
  leases: store.Table<LeaseId, Lease> = store.Table(),
  // The numbers that are set aside for trenches, which the main sequence steps over.
  ranges: Ranges = store.Table(),
}

pub Ledger is store.Tables

pub const database = saved_state.Database<Ledger>.new()

pub fn Ledger.lease(self, tablet: Tablet, key: Key) -> Lease? {
  claim result == @leases.row((tablet, key))

  @leases.get((tablet, key))
}
