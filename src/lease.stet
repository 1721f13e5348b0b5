// One block of numbers that has been offered to a tablet, and what has become of it.
import server/store
import ./numbers { Range }

pub type Lease { pub readonly block: Range }

pub Lease is Equal, store.Row

pub fn Lease.new(block: Range) -> Lease { Lease { block } }
