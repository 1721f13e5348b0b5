// One block of numbers that has been offered to a tablet, and what has become of it.
import server/store
import ./numbers { Range }

pub type Standing = offered | acknowledged

pub type Lease { pub readonly block: Range, pub readonly is_acknowledged: Bool = false }

pub Lease is Equal, store.Row

pub fn Lease.new(block: Range) -> Lease { Lease { block } }

pub fn Lease.standing(self) -> Standing {
  if @is_acknowledged { :acknowledged } else { :offered }
}

pub fn Lease.acknowledge(edit self) { @is_acknowledged = true }
