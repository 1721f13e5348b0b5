// What the tests of the ledger's parts share.

const north = Tablet("north")
const south = Tablet("south")

fn span(first: Number, last: Number) -> Range { Range { first, last } }

// Returns a ledger that was begun at `first`, and has these ranges.
fn with_ranges(first: Number, ranges: [(Trench, Range)]) -> Ledger {
  var ledger = Ledger {}
  ledger.begin(first)
  for (trench, range) in ranges { _ = ledger.set_aside(trench, range) }
  ledger
}
