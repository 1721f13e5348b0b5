// The values that several files' random tests draw. There are few of each, so that they often meet.

// The last is what a name looks like when it has been swapped with its token.
pub table Name | spelling: Str {
  north        | "north"
  capital      | "North"
  spaced       | "north tablet"
  south        | "south"
  secret       | "qqqqqqqqqqqqqqqqqqqqqqqqqqqqqqqq"
}

pub type Count = Int where 1 <= it <= 6

pub type DrawnTrench = t1 | t2
pub type DrawnNumber = Int where 1 <= it <= 24

pub data DrawnRange { trench: DrawnTrench, first: DrawnNumber, count: Count }

pub fn numbers_from(first: Int, count: Int) -> List<Int> { List.filled_by(count, i => first + i) }

pub fn DrawnRange.numbers(self) -> List<Int> { numbers_from(@first, @count) }

pub fn DrawnRange.ends(self) -> Text { "{@first}-{@first + @count - 1}" }
