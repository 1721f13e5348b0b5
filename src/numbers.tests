type Small = Int where 1 <= it <= 24

test "added ranges hold just their numbers, in order and in as few ranges as possible" (
  ends: List<(Small, Small)>,
) {
  var ranges = List<Range>(), added = Set<Int>()
  for (a, b) in ends {
    ranges = with_range(ranges, Range { first: min(a, b), last: max(a, b) })
    for number in min(a, b)..=max(a, b) { added.add(number) }

    for number in 1..=25 {
      expect ranges.any(range => range.first <= number <= range.last) == added.has(number)
    }

    for i in 1..ranges.size { expect ranges[i - 1].last + 1 < ranges[i].first }
  }
}
