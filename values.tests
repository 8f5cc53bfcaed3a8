type Small = u64 where it < 32

fn ranges_of(ends: [(Small, Small)]) -> List<Range> {
  ends.map(((a, b)) => Range { low: min(a, b), high: max(a, b) })
}

fn expand(low: u64, high: u64) -> List<(u64, u64)> {
  ValueSet.of([Range { low, high }]).prefixes().map(prefix => (prefix.low, prefix.high))
}

expect expand(1, 6) == [(1, 1), (2, 3), (4, 5), (6, 6)]
expect expand(1024, 65_535).size == 6
expect expand(0, u64.max_value()) == [(0, u64.max_value())]
expect expand(1, u64.max_value() - 1).size == 126
expect ValueSet.of([]).prefixes().is_empty()

test "ranges that touch or overlap are merged" {
  expect ValueSet.of(ranges_of([(4, 7), (0, 3), (5, 6)])) == ValueSet.of(ranges_of([(0, 7)]))
}

test "the prefixes hold each value once, and no two could be joined" (
  allowed: List<(Small, Small)>,
  excluded: List<(Small, Small)>,
) {
  prefixes = ValueSet.of(ranges_of(allowed)).without(ranges_of(excluded)).prefixes()
  for value in u64(0)..40 {
    is_in = ranges_of(allowed).any(range => range.low <= value <= range.high)
      and not ranges_of(excluded).any(range => range.low <= value <= range.high)

    expect prefixes.count(prefix => prefix.low <= value <= prefix.high) == if is_in { 1 } else { 0 }
  }

  for prefix in prefixes {
    size = prefix.high - prefix.low + 1
    expect not prefixes.has(Prefix { low: prefix.low ^ size, high: prefix.high ^ size })
  }
}
