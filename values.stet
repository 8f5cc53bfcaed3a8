// Sets of the values that a field can take, and their expansion into prefixes.

import ./prefixes { Prefix }

// The values from low to high, including both.
pub data Range { low: u64, high: u64 }

// The ranges are in order, and no two touch, so sets with the same values are equal.
pub type ValueSet { pub readonly ranges: List<Range> }
  claim is_in_order(@ranges)

spec fn is_in_order(ranges: [Range]) -> Bool {
  (every range in ranges { range.low <= range.high }) and every j in 0..ranges.size {
    every i in 0..j { ranges[i].high + 1 < ranges[j].low }
  }
}

pub spec fn in_ranges(ranges: [Range], value: u64) -> Bool {
  any range in ranges { range.low <= value <= range.high }
}

pub spec fn in_prefixes(prefixes: [Prefix], value: u64) -> Bool {
  any prefix in prefixes { prefix.has(value) }
}

pub spec fn ValueSet.has(self, value: u64) -> Bool { in_ranges(@ranges, value) }

pub spec fn ValueSet.is_inside(self, outer: Prefix) -> Bool {
  every value: u64 {
    if @has(value) { outer.has(value) }
  }
}

pub spec fn ValueSet.is_held_by(self, prefixes: [Prefix]) -> Bool {
  every value: u64 { in_prefixes(prefixes, value) == @has(value) }
}

// Whether each of the key's fields is in that field's set.
pub spec fn in_sets(sets: [ValueSet], key: [u64]) -> Bool {
  key.size == sets.size and every field in 0..key.size { sets[field].has(key[field]) }
}

// How much of a prefix is in a set.
pub type Overlap = nothing | some_of_it | all_of_it

pub fn ValueSet.empty() -> ValueSet {
  claim result.ranges.is_empty()

  ValueSet { ranges: [] }
}

// Returns the set of the values in any of the ranges, which may overlap and be in any order.
pub fn ValueSet.of(ranges: [Range]) -> ValueSet {
  require ranges.all(range => range.low <= range.high)
  claim every value: u64 { result.has(value) == in_ranges(ranges, value) }

  var merged = List<Range>()
  sorted = ranges.sorted_by(each => each.low)
  for at, range in sorted {
    invariant every done in merged {
      every next in at..sorted.size { done.low <= sorted[next].low }
    }

    invariant every value: u64 { in_ranges(merged, value) == in_ranges(sorted[..at], value) }

    if merged.last() is some(last) and (range.low <= last.high or range.low - 1 == last.high) {
      merged[merged.size - 1] = Range { low: last.low, high: max(last.high, range.high) }
    } else {
      merged.push(range)
    }
  }

  ValueSet { ranges: merged }
}

// Returns every other u64.
pub fn ValueSet.complement(self) -> ValueSet {
  claim every value: u64 { result.has(value) == not @has(value) }

  var gaps = List<Range>(), low: u64 = 0
  for at, range in @ranges {
    invariant low == if at == 0 { 0 } else { @ranges[at - 1].high + 1 }

    // The gaps so far hold the values below `low` that aren't in the set.
    invariant every value: u64 { in_ranges(gaps, value) == (value < low and not @has(value)) }

    if low < range.low { gaps.push(Range { low, high: range.low - 1 }) }
    if range.high == u64.max_value() { return ValueSet { ranges: gaps } }
    low = range.high + 1
  }

  gaps.push(Range { low, high: u64.max_value() })
  ValueSet { ranges: gaps }
}

pub fn ValueSet.without(self, excluded: [Range]) -> ValueSet {
  claim every value: u64 {
    result.has(value) == (@has(value) and not in_ranges(excluded, value))
  }

  ValueSet.of(@complement().ranges + excluded).complement()
}

pub fn ValueSet.intersection(self, other: ValueSet) -> ValueSet {
  claim every value: u64 { result.has(value) == (@has(value) and other.has(value)) }

  var common = List<Range>()
  for at, range in @ranges {
    invariant every value: u64 {
      in_ranges(common, value) == (in_ranges(@ranges[..at], value) and other.has(value))
    }

    common.append(other.ranges_in(range))
  }

  ValueSet.of(common)
}

// Returns the parts of the set that are inside a range.
fn ValueSet.ranges_in(self, outer: Range) -> List<Range> {
  proved require outer.low <= outer.high
  claim every range in result { range.low <= range.high }
  claim every value: u64 {
    in_ranges(result, value) == (@has(value) and outer.low <= value <= outer.high)
  }

  rest = @ranges[@ranges.partition_point(each => each.high < outer.low)..]
  rest[..rest.partition_point(each => each.low <= outer.high)].map(range => {
    Range { low: max(range.low, outer.low), high: min(range.high, outer.high) }
  })
}

pub fn ValueSet.contains(self, other: ValueSet) -> Bool {
  claim every value: u64 {
    if result and other.has(value) { @has(value) }
  }

  other.ranges.all(range => @has_all(range))
}

pub fn ValueSet.has_all(self, wanted: Range) -> Bool {
  claim if wanted.low == wanted.high { result == @has(wanted.low) }
  claim every value: u64 {
    if result and wanted.low <= value <= wanted.high { @has(value) }
  }

  range = @ranges.get(@ranges.partition_point(each => each.high < wanted.low)) else return false
  range.low <= wanted.low and wanted.high <= range.high
}

pub fn ValueSet.overlap(self, prefix: Prefix) -> Overlap {
  claim if result == :nothing {
    every value: u64 {
      if prefix.has(value) { not @has(value) }
    }
  }

  claim if result == :all_of_it {
    every value: u64 {
      if prefix.has(value) { @has(value) }
    }
  }

  claim if result == :some_of_it {
    prefix.low < prefix.high and any value: u64 { prefix.has(value) and not @has(value) }
  }

  range = @ranges.get(@ranges.partition_point(each => each.high < prefix.low)) else return :nothing
  if range.low > prefix.high { return :nothing }

  // The values on either side of a range aren't in the set.
  prove range.low == 0 or not @has(range.low - 1)
  prove range.high == u64.max_value() or not @has(range.high + 1)
  if range.low <= prefix.low and prefix.high <= range.high { :all_of_it } else { :some_of_it }
}

// Returns the smallest prefix that holds the whole set, or none if the set is empty.
pub fn ValueSet.hull(self) -> Prefix? {
  claim every value: u64 {
    if @has(value) { result is some(hull) and hull.has(value) }
  }

  claim every outer: Prefix {
    if @is_inside(outer) and result is some(hull) { outer.contains(hull) }
  }

  Prefix.around((try @ranges.first()).low, (try @ranges.last()).high)
}

// Returns the set of all the values in the hull.
pub fn ValueSet.widened(self) -> ValueSet {
  claim every value: u64 {
    if @has(value) { result.has(value) }
  }

  claim every outer: Prefix {
    if @is_inside(outer) { result.is_inside(outer) }
  }

  hull = @hull() else return self
  ValueSet { ranges: [Range { low: hull.low, high: hull.high }] }
}

// Returns the fewest prefixes that hold exactly the set's values, in order.
pub fn ValueSet.prefixes(self) -> List<Prefix> {
  claim @is_held_by(result)
  claim every outer: Prefix {
    if @is_inside(outer) {
      every prefix in result { outer.contains(prefix) }
    }
  }

  claim every others: List<Prefix> {
    if @is_held_by(others) { result.size <= others.size }
  }

  @prefixes_in(@hull() else return [])
}

// Does the same for the part of the set that's inside a prefix.
pub fn ValueSet.prefixes_in(self, outer: Prefix) -> List<Prefix> {
  decreases outer.high - outer.low
  claim every value: u64 {
    in_prefixes(result, value) == (outer.has(value) and @has(value))
  }

  claim every prefix in result { outer.contains(prefix) }

  // Any other prefixes that hold the set have as many that start in `outer`, unless one of them
  // reaches in from below.
  claim every others: List<Prefix> {
    if @is_held_by(others) and not any other in others { other.low < outer.low <= other.high } {
      result.size <= others.count(other => outer.has(other.low))
    }
  }

  match @overlap(outer) {
    :nothing => []
    :all_of_it => [outer]
    :some_of_it => {
      (lower, upper) = outer.halves()

      // allow(deep-input): each level halves the prefix, so there are at most 65.
      @prefixes_in(lower) + @prefixes_in(upper)
    }
  }
}

// Returns the largest prefixes in `outer` that have none of the set's values, in order.
pub fn ValueSet.holes_in(self, outer: Prefix) -> List<Prefix> {
  decreases outer.high - outer.low
  claim every hole in result { outer.contains(hole) }
  claim every value: u64 {
    in_prefixes(result, value) == (outer.has(value) and not @has(value))
  }

  match @overlap(outer) {
    :nothing => [outer]
    :all_of_it => []
    :some_of_it => {
      (lower, upper) = outer.halves()

      // allow(deep-input): each level halves the prefix, so there are at most 65.
      @holes_in(lower) + @holes_in(upper)
    }
  }
}
