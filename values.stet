// Sets of the values that a field can take, and their expansion into prefixes.

import ./prefixes { Prefix }

// The values from low to high, including both.
pub data Range { low: u64, high: u64 }

// The ranges are in order, and no two touch, so sets with the same values are equal.
pub type ValueSet { pub readonly ranges: List<Range> }

// How much of a prefix is in a set.
pub type Overlap = nothing | some_of_it | all_of_it

// Returns the set of the values in any of the ranges, which may overlap and be in any order.
pub fn ValueSet.of(ranges: [Range]) -> ValueSet {
  require ranges.all(range => range.low <= range.high)

  var merged = List<Range>()
  for range in ranges.sorted_by(each => each.low) {
    if merged.last() is some(last) and (range.low <= last.high or range.low - 1 == last.high) {
      merged[merged.size - 1] = Range { low: last.low, high: max(last.high, range.high) }
    } else {
      merged.push(range)
    }
  }

  ValueSet { ranges: merged }
}

// Returns every other u64.
pub fn ValueSet.complement(self) -> ValueSet {
  var gaps = List<Range>(), low: u64 = 0
  for range in @ranges {
    if low < range.low { gaps.push(Range { low, high: range.low - 1 }) }
    if range.high == u64.max_value() { return ValueSet { ranges: gaps } }
    low = range.high + 1
  }

  gaps.push(Range { low, high: u64.max_value() })
  ValueSet { ranges: gaps }
}

pub fn ValueSet.without(self, excluded: [Range]) -> ValueSet {
  ValueSet.of(@complement().ranges + excluded).complement()
}

pub fn ValueSet.overlap(self, prefix: Prefix) -> Overlap {
  range = @ranges.get(@ranges.partition_point(each => each.high < prefix.low)) else return :nothing
  if range.low > prefix.high { return :nothing }
  if range.low <= prefix.low and prefix.high <= range.high { :all_of_it } else { :some_of_it }
}

// Returns the smallest prefix that holds the whole set, or none if the set is empty.
pub fn ValueSet.hull(self) -> Prefix? {
  Prefix.around((try @ranges.first()).low, (try @ranges.last()).high)
}

// Returns the set of all the values in the hull.
pub fn ValueSet.widened(self) -> ValueSet {
  hull = @hull() else return self
  ValueSet { ranges: [Range { low: hull.low, high: hull.high }] }
}

// Returns the fewest prefixes that hold exactly the set's values, in order.
pub fn ValueSet.prefixes(self) -> List<Prefix> { @prefixes_in(@hull() else return []) }

// Does the same for the part of the set that's inside a prefix.
pub fn ValueSet.prefixes_in(self, outer: Prefix) -> List<Prefix> {
  decreases outer.high - outer.low

  match @overlap(outer) {
    :nothing => []
    :all_of_it => [outer]
    :some_of_it => {
      (lower, upper) = outer.halves()
      @prefixes_in(lower) + @prefixes_in(upper)
    }
  }
}
