// Counts of rows, prefixes, steps and bytes, which contrived rules can take past any Int.
//
// Steps and bytes saturate, since a count that large is past any limit. For rows, the name says
// what happens. A plan's `size` is none, and its `row_count` is a spec function, which is always
// exact. A `capped` count saturates, so it only serves to guide a search or to compare with a
// limit.

pub type Count = Int where it >= 0

// Turns a size that's too large for an Int into the largest one.
pub fn capped(size: Count?) -> Count { size else Int.max_value() }

pub fn capped_sum(counts: [Count]) -> Count {
  var total: Count = 0
  for count in counts { total = total.saturating_add(count) }
  total
}
