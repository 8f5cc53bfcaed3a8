// Prices the holes in one field of a rule, for the search for covers. A price is never too low, but
// it only guides that search: the rows of the holes that it chooses are counted again exactly.
//
// A list of addresses has about twenty holes for each, which is too many to compare with every
// later row. So their prices share the work, and the dear ones are only estimated.

import ./covers { Price }
import ./holes { Blocker }
import ./prefixes { Prefix }
import ./rows { Region }
import ./tags { Tag }

// Up to this many holes are each compared with every later row. No single range has more.
pub const few_holes = 128

// Past that, a hole's price is estimated if more than this many later rows run right through it.
// Each row that's repeated for a hole counts against it, and leaving it unblocked takes at most 64
// more prefixes, so such a hole seldom pays.
const few_crossing_rows = 64

// Later rows are referred to by their indexes in `blocker.later`. The `spanning` ones don't depend
// on this field, so all of the holes that no other row reaches have the same price, `shared`.
data Pricer { blocker: read Blocker, tags: [Tag], field: Size, spanning: List<Size>, shared: Price }

spec fn Pricer.is_valid(self) -> Bool {
  @blocker.is_valid(@tags) and @field < @blocker.hull.prefixes.size and @has_rows(@spanning)
}

spec fn Pricer.has_rows(self, indexes: [Size]) -> Bool {
  every at in indexes { at < @blocker.later.size }
}

// The holes are in order.
pub fn price_holes(
  blocker: Blocker,
  field: Size,
  holes: [Prefix],
  tags: [Tag],
) -> Map<Prefix, Price> {
  proved require blocker.is_valid(tags) and field < blocker.hull.prefixes.size
  claim never panics except ["deep recursion"]
  claim terminates

  prices = if holes.size <= few_holes {
    holes.map(hole => blocker.price_of(field, hole, tags))
  } else {
    prices_of_many(blocker, field, holes, tags)
  }

  var by_hole = Map<Prefix, Price>()
  for at, hole in holes { by_hole[hole] = prices[at] }
  by_hole
}

fn prices_of_many(blocker: Blocker, field: Size, holes: [Prefix], tags: [Tag]) -> List<Price> {
  proved require blocker.is_valid(tags) and field < blocker.hull.prefixes.size
  claim result.size == holes.size

  hull = blocker.hull.prefixes[field]
  var spanning = List<Size>(), others = List<Size>()
  for at, row in blocker.later {
    if not row.region.may_hold_some_of(blocker.hull, tags) { continue }
    if row.region.spans(field, hull, tags) { spanning.push(at) } else { others.push(at) }
    if row.region.contains(blocker.hull, tags) { break }
  }

  shared = blocker.with_later(spanning.map(at => blocker.later[at])).price_of(field, hull, tags)
  Pricer { blocker, tags, field, spanning, shared }.prices_of(holes, others)
}

// The holes are in order, and `others` has the rows that may reach them, apart from `spanning`.
fn Pricer.prices_of(self, holes: [Prefix], others: [Size]) -> List<Price> {
  proved require @is_valid() and @has_rows(others)
  decreases holes.size
  claim result.size == holes.size

  if holes.is_empty() { return [] }
  around = @blocker.hull.narrowed(@field, holes[0].joined(holes[holes.size - 1]))
  near = others.filter(at => @blocker.later[at].region.may_hold_some_of(around, @tags))

  if near.is_empty() { return List.filled(holes.size, @shared) }
  if holes.size == 1 { return [@price_of(holes[0], near)] }

  // allow(deep-input): each level halves the list, so there are at most 57.
  @prices_of(holes[..holes.size / 2], near) + @prices_of(holes[holes.size / 2..], near)
}

fn Pricer.price_of(self, hole: Prefix, near: [Size]) -> Price {
  proved require @is_valid() and @has_rows(near)
  claim never panics

  // The first row that holds all of the hole hides the rest. Of `spanning`, only the last can.
  region = @blocker.hull.narrowed(@field, hole)
  closing = (near + @spanning.last_items(1))
    .filter(at => @blocker.later[at].region.contains(region, @tags))
    .min()

  prove if closing is some(at) { at < @blocker.later.size }

  // The rows just before it aren't repeated if they agree with it.
  end = closing else @blocker.later.size
  fallback = @blocker.later.get(end)?.outcome
  needed = max(@end_of_needed(@spanning, end, fallback), @end_of_needed(near, end, fallback))
  spanning = below(@spanning, needed)
  others = below(near, needed)

  crossing = others.count(at => @blocker.later[at].region.prefixes[@field].contains(hole))
  if spanning.size + crossing > few_crossing_rows { return spanning.size + others.size + 1 }

  prove @has_rows(spanning + others)
  var rows = (spanning + others).sorted()
  if closing is some(at) { rows.push(at) }
  prove @has_rows(rows)
  @blocker.with_later(rows.map(at => @blocker.later[at])).price_of(@field, hole, @tags)
}

// Returns the index after the last of these rows that's before `end` and has another outcome.
fn Pricer.end_of_needed(self, rows: [Size], end: Int, fallback: Int?) -> Int {
  proved require @has_rows(rows)

  last = below(rows, end).last_where(at => @blocker.later[at].outcome != fallback) else return 0
  last + 1
}

fn below(indexes: [Size], end: Int) -> [Size] { indexes[..indexes.partition_point(at => at < end)] }
