// Prices the holes in one field of a rule, for the search for covers. A price is never too low, but
// it only guides that search: the rows of the holes that it chooses are counted again exactly.
//
// A long list has too many holes to compare each with every later row. So their prices share the
// work, and the dear ones are only estimated.

import ./counts { Count, capped_sum }
import ./holes { Blocker, Hole, pay_to_block_each, split_point }
import ./later { Later, block }
import ./prefixes { Prefix }
import ./rows { Region }
import ./runs { Run, are_valid_runs }
import ./tags { Tag }
import ./tolls { Chore, depth_of_holes, passes_to_each }
import ./work { Work }

// Up to this many holes are each compared with every later row. No single range has more.
pub const few_holes = 128

// Past that, a hole's price is estimated if more than this many later rows run right through it.
// Each row that's repeated for a hole counts against it, and leaving it unblocked takes at most 64
// more prefixes, so such a hole seldom pays.
pub const few_rows = 64

// When a long list is divided, a run is searched and then thinned, in each half that it's passed
// to.
const passes_per_half = 2
const passes_per_level = 2 * passes_per_half

// The holes are in order. If they're a long list's, or some of those, they may only be estimated.
pub fn price_holes(
  blocker: Blocker,
  field: Size,
  prefixes: [Prefix],
  is_long: Bool,
  tags: [Tag],
) -> Map<Prefix, Count> {
  proved require blocker.is_valid(tags) and field < blocker.hull.prefixes.size
  claim never panics except ["deep recursion"]
  claim terminates

  holes = prefixes.map(prefix => Hole { field, prefix })
  prices = if is_long and not holes.is_empty() {
    prices_of_many(blocker, field, holes, tags, 0)
  } else {
    holes.map(hole => blocker.price_of(hole, tags))
  }

  var by_hole = Map<Prefix, Count>()
  for at, hole in holes { by_hole[hole.prefix] = prices[at] }
  by_hole
}

pub fn pay_to_price_holes(
  later: Later,
  hull: Region,
  field: Size,
  holes: [Prefix],
  is_long: Bool,
  limit: Count,
  tags: [Tag],
  edit work: Work,
) {
  proved require later.suits(hull, tags) and field < hull.prefixes.size

  if holes.is_empty() { return }
  if is_long {
    pay_to_price_many(later, hull, field, holes, tags, edit work)
  } else {
    pay_to_block_each(later, hull, field, holes, limit, tags, edit work)
  }
}

// Divides the holes until the later rows treat them all alike. `left_out` counts the rows that
// reach all of them, but have been thinned out of the blocker's.
fn prices_of_many(
  blocker: Blocker,
  field: Size,
  holes: [Hole],
  tags: [Tag],
  left_out: Count,
) -> List<Count> {
  proved require blocker.is_valid(tags) and field < blocker.hull.prefixes.size and holes.size > 0
  decreases holes.size
  claim result.size == holes.size

  area = holes[0].prefix.joined(holes[holes.size - 1].prefix)
  region = blocker.hull.narrowed(field, area)
  later = blocker.later.within(region, tags)
  if holes.size == 1 or later.runs.all(run => run.spans(region, field, tags)) {
    price =
      exact_price(region, later, field, tags) else capped_sum([later.capped_size(), left_out, 1])
    return List.filled(holes.size, price)
  }

  (runs, dropped) = thinned(later.runs, region, field, tags)
  near = blocker.with_later(Later { runs, fallback: later.fallback })
  half = split_point(holes)
  all_left_out = left_out.saturating_add(dropped)

  // allow(deep-input): each level halves the area, so there are at most 65.
  prices_of_many(near, field, holes[..half], tags, all_left_out)
    + prices_of_many(near, field, holes[half..], tags, all_left_out)
}

fn pay_to_price_many(
  later: Later,
  hull: Region,
  field: Size,
  holes: [Prefix],
  tags: [Tag],
  edit work: Work,
) {
  proved require later.suits(hull, tags) and field < hull.prefixes.size and holes.size > 0

  field_count = hull.prefixes.size
  area = holes[0].joined(holes[holes.size - 1])
  for run in later.runs {
    // A run that's beside all of the holes is dropped at once.
    is_near = run.bounds().prefixes[field].meets(area)
    passes = if is_near { most_passes(run, field, holes, hull, tags) } else { 1 }
    Chore.pass_down.pay(passes, field_count, edit work)
  }

  price_count = most_prices(later, hull, field, holes.size, tags)
  repeats = price_count.saturating_mul(min(later.capped_size(), few_rows))
  Chore.repeat_for_hole.pay(repeats, field_count, edit work)
}

// A run that treats the holes that it reaches alike only follows one path down the list. Any other
// may be passed down to each of them.
fn most_passes(run: Run, field: Size, holes: [Prefix], hull: Region, tags: [Tag]) -> Count {
  proved require run.is_valid(hull.prefixes.size, tags) and field < hull.prefixes.size

  one_path = passes_per_level * depth_of_holes
  if run.is_bare_row() or run.spans(hull, field, tags) { return one_path }
  one_path + passes_per_half * passes_to_each(run, field, holes)
}

// Returns how many of a field's many holes may be priced one at a time. The rest share a price,
// since no later row tells them apart.
fn most_prices(later: Later, hull: Region, field: Size, count: Size, tags: [Tag]) -> Size {
  proved require later.suits(hull, tags) and field < hull.prefixes.size

  var places = Set<Prefix>()
  for run in later.runs {
    if run.spans(hull, field, tags) { continue }
    if not run.is_bare_row() { return count }
    places.add(run.bounds().prefixes[field])
  }

  min(count, 1 + places.size * depth_of_holes)
}

// Returns none if too many rows run right through the region in this field. Those that lie inside
// it reach no other hole, so there's time for them all.
fn exact_price(region: Region, later: Later, field: Size, tags: [Tag]) -> Count? {
  proved require later.suits(region, tags) and field < region.prefixes.size

  inside =
    later.runs.filter(run => not run.bounds().prefixes[field].contains(region.prefixes[field]))
  if later.runs.size - inside.size > few_rows { return none }

  limit = capped_sum(inside.map(run => run.size())).saturating_add(few_rows)
  block(region, later, tags, 0, limit)?.size
}

// Of the runs that span the field, keeps just enough to show that a hole is dear, and counts the
// other rows. Rows aren't repeated if they and all after them agree with the fallback, so each
// unbroken stretch also keeps its last two changes of outcome.
fn thinned(runs: [Run], region: Region, field: Size, tags: [Tag]) -> (List<Run>, Count) {
  proved require field < region.prefixes.size and are_valid_runs(runs, region.prefixes.size, tags)
  claim are_valid_runs(result.0, region.prefixes.size, tags)

  var kept = List<Run>(), dropped: Count = 0, spanning = 0, in_stretch = 0
  for run in runs {
    invariant 0 <= in_stretch <= min(kept.size, 2)
      and are_valid_runs(kept, region.prefixes.size, tags)

    if not run.spans(region, field, tags) {
      in_stretch = 0
    } else if spanning <= few_rows {
      spanning += 1
    } else if in_stretch > 0 and run.only_gives(kept[kept.size - 1].first_outcome()) {
      dropped = dropped.saturating_add(run.size())
      continue
    } else if in_stretch == 2 {
      dropped = dropped.saturating_add(kept.remove(kept.size - 2).size())
    } else {
      in_stretch += 1
    }

    kept.push(run)
  }

  (kept, dropped)
}
