// The pieces of a rule's hull that are blocked. Their rows are counted before they're listed, since
// each hole may repeat all of the later rows, and together they may not fit in memory.

import ./counts { Count }
import ./later { Later, block, most_looks, stand_in_for }
import ./prefixes { Prefix }
import ./rows { Region, Row, are_valid }
import ./tags { Tag }
import ./tolls { Chore, depth_of_holes, passes_to_each }
import ./values { ValueSet, in_prefixes }
import ./work { Work }

// A list of up to this many holes isn't divided. Narrowing the later rows for each of its parts
// would take longer than comparing each hole with them, which often stops at one of the first.
pub const holes_per_batch = 32

// The keys in the hull that have this field in this prefix.
pub data Hole { field: Size, prefix: Prefix }

// What it takes to block a piece's holes. `later` has the later rules' rows that matter in its
// hull. A hole that takes more than `limit` rows may be priced at that, and then can't be listed.
pub data Blocker { hull: Region, later: Later, rule: Size = 0, limit: Count }

pub spec fn Blocker.is_valid(self, tags: [Tag]) -> Bool { @later.suits(@hull, tags) }

pub spec fn Blocker.blocks(self, holes: [Hole], tags: [Tag], key: [u64]) -> Bool {
  @hull.holds(tags, key) and any_hole_has(holes, key)
}

pub spec fn any_hole_has(holes: [Hole], key: [u64]) -> Bool {
  any hole in holes { hole.field < key.size and hole.prefix.has(key[hole.field]) }
}

pub spec fn Blocker.can_block(self, holes: [Hole], tags: [Tag]) -> Bool {
  @is_valid(tags) and every hole in holes {
    hole.field < @hull.prefixes.size and @hull.prefixes[hole.field].contains(hole.prefix)
  }
}

// Unless it's the limit, a hole's price is exactly the number of rows that `rows` lists for it.
pub spec fn Blocker.has_priced(self, holes: [Hole], prices: [Count], tags: [Tag]) -> Bool {
  decreases holes.size

  if not @can_block(holes, tags) or prices.size != holes.size { return false }
  if holes.size <= holes_per_batch {
    return every at, hole in holes { prices[at] == @price_of(hole, tags) }
  }

  half = split_point(holes)
  near = @near(holes, tags)
  near.has_priced(holes[..half], prices[..half], tags)
    and near.has_priced(holes[half..], prices[half..], tags)
}

// Returns the holes that the choices of prefixes let through by mistake.
pub fn holes_in(choices: [List<Prefix>], sets: [ValueSet]) -> List<Hole> {
  proved require choices.size == sets.size
  claim every hole in result {
    hole.field < sets.size and any prefix in choices[hole.field] { prefix.contains(hole.prefix) }
  }

  claim every key: List<u64> {
    if key.size == sets.size {
      any_hole_has(result, key) == any field in 0..sets.size {
        in_prefixes(choices[field], key[field]) and not sets[field].has(key[field])
      }
    }
  }

  var holes = List<Hole>()
  for field, set in sets {
    invariant every key: List<u64> {
      if key.size == sets.size {
        any_hole_has(holes, key) == any done in 0..field {
          in_prefixes(choices[done], key[done]) and not sets[done].has(key[done])
        }
      }
    }

    holes.append(holes_in_field(choices[field], field, set))
  }

  holes
}

fn holes_in_field(prefixes: [Prefix], field: Size, set: ValueSet) -> List<Hole> {
  claim every hole in result {
    hole.field == field and any prefix in prefixes { prefix.contains(hole.prefix) }
  }

  claim every key: List<u64> {
    any_hole_has(result, key)
      == (field < key.size and in_prefixes(prefixes, key[field]) and not set.has(key[field]))
  }

  prefixes.flat_map(prefix => set.holes_in(prefix)).map(prefix => Hole { field, prefix })
}

// Returns where to divide holes that are in order. Within a field, that's between the halves of
// their area, since a part that straddled those would still have all of the area's rows.
pub fn split_point(holes: [Hole]) -> Size {
  proved require holes.size > 1
  claim 0 < result < holes.size

  first = holes[0]
  last = holes[holes.size - 1]
  if first.field != last.field { return holes.size / 2 }

  area = first.prefix.joined(last.prefix)
  middle = area.low + (area.high - area.low) / 2
  1 + holes[1..holes.size - 1].partition_point(hole => hole.prefix.low <= middle)
}

// The list is divided again and again, so that each hole is only compared with the rows near it.
pub fn Blocker.prices_of(self, holes: [Hole], tags: [Tag]) -> List<Count> {
  proved require @can_block(holes, tags)
  decreases holes.size
  claim result.size == holes.size and @has_priced(holes, result, tags)

  if holes.size <= holes_per_batch { return holes.map(hole => @price_of(hole, tags)) }

  half = split_point(holes)
  near = @near(holes, tags)

  // allow(deep-input): each level halves the list or its area, so there are at most 121.
  near.prices_of(holes[..half], tags) + near.prices_of(holes[half..], tags)
}

pub spec fn Blocker.can_list(self, holes: [Hole], prices: [Count], tags: [Tag]) -> Bool {
  @can_block(holes, tags)
    and prices.size == holes.size
    and @has_priced(holes, prices, tags)
    and every price in prices { price < @limit }
}

// It takes the same steps as `prices_of`, so that it finds just the rows that were counted.
pub fn Blocker.rows(self, holes: [Hole], prices: [Count], tags: [Tag]) -> List<Row> {
  proved require @can_list(holes, prices, tags)
  decreases holes.size
  claim result.size == prices.sum() and are_valid(result, @hull.prefixes.size, tags)
  claim every row in result { row.rule == @rule and row.region.is_inside(@hull.prefixes) }
  claim every key: List<u64> {
    stand_in_for(result, @later, tags, key, @blocks(holes, tags, key))
  }

  if holes.size <= holes_per_batch {
    return holes.flat_map(hole => @rows_for(hole, tags) else panic("it's under the limit"))
  }

  half = split_point(holes)
  near = @near(holes, tags)

  // allow(deep-input): each level halves the list or its area, so there are at most 121.
  var rows = near.rows(holes[..half], prices[..half], tags)
  rows.append(near.rows(holes[half..], prices[half..], tags))
  rows
}

// Returns a blocker for just these holes, without the later rows that don't matter around them.
fn Blocker.near(self, holes: [Hole], tags: [Tag]) -> Blocker {
  proved require @can_block(holes, tags) and holes.size > 0
  claim result.is_valid(tags)
  claim identical(result.hull, @hull) and result.rule == @rule and result.limit == @limit
  claim every key: List<u64> {
    if @blocks(holes, tags, key) { result.later.outcome(tags, key) == @later.outcome(tags, key) }
  }

  field = holes[0].field
  var area = holes[0].prefix
  for at, hole in holes {
    invariant every done in holes[..at] { done.field == field and area.contains(done.prefix) }

    if hole.field != field { return self }
    area = area.joined(hole.prefix)
  }

  @with_later(@later.within(@hull.narrowed(field, area), tags))
}

// Pays for all the calls of `near` on the way to one field's holes.
pub fn pay_to_find_near(
  later: Later,
  hull: Region,
  field: Size,
  holes: [Prefix],
  tags: [Tag],
  edit work: Work,
) {
  proved require later.suits(hull, tags) and field < hull.prefixes.size

  for run in later.runs {
    passes = passes_to_each(run, field, holes) + min(holes.size, depth_of_holes)
    Chore.pass_down.pay(passes, hull.prefixes.size, edit work)
  }
}

pub fn Blocker.with_later(self, take later: Later) -> Blocker {
  Blocker { hull: @hull, later, rule: @rule, limit: @limit }
}

// Returns how many rows block one hole, or the limit if the search for them is abandoned.
pub fn Blocker.price_of(self, hole: Hole, tags: [Tag]) -> Count {
  proved require @is_valid(tags) and hole.field < @hull.prefixes.size

  @rows_for(hole, tags)?.size else @limit
}

fn Blocker.rows_for(self, hole: Hole, tags: [Tag]) -> List<Row>? {
  proved require @is_valid(tags) and hole.field < @hull.prefixes.size

  block(@hull.narrowed(hole.field, hole.prefix), @later, tags, @rule, @limit)
}

// Pays for calling `rows_for` on each of a few holes. That compares the hole with the later runs,
// and repeats those that reach it, until it comes to a row that holds all of the hole.
pub fn pay_to_block_each(
  later: Later,
  hull: Region,
  field: Size,
  holes: [Prefix],
  limit: Count,
  tags: [Tag],
  edit work: Work,
) {
  proved require later.suits(hull, tags) and field < hull.prefixes.size
  claim never panics

  field_count = hull.prefixes.size
  var open = copy holes, looks: Count = most_looks(limit).saturating_mul(holes.size)
  for run in later.runs {
    if open.is_empty() { return }

    // All of the bundles share one allowance of looks inside them.
    reached = run.count_reached(field, open)
    rows: Count = if run is :bundle(_) { min(run.size(), most_looks(limit)) } else { 0 }
    inside: Count = min(reached.saturating_mul(rows), looks)
    looks -= inside
    Chore.compare_with_hole.pay(open.size, field_count, edit work)
    Chore.repeat_for_hole.pay(inside.saturating_add(reached), field_count, edit work)
    if run.is_bare_row() and run.may_span_all_but(field, hull) {
      open.retain(hole => not run.bounds().prefixes[field].contains(hole))
    }
  }
}
