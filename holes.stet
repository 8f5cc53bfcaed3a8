// The pieces of a rule's hull that are blocked. Their rows are counted before they're listed, since
// each hole may repeat all of the later rows, and together they may not fit in memory.

import ./covers { Price }
import ./prefixes { Prefix }
import ./rows { Region, Row, are_valid, block, decide, rows_reaching, stand_in_for }
import ./tags { Tag }
import ./values { Range, ValueSet, in_prefixes }

// The later rows are searched once for this many neighboring holes, which make up an area. Each
// hole is then only compared with the rows that reach its area.
pub const holes_per_area = 64

// The keys in the hull that have this field in this prefix. `price` is the rows that block them.
pub data Hole { field: Size, prefix: Prefix, area: Range, price: Price }

// What it takes to block a rule's holes. `later` has the later rules' rows that are near its hull.
// A hole that takes more than `limit` rows may be priced at that, and then can't be listed.
pub data Blocker {
  hull: Region = Region { prefixes: [] },
  later: List<Row> = [],
  rule: Size = 0,
  limit: Price = 0,
}

pub spec fn Blocker.is_valid(self, tags: [Tag]) -> Bool {
  @hull.is_valid(@hull.prefixes.size, tags) and are_valid(@later, @hull.prefixes.size, tags)
}

pub spec fn Blocker.blocks(self, holes: [Hole], tags: [Tag], key: [u64]) -> Bool {
  @hull.holds(tags, key) and any_hole_has(holes, key)
}

pub spec fn any_hole_has(holes: [Hole], key: [u64]) -> Bool {
  any hole in holes { hole.field < key.size and hole.prefix.has(key[hole.field]) }
}

// Unless it's the limit, a hole's price is exactly the number of rows that `rows` lists for it.
pub spec fn Blocker.has_priced(self, holes: [Hole], tags: [Tag]) -> Bool {
  every hole in holes {
    hole.area.low <= hole.prefix.low
      and hole.prefix.high <= hole.area.high
      and (hole.price == @limit or @takes_its_price(hole, tags))
  }
}

spec fn Blocker.takes_its_price(self, hole: Hole, tags: [Tag]) -> Bool {
  @is_valid(tags)
    and hole.field < @hull.prefixes.size
    and @near(hole.field, hole.area, tags).rows_for(hole.field, hole.prefix, tags) is some(rows)
    and rows.size == hole.price
}

// Returns the holes that the choices of prefixes let through by mistake.
pub fn Blocker.holes_in(
  self,
  choices: [List<Prefix>],
  sets: [ValueSet],
  tags: [Tag],
) -> List<Hole> {
  proved require @is_valid(tags) and choices.size == sets.size == @hull.prefixes.size
  claim @has_priced(result, tags)
  claim every hole in result {
    hole.field < sets.size and any prefix in choices[hole.field] { prefix.contains(hole.prefix) }
  }

  claim every key: List<u64> {
    if key.size == sets.size {
      any_hole_has(result, key) == any field in 0..sets.size {
        in_prefixes(choices[field], key[field]) and not sets[field].has(key[field])
      }
    }
  }

  var holes = List<Hole>()
  for field, set in sets {
    invariant every key: List<u64> {
      if key.size == sets.size {
        any_hole_has(holes, key) == any done in 0..field {
          in_prefixes(choices[done], key[done]) and not sets[done].has(key[done])
        }
      }
    }

    holes.append(@holes_in_field(choices[field], field, set, tags))
  }

  holes
}

fn Blocker.holes_in_field(
  self,
  prefixes: [Prefix],
  field: Size,
  set: ValueSet,
  tags: [Tag],
) -> List<Hole> {
  proved require @is_valid(tags) and field < @hull.prefixes.size
  claim @has_priced(result, tags)
  claim every hole in result {
    hole.field == field and any prefix in prefixes { prefix.contains(hole.prefix) }
  }

  claim every key: List<u64> {
    any_hole_has(result, key)
      == (field < key.size and in_prefixes(prefixes, key[field]) and not set.has(key[field]))
  }

  gaps = prefixes.flat_map(prefix => set.holes_in(prefix))
  var holes = List<Hole>()
  while holes.size < gaps.size {
    decreases gaps.size - holes.size
    invariant holes.size <= gaps.size and @has_priced(holes, tags)
    invariant every at, hole in holes { hole.field == field and hole.prefix == gaps[at] }

    holes.append(@holes_in_area(field, gaps[holes.size..].first_items(holes_per_area), tags))
  }

  holes
}

fn Blocker.holes_in_area(self, field: Size, gaps: [Prefix], tags: [Tag]) -> List<Hole> {
  proved require @is_valid(tags) and field < @hull.prefixes.size
  claim result.size == gaps.size and @has_priced(result, tags)
  claim every at, hole in result { hole.field == field and hole.prefix == gaps[at] }

  area = Range {
    low: gaps.map(gap => gap.low).min() else return [],
    high: gaps.map(gap => gap.high).max() else return [],
  }

  near = @near(field, area, tags)
  gaps.map(prefix => Hole { field, prefix, area, price: near.price_of(field, prefix, tags) })
}

pub spec fn Blocker.can_list(self, holes: [Hole], tags: [Tag]) -> Bool {
  @is_valid(tags) and @has_priced(holes, tags) and every hole in holes {
    hole.price < @limit
      and hole.field < @hull.prefixes.size
      and @hull.prefixes[hole.field].contains(hole.prefix)
  }
}

pub fn Blocker.rows(self, holes: [Hole], tags: [Tag]) -> List<Row> {
  proved require @can_list(holes, tags)
  claim result.size == holes.sum(hole => hole.price)
    and are_valid(result, @hull.prefixes.size, tags)
  claim every row in result { row.rule == @rule and row.region.is_inside(@hull.prefixes) }
  claim every key: List<u64> {
    stand_in_for(result, @later, tags, key, @blocks(holes, tags, key))
  }

  var blocking = List<Row>(), near = Blocker {}
  for at, hole in holes {
    invariant at == 0 or identical(near, @near(holes[at - 1].field, holes[at - 1].area, tags))

    if at == 0 or holes[at - 1].field != hole.field or holes[at - 1].area != hole.area {
      near = @near(hole.field, hole.area, tags)
    }

    blocking.append(near.rows_for(hole.field, hole.prefix, tags) else panic("it's under the limit"))
  }

  blocking
}

// Returns a blocker for the holes in one area, without the later rows that don't reach it.
fn Blocker.near(self, field: Size, area: Range, tags: [Tag]) -> Blocker {
  proved require @is_valid(tags) and field < @hull.prefixes.size
  claim result.is_valid(tags)
  claim identical(result.hull, @hull) and result.rule == @rule and result.limit == @limit
  claim every key: List<u64> {
    if field < key.size and area.low <= key[field] <= area.high {
      decide(result.later, tags, key, none) == decide(@later, tags, key, none)
    }
  }

  @with_later(rows_reaching(@later, field, area))
}

pub fn Blocker.with_later(self, take later: List<Row>) -> Blocker {
  Blocker { hull: @hull, later, rule: @rule, limit: @limit }
}

// Returns how many rows block one hole, or the limit if the search for them is abandoned.
pub fn Blocker.price_of(self, field: Size, prefix: Prefix, tags: [Tag]) -> Price {
  proved require @is_valid(tags) and field < @hull.prefixes.size

  @rows_for(field, prefix, tags)?.size else @limit
}

fn Blocker.rows_for(self, field: Size, prefix: Prefix, tags: [Tag]) -> List<Row>? {
  proved require @is_valid(tags) and field < @hull.prefixes.size

  block(@hull.narrowed(field, prefix), @later, tags, @rule, @limit)
}
