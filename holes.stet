// The pieces of a rule's hull that are blocked. Their rows are counted before they're listed, since
// each hole may repeat all of the later rows, and together they may not fit in memory.

import ./covers { Price, PricedField }
import ./prefixes { Prefix }
import ./rows { Region, Row, are_valid, block, stand_in_for }
import ./tags { Tag }
import ./values { ValueSet, in_prefixes }

// The keys in the hull that have this field in this prefix. `price` is the rows that block them.
pub data Hole { field: Size, prefix: Prefix, price: Price }

// What it takes to block a rule's holes. `later` has the later rules' rows that are near its hull.
// A hole that takes more than `limit` rows may be priced at that, and then can't be listed.
pub data Blocker {
  hull: Region = Region { prefixes: [] },
  later: List<Row> = [],
  rule: Size = 0,
  limit: Price = 0,
}

pub spec fn Blocker.is_valid(self, tags: [Tag]) -> Bool {
  @hull.is_valid(@hull.prefixes.size, tags) and are_valid(@later, @hull.prefixes.size, tags)
}

pub spec fn Blocker.blocks(self, holes: [Hole], tags: [Tag], key: [u64]) -> Bool {
  @hull.holds(tags, key) and any_hole_has(holes, key)
}

pub spec fn any_hole_has(holes: [Hole], key: [u64]) -> Bool {
  any hole in holes { hole.field < key.size and hole.prefix.has(key[hole.field]) }
}

// Unless it's the limit, a hole's price is exactly the number of rows that `rows` lists for it.
pub spec fn Blocker.has_priced(self, holes: [Hole], tags: [Tag]) -> Bool {
  every hole in holes {
    hole.price == @limit or @takes(hole.field, hole.prefix, tags, hole.price)
  }
}

spec fn Blocker.takes(self, field: Size, prefix: Prefix, tags: [Tag], size: Int) -> Bool {
  @is_valid(tags)
    and field < @hull.prefixes.size
    and @rows_for(field, prefix, tags) is some(rows)
    and rows.size == size
}

pub fn Blocker.price_holes(self, field: Size, set: ValueSet, tags: [Tag]) -> PricedField {
  proved require @is_valid(tags) and field < @hull.prefixes.size
  claim result.has_prices_in(result.hull)
  claim result.set == set and result.hull == @hull.prefixes[field]
  claim every hole, price in result.prices { price == @limit or @takes(field, hole, tags, price) }

  hull = @hull.prefixes[field]
  prices = Map.of(set.holes_in(hull), hole => {
    (hole, Price(@rows_for(field, hole, tags)?.size else @limit))
  })

  PricedField { set, hull, prices }
}

// Returns the holes that the choices of prefixes let through by mistake.
pub fn holes_in(choices: [List<Prefix>], fields: [PricedField]) -> List<Hole> {
  proved require choices.size == fields.size
  proved require every field, priced in fields {
    every prefix in choices[field] { priced.has_prices_in(prefix) }
  }

  claim every hole in result {
    hole.field < fields.size
      and fields[hole.field].prices.get(hole.prefix) == hole.price
      and any prefix in choices[hole.field] { prefix.contains(hole.prefix) }
  }

  claim every key: List<u64> {
    if key.size == fields.size {
      any_hole_has(result, key) == any field in 0..fields.size {
        in_prefixes(choices[field], key[field]) and not fields[field].set.has(key[field])
      }
    }
  }

  var holes = List<Hole>()
  for field, priced in fields { holes.append(holes_in_field(choices[field], field, priced)) }

  holes
}

fn holes_in_field(prefixes: [Prefix], field: Size, priced: PricedField) -> List<Hole> {
  proved require every prefix in prefixes { priced.has_prices_in(prefix) }
  claim every hole in result {
    hole.field == field
      and priced.prices.get(hole.prefix) == hole.price
      and any prefix in prefixes { prefix.contains(hole.prefix) }
  }

  claim every key: List<u64> {
    any_hole_has(result, key)
      == (field < key.size and in_prefixes(prefixes, key[field]) and not priced.set.has(key[field]))
  }

  prefixes
    .flat_map(prefix => priced.set.holes_in(prefix))
    .map(prefix => Hole { field, prefix, price: priced.price_of(prefix) })
}

pub spec fn Blocker.can_list(self, holes: [Hole], tags: [Tag]) -> Bool {
  @is_valid(tags) and @has_priced(holes, tags) and every hole in holes {
    hole.price < @limit
      and hole.field < @hull.prefixes.size
      and @hull.prefixes[hole.field].contains(hole.prefix)
  }
}

pub fn Blocker.rows(self, holes: [Hole], tags: [Tag]) -> List<Row> {
  proved require @can_list(holes, tags)
  claim result.size == holes.sum(hole => hole.price)
    and are_valid(result, @hull.prefixes.size, tags)
  claim every row in result { row.rule == @rule and row.region.is_inside(@hull.prefixes) }
  claim every key: List<u64> {
    stand_in_for(result, @later, tags, key, @blocks(holes, tags, key))
  }

  var blocking = List<Row>()
  for hole in holes {
    blocking.append(@rows_for(hole.field, hole.prefix, tags) else panic("it's under the limit"))
  }

  blocking
}

fn Blocker.rows_for(self, field: Size, prefix: Prefix, tags: [Tag]) -> List<Row>? {
  proved require @is_valid(tags) and field < @hull.prefixes.size

  block(@hull.narrowed(field, prefix), @later, tags, @rule, @limit)
}
