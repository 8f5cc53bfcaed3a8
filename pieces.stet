// Works out the rows for one piece of a rule's hull. Most rules are planned as a single piece.

import ./covers { Price, PricedField, choose_covers, promising_holes, row_count }
import ./holes { Blocker, Hole, holes_in }
import ./later { Later }
import ./prefixes { Prefix }
import ./prices { few_holes, price_holes }
import ./rows { Region, combination_count, is_covered, product_of_sizes }
import ./tags { Tag }
import ./values { ValueSet, in_sets }

// The piece's rows are those that block the holes, as many for each as its price, and one for each
// combination of the fields' prefixes. None are listed yet, since there may be too many.
pub data Piece {
  blocker: Blocker = Blocker {},
  holes: List<Hole> = [],
  prices: List<Price> = [],
  choices: List<List<Prefix>>,
}

pub spec fn Piece.row_count(self) -> Int { @prices.sum() + product_of_sizes(@choices) }

pub spec fn Piece.is_inside(self, outer: [Prefix]) -> Bool {
  (@holes.is_empty() or @blocker.hull.is_inside(outer))
    and @choices.size == outer.size
    and every field in 0..outer.size {
      every prefix in @choices[field] { outer[field].contains(prefix) }
    }
}

pub spec fn Piece.can_list(self, field_count: Int, rule: Int, tags: [Tag]) -> Bool {
  @choices.size == field_count
    and @blocker.can_list(@holes, @prices, tags)
    and (@holes.is_empty()
      or (@blocker.rule == rule and @blocker.hull.prefixes.size == field_count))
}

// Returns the number of rows, or none if that's too many for an Int.
pub fn Piece.size(self) -> Int? {
  claim if result is some(size) { size == @row_count() } else { @row_count() > Int.max_value() }

  var size = try combination_count(@choices)
  for price in @prices { size = try size.checked_add(price) }
  size
}

// What there is to weigh in a piece: its plain prefixes, each field's promising holes, and the
// later rows in its hull.
pub data Survey { hull: Region, plain: Piece, holes: List<List<Prefix>>, later: Later }

// `later_in` is only called if some hole is promising.
pub fn Survey.of(
  sets: [ValueSet],
  take hull: Region,
  take plain: Piece,
  tags: [Tag],
  later_in: fn(Region) -> Later,
) -> Survey {
  holes = promising_holes(sets, hull.prefixes, plain.choices)
  if holes.all(each => each.is_empty()) { return Survey { hull, plain, holes, later: Later {} } }

  // The prices of many holes are estimated by counting rows, which mustn't include hidden ones.
  var later = later_in(hull)
  if holes.any(each => each.size > few_holes) { later = later.without_hidden(hull, tags) }
  Survey { hull, plain, holes, later }
}

// Surveys a part of the hull.
pub fn Survey.part(self, sets: [ValueSet], take prefixes: List<Prefix>, tags: [Tag]) -> Survey {
  choices = List.filled_by(sets.size, field => sets[field].prefixes_in(prefixes[field]))
  Survey.of(
    sets,
    Region { prefixes, tags: @hull.tags },
    Piece { choices },
    tags,
    hull => @later.within(hull, tags),
  )
}

// Returns none unless the piece takes fewer rows than the limit.
pub fn Survey.shortest(self, sets: [ValueSet], rule: Size, tags: [Tag], limit: Price) -> Piece? {
  if @plain.size() is some(size) and size < limit {
    return @blocking(sets, rule, tags, size) else @plain
  }

  @blocking(sets, rule, tags, limit)
}

fn Survey.blocking(self, sets: [ValueSet], rule: Size, tags: [Tag], limit: Price) -> Piece? {
  if @holes.all(each => each.is_empty()) { return none }

  blocker = Blocker { hull: @hull, later: @later, rule, limit }
  covers = choose_covers(List.filled_by(sets.size, field => {
    prices = price_holes(blocker, field, @holes[field], tags)
    PricedField { set: sets[field], hull: @hull.prefixes[field], prices, otherwise: limit }
  }))

  if row_count(covers) >= limit { return none }

  choices = covers.map(cover => cover.prefixes)
  holes = holes_in(choices, sets)
  piece = Piece { prices: blocker.prices_of(holes, tags), blocker, holes, choices }
  if (try piece.size()) < limit { piece } else { none }
}
