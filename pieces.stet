// Works out the rows for one piece of a rule's hull. Most rules are planned as a single piece.

import ./covers { Price, PricedField, choose_covers, promising_holes, row_count }
import ./holes { Blocker, Hole, holes_in }
import ./later { Later }
import ./prefixes { Prefix }
import ./prices { few_holes, price_holes }
import ./rows { Region, combination_count, is_covered, product_of_sizes }
import ./tags { Tag }
import ./values { ValueSet, in_sets }

// The piece's rows are those that block the holes, as many for each as its price, and one for each
// combination of the fields' prefixes. None are listed yet, since there may be too many.
pub data Piece {
  blocker: Blocker = Blocker {},
  holes: List<Hole> = [],
  prices: List<Price> = [],
  choices: List<List<Prefix>>,
}

pub spec fn Piece.row_count(self) -> Int { @prices.sum() + product_of_sizes(@choices) }

pub spec fn Piece.is_inside(self, outer: [Prefix]) -> Bool {
  (@holes.is_empty() or @blocker.hull.is_inside(outer))
    and @choices.size == outer.size
    and every field in 0..outer.size {
      every prefix in @choices[field] { outer[field].contains(prefix) }
    }
}

pub spec fn Piece.can_list(self, field_count: Int, rule: Int, tags: [Tag]) -> Bool {
  @choices.size == field_count
    and @blocker.can_list(@holes, @prices, tags)
    and (@holes.is_empty()
      or (@blocker.rule == rule and @blocker.hull.prefixes.size == field_count))
}

// Returns the number of rows, or none if that's too many for an Int.
pub fn Piece.size(self) -> Int? {
  claim if result is some(size) { size == @row_count() } else { @row_count() > Int.max_value() }

  var size = try combination_count(@choices)
  for price in @prices { size = try size.checked_add(price) }
  size
}

// Counts again the rows of a piece whose prices were estimated. None are counted past the limit.
pub fn Piece.counted(take self, tags: [Tag], limit: Price) -> Piece {
  @blocker.limit = limit
  @prices = @blocker.prices_of(@holes, tags)
  self
}

// What there is to weigh in a piece: its plain prefixes, each field's promising holes, and the
// later rows that matter in its hull.
pub data Survey { hull: Region, plain: Piece, holes: List<List<Prefix>>, later: Later = Later {} }

// The survey has no later rows until it's given them by `face`.
pub fn Survey.of(sets: [ValueSet], take hull: Region, take plain: Piece) -> Survey {
  Survey { holes: promising_holes(sets, hull.prefixes, plain.choices), hull, plain }
}

pub fn Survey.is_promising(self) -> Bool { @holes.any(each => not each.is_empty()) }

pub fn Survey.face(edit self, later: Later, tags: [Tag]) {
  @later = later.within(@hull, tags)

  // The prices of many holes are estimated by counting rows, which mustn't include hidden ones.
  if @holes.any(each => each.size > few_holes) { @later = @later.without_hidden(@hull, tags) }
}

// Surveys a part of the hull.
pub fn Survey.part(self, sets: [ValueSet], take prefixes: List<Prefix>, tags: [Tag]) -> Survey {
  choices = List.filled_by(sets.size, field => sets[field].prefixes_in(prefixes[field]))
  var part = Survey.of(sets, Region { prefixes, tags: @hull.tags }, Piece { choices })
  if part.is_promising() { part.face(@later, tags) }
  part
}

// Returns the piece that looks shortest, if it's under the limit. Its prices may be estimates.
pub fn Survey.sketch(self, sets: [ValueSet], rule: Size, tags: [Tag], limit: Price) -> Piece? {
  if @plain.size() is some(size) and size < limit {
    return @sketch_with_holes(sets, rule, tags, size) else @plain
  }

  @sketch_with_holes(sets, rule, tags, limit)
}

fn Survey.sketch_with_holes(
  self,
  sets: [ValueSet],
  rule: Size,
  tags: [Tag],
  limit: Price,
) -> Piece? {
  if not @is_promising() { return none }

  blocker = Blocker { hull: @hull, later: @later, rule, limit }
  fields = List.filled_by(sets.size, field => {
    prices = price_holes(blocker, field, @holes[field], tags)
    PricedField { set: sets[field], hull: @hull.prefixes[field], prices, otherwise: limit }
  })

  covers = choose_covers(fields)
  if row_count(covers) >= limit { return none }

  choices = covers.map(cover => cover.prefixes)
  holes = holes_in(choices, sets)
  Piece {
    prices: holes.map(hole => fields[hole.field].price_of(hole.prefix)),
    blocker,
    holes,
    choices,
  }
}
