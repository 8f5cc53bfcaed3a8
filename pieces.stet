// The rows for one piece of a rule's hull, before they're listed. Most rules are planned as a
// single piece.

import ./counts { Count, capped_sum }
import ./holes { Blocker, Hole, holes_per_batch, pay_to_block_each, pay_to_find_near }
import ./later { Later }
import ./prefixes { Prefix }
import ./prices { few_holes }
import ./rows { Region, combination_count, is_covered, is_within, product_of_sizes }
import ./tags { Tag, has_tags }
import ./tolls { Chore }
import ./values { ValueSet, in_sets }
import ./work { Work }

// A hole's rows are found once to count them, and again to list them.
const searches_per_hole = 2

// The shape of a piece's rows. First come those that block the holes, and then there's one for each
// combination of the fields' prefixes. None are listed yet, since there may be too many. A plain
// layout has no holes, and so needs no blocker.
pub data Layout { choices: List<List<Prefix>>, holes: List<Hole> = [], blocker: Blocker? = none }

// A layout with an estimate of each hole's price, which is never too low. Sketches are compared,
// and only the winners are counted.
pub data Sketch { layout: Layout, estimates: List<Count> = [] }

// A layout with each hole's exact price, so that its rows can be listed.
pub data Piece { layout: Layout, prices: List<Count> = [] }

pub spec fn Layout.blocks(self, tags: [Tag], key: [u64]) -> Bool {
  @blocker is some(blocker) and blocker.blocks(@holes, tags, key)
}

// The outcome that the blocking rows give a key that they block.
pub spec fn Layout.later_outcome(self, tags: [Tag], key: [u64]) -> Int? {
  if @blocker is some(blocker) { blocker.later.outcome(tags, key) } else { none }
}

pub spec fn Layout.is_inside(self, outer: [Prefix]) -> Bool {
  (if @blocker is some(blocker) { blocker.hull.is_inside(outer) })
    and @choices.size == outer.size
    and every field in 0..outer.size {
      every prefix in @choices[field] { outer[field].contains(prefix) }
    }
}

pub spec fn Layout.can_count(self, field_count: Int, tags: [Tag]) -> Bool {
  @choices.size == field_count
    and if @blocker is some(blocker) {
      blocker.can_block(@holes, tags) and blocker.hull.prefixes.size == field_count
    } else {
      @holes.is_empty()
    }
}

// The layout stays inside the hull. It only blocks keys that aren't in the sets, and gives them
// their later outcomes, and any other key that it matches is in the sets.
pub spec fn Layout.is_sound(
  self,
  sets: [ValueSet],
  rule: Int,
  hull: Region,
  later: Later,
  tags: [Tag],
) -> Bool {
  @can_count(sets.size, tags)
    and @is_inside(hull.prefixes)
    and (if @blocker is some(blocker) { blocker.rule == rule })
    and every key: List<u64> {
      if @blocks(tags, key) {
        hull.holds(tags, key)
          and not in_sets(sets, key)
          and @later_outcome(tags, key) == later.outcome(tags, key)
      } else if is_covered(@choices, key) and has_tags(tags, hull.tags, key) {
        in_sets(sets, key)
      }
    }
}

pub spec fn Layout.covers(self, sets: [ValueSet], prefixes: [Prefix]) -> Bool {
  every key: List<u64> {
    if is_within(prefixes, key) and in_sets(sets, key) { is_covered(@choices, key) }
  }
}

pub spec fn Layout.is_plain(self, sets: [ValueSet], prefixes: [Prefix]) -> Bool {
  identical(self, Layout { choices: @choices }) and @is_inside(prefixes) and every key: List<u64> {
    is_covered(@choices, key) == (is_within(prefixes, key) and in_sets(sets, key))
  }
}

pub spec fn Piece.row_count(self) -> Int { @prices.sum() + product_of_sizes(@layout.choices) }

pub spec fn Piece.can_list(self, field_count: Int, rule: Int, tags: [Tag]) -> Bool {
  @layout.can_count(field_count, tags)
    and if @layout.blocker is some(blocker) {
      blocker.can_list(@layout.holes, @prices, tags) and blocker.rule == rule
    } else {
      @prices.is_empty()
    }
}

// Returns the number of rows if the holes have these prices, or none if that's too many for an Int.
pub fn Layout.size_with(self, prices: [Count]) -> Count? {
  spec row_count = prices.sum() + product_of_sizes(@choices)

  claim if result is some(size) { size == row_count } else { row_count > Int.max_value() }

  var size: Count = try combination_count(@choices)
  for price in prices { size = try size.checked_add(price) }
  size
}

pub fn Sketch.size(self) -> Count? { @layout.size_with(@estimates) }

pub fn Piece.size(self) -> Count? {
  claim if result is some(size) { size == @row_count() } else { @row_count() > Int.max_value() }

  @layout.size_with(@prices)
}

// Finds each hole's exact price. No hole's rows are counted past the limit.
pub fn Sketch.counted(self, tags: [Tag], limit: Count) -> Piece {
  proved require @layout.can_count(@layout.choices.size, tags)
  claim if @layout.blocker is some(blocker) {
    identical(result.layout, Layout { ..@layout, blocker: Blocker { ..blocker, limit } })
      and result.prices.size == @layout.holes.size
      and Blocker { ..blocker, limit }.has_priced(@layout.holes, result.prices, tags)
  } else {
    identical(result, Piece { layout: @layout })
  }

  var piece = Piece { layout: @layout }
  if edit piece.layout.blocker is some(blocker) {
    blocker.limit = limit
    piece.prices = blocker.prices_of(@layout.holes, tags)
  }

  piece
}

// This also pays for `Plan.rows` to list them.
pub fn Sketch.pay_to_count(self, tags: [Tag], limit: Count, edit work: Work) {
  proved require @layout.can_count(@layout.choices.size, tags)

  blocker = @layout.blocker else return
  field_count = @layout.choices.size
  var by_field = List.filled(field_count, List<Prefix>())
  for hole in @layout.holes { by_field[hole.field].push(hole.prefix) }

  for _ in 0..searches_per_hole {
    Chore.repeat_for_hole.pay(capped_sum(@estimates), field_count, edit work)
    for field, holes in by_field {
      if holes.is_empty() { continue }
      if holes.size <= few_holes {
        pay_to_block_each(blocker.later, blocker.hull, field, holes, limit, tags, edit work)
      }

      if @layout.holes.size > holes_per_batch {
        pay_to_find_near(blocker.later, blocker.hull, field, holes, tags, edit work)
      }
    }
  }
}
