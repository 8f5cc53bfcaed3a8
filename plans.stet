// A plan says which rows one rule takes, before they're listed.

import ./counts { Count }
import ./drafts { Draft }
import ./pieces { Layout, Piece }
import ./prefixes { Prefix }
import ./rows {
  Region, Row, any_holds, are_valid, combinations, decide, is_covered, is_pick_from,
  product_follows_sizes, product_of_ones, product_of_sizes,
}
import ./rules { is_at_most }
import ./tags { Tag, are_tags_for, has_tags }
import ./values { ValueSet, in_sets }

// A rule that has been checked, with the values that it accepts in each field and the tags that
// it needs. Its outcome is that of its rows, so it's none if the rule's is the table's default.
pub data Goal { rule: Size, sets: List<ValueSet>, outcome: Int?, tags: List<Size> = [] }

// The rule's rows are all of its pieces' blocking rows, and then their other rows, with the tags.
// If the hull is divided, `parts` says into how many for each field.
pub data Plan { pieces: List<Piece>, tags: List<Size>, parts: List<Size> = [] }

pub spec fn Goal.accepts(self, tags: [Tag], key: [u64]) -> Bool {
  in_sets(@sets, key) and has_tags(tags, @tags, key)
}

pub spec fn Goal.expands_to(self, choices: [List<Prefix>]) -> Bool {
  choices.size == @sets.size
    and every field in 0..@sets.size { @sets[field].is_held_by(choices[field]) }
}

pub spec fn Goal.has_plain_size(self, size: Int?) -> Bool {
  (any choices: List<List<Prefix>> {
    @expands_to(choices) and if size is some(n) { n == product_of_sizes(choices) }
  })
    and every choices: List<List<Prefix>> {
      if @expands_to(choices) { is_at_most(size, product_of_sizes(choices)) }
    }
}

pub spec fn Goal.is_inside(self, outer: [Prefix]) -> Bool {
  @sets.size == outer.size and every field in 0..outer.size { @sets[field].is_inside(outer[field]) }
}

// The outcome of a key under this rule, if the rules after it would give `otherwise`.
pub spec fn Goal.decide(self, tags: [Tag], key: [u64], otherwise: Int?) -> Int? {
  if @accepts(tags, key) { @outcome } else { otherwise }
}

// The same, under the plan's rows.
pub spec fn Plan.decide(self, goal: Goal, tags: [Tag], key: [u64], otherwise: Int?) -> Int? {
  if any_blocks(@pieces, tags, key) { return blocked_outcome(@pieces, tags, key) }
  if @matches(tags, key) { goal.outcome } else { otherwise }
}

pub spec fn any_blocks(pieces: [Piece], tags: [Tag], key: [u64]) -> Bool {
  opaque
  any piece in pieces { piece.layout.blocks(tags, key) }
}

// The outcome that a key gets from the first piece that blocks it.
pub spec fn blocked_outcome(pieces: [Piece], tags: [Tag], key: [u64]) -> Int? {
  last = pieces.last() else return none
  rest = pieces[..pieces.size - 1]
  if any_blocks(rest, tags, key) {
    blocked_outcome(rest, tags, key)
  } else {
    last.layout.later_outcome(tags, key)
  }
}

pub spec fn Plan.matches(self, tags: [Tag], key: [u64]) -> Bool {
  opaque
  any_matches(@pieces, @tags, tags, key)
}

spec fn any_matches(pieces: [Piece], wanted: [Size], tags: [Tag], key: [u64]) -> Bool {
  has_tags(tags, wanted, key) and any piece in pieces { is_covered(piece.layout.choices, key) }
}

pub spec fn Plan.row_count(self) -> Int { @pieces.sum(piece => piece.row_count()) }

pub spec fn Plan.is_inside(self, outer: [Prefix]) -> Bool {
  opaque
  every piece in @pieces { piece.layout.is_inside(outer) }
}

pub spec fn Plan.can_list(self, goal: Goal, tags: [Tag]) -> Bool {
  opaque
  are_tags_for(goal.sets.size, @tags, tags)
    and @pieces.size > 0
    and every piece in @pieces { piece.can_list(goal.sets.size, goal.rule, tags) }
}

// In front of the draft, the plan's rows act just as the rule does.
pub spec fn Plan.is_right(self, goal: Goal, draft: Draft, tags: [Tag]) -> Bool {
  @can_list(goal, tags) and every key: List<u64> {
    @decide(goal, tags, key, draft.outcome(tags, key))
      == goal.decide(tags, key, draft.outcome(tags, key))
  }
}

// The plan's own rows take each key that the rule accepts, even if the later rules would agree.
pub spec fn Plan.takes_all_of(self, goal: Goal, tags: [Tag]) -> Bool {
  every key: List<u64> {
    if goal.accepts(tags, key) { @matches(tags, key) }
  }
}

pub spec fn Plan.suits(self, goal: Goal, draft: Draft, tags: [Tag]) -> Bool {
  @is_right(goal, draft, tags) and @takes_all_of(goal, tags) and every outer: List<Prefix> {
    if goal.is_inside(outer) { @is_inside(outer) }
  }
}

// The goals are numbered in order, have the same fields, and need no tags yet.
pub spec fn are_fresh(goals: [Goal]) -> Bool {
  every at, goal in goals {
    goal.rule == at and goal.sets.size == goals[0].sets.size and goal.tags.is_empty()
  }
}

// Returns a goal that accepts the same keys, and tests a tag for each of its sets that has one.
// Such a field still tests the set's hull. That takes no rows, and keeps the rule out of the way
// of earlier rules' holes.
pub fn Goal.using(self, tags: [Tag]) -> Goal {
  claim result.rule == @rule and result.outcome == @outcome and result.sets.size == @sets.size
  claim if result.tags.is_empty() { identical(result, self) }
  claim if @tags.is_empty() { are_tags_for(@sets.size, result.tags, tags) }
  claim every key: List<u64> { result.accepts(tags, key) == @accepts(tags, key) }
  claim every outer: List<Prefix> {
    if @is_inside(outer) { result.is_inside(outer) }
  }

  var goal = copy self
  for field, set in @sets {
    if tags.find_where(each => each.field == field and each.set == set) is some(tag) {
      goal.sets[field] = set.widened()
      goal.tags.push(tag)
    }
  }

  goal
}

// Returns the number of rows, or none if that's too many for an Int.
pub fn Plan.size(self) -> Count? {
  claim if result is some(size) { size == @row_count() } else { @row_count() > Int.max_value() }

  var size: Count = 0
  for at, piece in @pieces {
    invariant size == @pieces[..at].sum(each => each.row_count())

    size = try size.checked_add(try piece.size())
  }

  size
}

pub fn Plan.rows(self, goal: Goal, tags: [Tag]) -> List<Row> {
  proved require @can_list(goal, tags)
  claim result.size == @row_count() and are_valid(result, goal.sets.size, tags)
  claim every row in result { row.rule == goal.rule }
  claim every key: List<u64> {
    any_holds(result, tags, key) == (any_blocks(@pieces, tags, key) or @matches(tags, key))
      and decide(result, tags, key, none) == @decide(goal, tags, key, none)
  }

  claim every outer: List<Prefix> {
    if @is_inside(outer) {
      every row in result { row.region.is_inside(outer) }
    }
  }

  var rows = List<Row>()
  for at, piece in @pieces {
    invariant rows.size == @pieces[..at].sum(each => each.prices.sum())
    invariant @has_rows(rows, goal, tags)
    invariant every key: List<u64> {
      any_holds(rows, tags, key) == any_blocks(@pieces[..at], tags, key)
        and if any_holds(rows, tags, key) {
          decide(rows, tags, key, none) == blocked_outcome(@pieces[..at], tags, key)
        }
    }

    if piece.layout.blocker is some(blocker) {
      rows.append(blocker.rows(piece.layout.holes, piece.prices, tags))
    }
  }

  for at, piece in @pieces {
    invariant rows.size
      == @pieces[..at].sum(each => each.row_count()) + @pieces[at..].sum(each => each.prices.sum())
    invariant @has_rows(rows, goal, tags)
    invariant every key: List<u64> {
      any_holds(rows, tags, key)
        == (any_blocks(@pieces, tags, key) or any_matches(@pieces[..at], @tags, tags, key))
    }

    invariant every key: List<u64> {
      if any_blocks(@pieces, tags, key) {
        decide(rows, tags, key, none) == blocked_outcome(@pieces, tags, key)
      } else if any_holds(rows, tags, key) {
        decide(rows, tags, key, none) == goal.outcome
      }
    }

    rows.append(matching_rows(piece.layout.choices, @tags, goal))
  }

  rows
}

spec fn Plan.has_rows(self, rows: [Row], goal: Goal, tags: [Tag]) -> Bool {
  are_valid(rows, goal.sets.size, tags)
    and (every row in rows { row.rule == goal.rule })
    and every outer: List<Prefix> {
      if @is_inside(outer) {
        every row in rows { row.region.is_inside(outer) }
      }
    }
}

fn matching_rows(choices: [List<Prefix>], wanted: [Size], goal: Goal) -> List<Row> {
  claim result.size == product_of_sizes(choices)
  claim every row in result {
    row.rule == goal.rule
      and identical(row.region.tags, wanted)
      and is_pick_from(row.region.prefixes, choices)
  }

  claim every tags: List<Tag>, key: List<u64> {
    any_holds(result, tags, key) == (is_covered(choices, key) and has_tags(tags, wanted, key))
      and if any_holds(result, tags, key) { decide(result, tags, key, none) == goal.outcome }
  }

  combinations(choices).map(prefixes => {
    Row { region: Region { prefixes, tags: wanted }, outcome: goal.outcome, rule: goal.rule }
  })
}

pub fn plain_plan(goal: Goal) -> Plan {
  claim result.tags == goal.tags and result.pieces.size == 1
  claim identical(result.pieces[0], Piece {
    layout: Layout { choices: result.pieces[0].layout.choices },
  })

  claim every key: List<u64> {
    is_covered(result.pieces[0].layout.choices, key) == in_sets(goal.sets, key)
  }

  claim goal.expands_to(result.pieces[0].layout.choices)
  claim every outer: List<Prefix> {
    if goal.is_inside(outer) { result.is_inside(outer) }
  }

  claim every others: List<List<Prefix>> {
    if goal.expands_to(others) { result.row_count() <= product_of_sizes(others) }
  }

  choices = goal.sets.map(set => set.prefixes())
  prove every others: List<List<Prefix>> {
    if goal.expands_to(others) { product_of_sizes(choices) <= product_of_sizes(others) }
  } by {
    product_follows_sizes(choices, others)
  }

  Plan { pieces: [Piece { layout: Layout { choices } }], tags: goal.tags }
}

// Returns a plan that takes at most one row, and matches the whole of the goal's hull.
pub fn hull_plan(goal: Goal) -> Plan {
  claim result.row_count() <= 1
  claim every tags: List<Tag> {
    if goal.tags.is_empty() { result.can_list(goal, tags) }
  }

  choices = goal.sets.map(set => if set.hull() is some(hull) { [hull] } else { List<Prefix>() })
  proof product_of_ones(choices)
  Plan { pieces: [Piece { layout: Layout { choices } }], tags: goal.tags }
}

// Returns how many rows plain prefix expansion takes, or none if that's too many for an Int.
pub fn plain_size(goal: Goal) -> Int? {
  claim goal.has_plain_size(result)
  claim if result is some(size) { size == plain_plan(goal).row_count() }

  plain_plan(goal).size()
}

pub fn Plan.or_shorter(take self, take other: Plan) -> Plan {
  claim identical(result, old self) or identical(result, old other)
  claim result.row_count() <= (old self).row_count()
  claim if (old other).row_count() == 0 { result.row_count() == 0 }

  other_size = other.size() else return self
  if @size() is some(size) and size <= other_size { self } else { other }
}
